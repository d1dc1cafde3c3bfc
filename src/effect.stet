// A condition or a spell on a combatant, and when it runs out.
//
// Time is counted in the turns that a combatant has really taken. Neither rounds nor places in the
// order come into it, which is why delaying and reordering can't end an effect at the wrong moment.
import idmap { Id, IdMap }
import ./encounter { Combatant }

pub type Role = caster | target
pub type Rounds = Int where it >= 1

pub type Lasts =
  | until_start(Role)  // of that combatant's next turn
  | until_end(Role)
  | rounds(Rounds)  // until the caster has begun this many more turns
  | until_ended     // by hand

// A correction to an effect's number of rounds.
pub table Adjustment | rounds: Int | verb: Str  | participle: Str {
  lengthen           | 1           | "Lengthen" | "lengthened"
  shorten            | -1          | "Shorten"  | "shortened"
}

// One use of a spell or a condition, which gives each of its targets an effect.
pub data Casting {
  name: Text,
  caster: Id<Combatant>,
  targets: List<Id<Combatant>>,
  lasts: Lasts,
  concentrates: Bool,
}

pub data Effect {
  name: Text,
  caster: Id<Combatant>,
  target: Id<Combatant>,
  lasts: Lasts,
  // How many turns each of them had begun when the effect was applied.
  caster_turns: Size,
  target_turns: Size,
  // If its caster is concentrating on it, this is the name of its casting, or of the one that its
  // casting joined, which may differ in case.
  concentration: Text?,
}

pub fn Effect.needs_concentration_of(self, combatant: Id<Combatant>) -> Bool {
  @concentration is not none and @caster == combatant
}

// Whether the moment that the duration names has come.
pub fn Effect.is_time_up(self, combatants: IdMap<Combatant>) -> Bool {
  caster = combatants.at(@caster)
  target = combatants.at(@target)
  match @lasts {
    :until_start(:caster) => caster.turns_begun > @caster_turns
    :until_start(:target) => target.turns_begun > @target_turns
    :until_end(:caster) => caster.turns_ended > @caster_turns
    :until_end(:target) => target.turns_ended > @target_turns
    :rounds(rounds) => caster.turns_begun - @caster_turns >= rounds
    :until_ended => false
  }
}

// An effect whose time is up is still held until its caster has begun a later turn.
pub fn Effect.has_run_out(self, combatants: IdMap<Combatant>) -> Bool {
  @is_time_up(combatants) and combatants.at(@caster).turns_begun > @caster_turns
}
