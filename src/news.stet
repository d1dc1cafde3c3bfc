// What the tracker announces, and how it words effects.
import idmap { Id }
import ./effect { Casting, Effect, Lasts }
import ./encounter { Combatant, Encounter }

pub type Kind =
  | round
  | action
  | ending(Id<Effect>)  // Two effects can read the same, so this says which one has ended.
  | losing              // of a readied action or of concentration
  | holding
  | undoing

pub data Announcement { kind: Kind, text: Text }

// Each effect that has ended has one line, which names it, and no other effect is said to end.
pub spec fn announces_each_ending_once(
  lines: [Announcement],
  before: Encounter,
  after: Encounter,
) -> Bool {
  names_each_ending(lines, before) and every id: Id<Effect> {
    lines.count(line => line.kind == :ending(id))
      == Int(before.effects.has(id) and not after.effects.has(id))
  }
}

spec fn names_each_ending(lines: [Announcement], before: Encounter) -> Bool {
  every line in lines {
    if line.kind is :ending(id) {
      before.effects.get(id) is some(effect) and line.text == "{title(before, effect)} ends."
    }
  }
}

// Endings are found by comparing the fight before and after a change, so that no kind of change can
// end an effect in silence. `losers` are those whose concentration was ended by a casting.
pub fn of_change(
  before: Encounter,
  after: Encounter,
  headline: Str,
  losers: [Id<Combatant>],
) -> List<Announcement> {
  claim announces_each_ending_once(result, before, after)

  var lines = List<Announcement>()
  if after.round != before.round {
    lines.push(Announcement { kind: :round, text: "Round {after.round}" })
  }

  lines.push(Announcement { kind: :action, text: headline })
  if before.acting is none and after.acting is some(id) and before.combatants.at(id).has_readied {
    lines.push(Announcement {
      kind: :losing,
      text: "{after.name_of(id)}'s readied action is lost.",
    })
  }

  for id in losers {
    lines.push(Announcement { kind: :losing, text: of_loss(before, id) })
  }

  gone = ended(before, after)
  for at, id in gone {
    invariant every other: Id<Effect> {
      lines.count(line => line.kind == :ending(other)) == Int(gone[..at].has(other))
    }

    invariant names_each_ending(lines, before)

    text = "{title(before, before.effects.at(id))} ends."
    lines.push(Announcement { kind: :ending(id), text })
  }

  for id in after.effects.ids() {
    invariant announces_each_ending_once(lines, before, after)

    if is_held(after, id) and not is_held(before, id) {
      effect = after.effects.at(id)
      text = "Time is up for {title(after, effect)}, but it's {time_left(after, effect)}."
      lines.push(Announcement { kind: :holding, text })
    }
  }

  lines
}

fn ended(before: Encounter, after: Encounter) -> List<Id<Effect>> {
  claim result.all_distinct(id => id)
  claim every id: Id<Effect> {
    result.has(id) == (before.effects.has(id) and not after.effects.has(id))
  }

  before.effects.ids().filter(id => not after.effects.has(id))
}

fn is_held(fight: Encounter, id: Id<Effect>) -> Bool {
  fight.effects.get(id) is some(effect) and effect.is_time_up(fight.combatants)
}

pub fn title(fight: Encounter, effect: Effect) -> Text {
  "{fight.name_of(effect.caster)}'s {effect.name} on {fight.name_of(effect.target)}"
}

pub fn of_casting(fight: Encounter, casting: Casting) -> Text {
  var names = casting.targets.map(id => "{fight.name_of(id)}")
  last = names.pop() else panic("a casting has a target")
  targets = if names.is_empty() { last } else { "{names.join(", ")} and {last}" }
  "{fight.name_of(casting.caster)} puts {casting.name} on {targets}, {duration_of(fight, casting)}."
}

pub fn of_loss(fight: Encounter, loser: Id<Combatant>) -> Text {
  "{fight.name_of(loser)} loses concentration on {lost_name(fight, loser)}."
}

// A sentence for each concentration that the casting would end.
pub fn forecast(fight: Encounter, casting: Casting) -> List<Text> {
  claim result.size == fight.broken_by(casting).size
  claim every at, id in fight.broken_by(casting) {
    fight.concentration_of(id) is some(name) and result[at] == "Ends {fight.name_of(id)}'s {name}."
  }

  fight.broken_by(casting).map(id => "Ends {fight.name_of(id)}'s {lost_name(fight, id)}.")
}

fn lost_name(fight: Encounter, loser: Id<Combatant>) -> Text {
  fight.concentration_of(loser) else panic("only one who is concentrating can lose concentration")
}

pub fn duration_of(fight: Encounter, casting: Casting) -> Text {
  target = if casting.targets is [only] { fight.name_of(only) } else { "each target" }
  duration(casting.lasts, fight.name_of(casting.caster), target)
}

// A duration as it reads before its caster has been chosen.
pub fn suggested_duration(lasts: Lasts, targets: Size) -> Text {
  duration(lasts, "the caster", if targets == 1 { "the target" } else { "each target" })
}

pub fn duration(lasts: Lasts, caster: Str, target: Str) -> Text {
  match lasts {
    :until_start(:caster) => "until the start of {caster}'s next turn"
    :until_start(:target) => "until the start of {target}'s next turn"
    :until_end(:caster) => "until the end of {caster}'s next turn"
    :until_end(:target) => "until the end of {target}'s next turn"
    :rounds(rounds) => "for {rounds.with_noun("round", "rounds")}"
    :until_ended => "until it's ended by hand"
  }
}

// The duration as it stands now, since "next turn" becomes "this turn" and rounds count down.
pub fn time_left(fight: Encounter, effect: Effect) -> Text {
  caster = fight.combatants.at(effect.caster)
  target = fight.combatants.at(effect.target)
  if effect.is_time_up(fight.combatants) { return "held until {caster.name}'s turn" }
  caster_turns = caster.turns_begun - effect.caster_turns
  left = match effect.lasts {
    :until_end(:caster) if caster_turns > 0 => "until the end of this turn"
    :until_end(:target) if target.turns_begun > effect.target_turns => "until the end of this turn"
    :rounds(rounds) if rounds - caster_turns > 1 => "for {rounds - caster_turns} more rounds"
    :rounds(_) => duration(:until_start(:caster), caster.name, target.name)
    else => duration(effect.lasts, caster.name, target.name)
  }

  may_be_held = effect.lasts is :until_start(:target) | :until_end(:target)
    and effect.target != effect.caster
    and caster_turns == 0
  if may_be_held { "{left}, but at least until {caster.name}'s next turn" } else { left }
}
