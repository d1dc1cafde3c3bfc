// The rules of a fight. This module knows nothing about the screen.
//
// There's no cursor into the order. Each combatant records whether it has gone in this round, and
// the first that hasn't is up next, so changing the order can't repeat a turn or skip one.
import idmap { Id, IdMap }
import unicode
import ./catalog
import ./effect { Adjustment, Casting, Effect, Rounds }
import ./search

pub type Direction = up | down

pub data Combatant {
  name: Text,
  initiative: Int,
  // The last round in which this combatant's chance to act was used up.
  last_round: Size,
  turns_begun: Size = 0,
  turns_ended: Size = 0,
  // Both last until the combatant's next turn begins, so one who has readied can also be delaying.
  is_delaying: Bool = false,
  has_readied: Bool = false,
}

pub table Refusal   | message: Str {
  nobody_here       | "Add a combatant first."
  turn_under_way    | "A turn is under way. End it first."
  between_turns     | "Nobody's turn is under way."
  too_late_to_delay | "This turn has begun. Undo that with u to delay it."
  not_delaying      | "Select a combatant who is delaying."
  already_readied   | "An action is already readied."
  not_readied       | "Select a combatant who has readied an action."
  not_concentrating | "Select a combatant who is concentrating."
  nobody_to_pass    | "There's nobody left to move past."
  too_many_rounds   | "This effect can't last any more rounds."
  too_soon_to_end   | "It can't run out before its caster's turn. End it with e."
}

pub type Encounter {
  pub readonly combatants: IdMap<Combatant> = IdMap.new(),
  pub readonly order: List<Id<Combatant>> = [],
  pub readonly effects: IdMap<Effect> = IdMap.new(),
  // This is 0 until the fight starts.
  pub readonly round: Size = 0,
  // Whose turn it is, or none between turns.
  pub readonly acting: Id<Combatant>? = none,
}
  // The order lists everyone who is in the encounter once, and nobody else.
  claim every id: Id<Combatant> { @order.has(id) == @combatants.has(id) }
  claim @order.all_distinct(id => id)

  // Initiatives go down the order, however it has been changed.
  claim every later in 0..@order.size {
    every earlier in 0..later {
      @combatants.at(@order[earlier]).initiative >= @combatants.at(@order[later]).initiative
    }
  }

  // Whoever is acting is present, and is using up this round's turn.
  claim if @acting is some(id) {
    @combatants.get(id) is some(combatant) and not is_owed_a_turn(combatant, @round)
  }

  claim every id: Id<Combatant> {
    if @combatants.get(id) is some(combatant) { combatant.last_round <= @round }
  }

  // A turn that has begun has also ended, unless it's under way.
  claim every id: Id<Combatant> {
    if @combatants.get(id) is some(combatant) {
      combatant.turns_begun == combatant.turns_ended + Int(@acting == id)
    }
  }

  // Every effect's caster and target are present, and no effect outstays its time.
  claim every id: Id<Effect> {
    if @effects.get(id) is some(effect) {
      @combatants.has(effect.caster)
        and @combatants.has(effect.target)
        and effect.caster_turns <= @combatants.at(effect.caster).turns_begun
        and effect.target_turns <= @combatants.at(effect.target).turns_begun
        and not effect.has_run_out(@combatants)
    }
  }

  // A combatant concentrates on one casting at most, which has one name and was cast in one turn.
  claim every a: Id<Effect> {
    every b: Id<Effect> {
      if @effects.get(a) is some(one) and @effects.get(b) is some(other) {
        if one.concentration is not none and other.needs_concentration_of(one.caster) {
          one.concentration == other.concentration and one.caster_turns == other.caster_turns
        }
      }
    }
  }

  claim every id: Id<Effect> {
    if @effects.get(id) is some(effect) and effect.concentration is some(name) {
      search.is_same_name(name, effect.name)
    }
  }

  claim every method except [add, remove] { keeps_the_same_combatants(old self, self) }
  claim every method except [add, remove, move, move_to, step_in] { @order == old @order }
  claim every method { counts_turns(old self, self) }
  claim every method { shares_out_turns(old self, self) }
  claim every method { passes_over_no_newcomer(old self, self) }
  claim every method except [delay] { delays_nobody(old self, self) }
  claim every method except [ready, trigger] { keeps_readied_actions(old self, self) }
  claim every method except [adjust] { never_alters_an_effect(old self, self) }
  claim every method except [apply] { adds_no_effect(old self, self) }

  // These three are about effects running out. The methods that they leave out end effects at the
  // game master's word, and their own claims say exactly which. Shortening an effect moves its
  // moment, but the first two still hold.
  claim every method except [remove, dismiss, apply, break_concentration] {
    ends_as_casters_turn_begins(old self, self)
  }
  claim every method except [remove, dismiss, apply, break_concentration] {
    ends_nothing_early(old self, self)
  }
  claim every method except [remove, dismiss, apply, break_concentration, adjust] {
    ends_each_at_its_moment(old self, self)
  }

spec fn keeps_the_same_combatants(before: Encounter, after: Encounter) -> Bool {
  every id: Id<Combatant> { after.combatants.has(id) == before.combatants.has(id) }
}

// Everyone else is in the same order as before.
spec fn moves_only(before: Encounter, after: Encounter, mover: Id<Combatant>) -> Bool {
  before.order.find(mover) is some(from)
    and after.order.find(mover) is some(to)
    and after.order.without(to) == before.order.without(from)
}

spec fn begins_turn(before: Encounter, after: Encounter, id: Id<Combatant>) -> Bool {
  before.acting != id and after.acting == id
}

spec fn ends_turn(before: Encounter, after: Encounter, id: Id<Combatant>) -> Bool {
  before.acting == id and after.acting != id
}

// `turns_begun` goes up by one when a combatant's turn begins, and at no other time.
spec fn counts_turns(before: Encounter, after: Encounter) -> Bool {
  every id: Id<Combatant> {
    if before.combatants.get(id) is some(was) and after.combatants.get(id) is some(now) {
      now.turns_begun == was.turns_begun + Int(begins_turn(before, after, id))
    }
  }
}

// Whether a combatant may still take a turn in this round.
spec fn is_owed_a_turn(combatant: Combatant, round: Int) -> Bool {
  combatant.last_round < round or combatant.is_delaying
}

// Nobody gets two turns in a round, and nobody is passed over unless they chose to delay.
spec fn shares_out_turns(before: Encounter, after: Encounter) -> Bool {
  before.round <= after.round <= before.round + 1 and every id: Id<Combatant> {
    if before.combatants.get(id) is some(was) and after.combatants.get(id) is some(now) {
      is_new_round = after.round > before.round
      was_owed = is_new_round or is_owed_a_turn(was, before.round)
      is_owed = is_owed_a_turn(now, after.round)
      is_passed_over = is_new_round and is_owed_a_turn(was, before.round) and not was.is_delaying
      not is_passed_over
        and if begins_turn(before, after, id) {
          was_owed and not is_owed
        } else {
          is_owed == was_owed
        }
    }
  }
}

// The round has yet to reach every place below someone who is acting or still to go, so whoever
// joins there has a turn in it.
spec fn passes_over_no_newcomer(before: Encounter, after: Encounter) -> Bool {
  every place, id in after.order {
    if not before.combatants.has(id) and after.round > 0 {
      every above in after.order[..place] {
        if after.acting == above or after.combatants.at(above).last_round < after.round {
          is_owed_a_turn(after.combatants.at(id), after.round)
        }
      }
    }
  }
}

// Whoever is delaying may be passed over, so only `delay` may make a combatant do that.
spec fn delays_nobody(before: Encounter, after: Encounter) -> Bool {
  every id: Id<Combatant> {
    if after.combatants.get(id) is some(now) {
      was_delaying = before.combatants.get(id) is some(was) and was.is_delaying
      now.is_delaying == (was_delaying and not begins_turn(before, after, id))
    }
  }
}

// A readied action is lost when its owner's next turn begins, and at no other time.
spec fn keeps_readied_actions(before: Encounter, after: Encounter) -> Bool {
  every id: Id<Combatant> {
    if before.combatants.get(id) is some(was) and after.combatants.get(id) is some(now) {
      now.has_readied == (was.has_readied and not begins_turn(before, after, id))
    }
  }
}

spec fn never_alters_an_effect(before: Encounter, after: Encounter) -> Bool {
  every id: Id<Effect> {
    if before.effects.get(id) is some(was) and after.effects.get(id) is some(now) { now == was }
  }
}

spec fn adds_no_effect(before: Encounter, after: Encounter) -> Bool {
  every id: Id<Effect> {
    if after.effects.has(id) { before.effects.has(id) }
  }
}

// An effect that lasts until the start of its caster's next turn ends if that turn begins, and
// stays if it doesn't.
spec fn ends_as_casters_turn_begins(before: Encounter, after: Encounter) -> Bool {
  every id: Id<Effect> {
    if before.effects.get(id) is some(effect) and effect.lasts is :until_start(:caster) {
      after.effects.has(id) == not begins_turn(before, after, effect.caster)
    }
  }
}

// No effect ends before its caster has begun a later turn than the one in which it was applied.
spec fn ends_nothing_early(before: Encounter, after: Encounter) -> Bool {
  every id: Id<Effect> {
    if before.effects.get(id) is some(effect) and not after.effects.has(id) {
      after.combatants.get(effect.caster) is some(caster)
        and caster.turns_begun > effect.caster_turns
    }
  }
}

// An effect ends in the change that brings its moment, and in no other.
spec fn ends_each_at_its_moment(before: Encounter, after: Encounter) -> Bool {
  every id: Id<Effect> {
    if before.effects.get(id) is some(effect) {
      after.effects.has(id) == not brings_its_moment(before, after, effect)
    }
  }
}

// This goes by the turns that begin and end in the change. It doesn't call `has_run_out`, so that a
// slip there can't be in the claim too.
spec fn brings_its_moment(before: Encounter, after: Encounter, effect: Effect) -> Bool {
  caster = before.combatants.get(effect.caster) else return false
  target = before.combatants.get(effect.target) else return false
  caster_begins = begins_turn(before, after, effect.caster)

  // The turns that each had begun since the effect was applied, before this change.
  caster_turns = caster.turns_begun - effect.caster_turns
  target_turns = target.turns_begun - effect.target_turns

  match effect.lasts {
    :until_start(:caster) => caster_begins
    :until_end(:caster) => ends_turn(before, after, effect.caster) and caster_turns == 1
    :rounds(rounds) => caster_begins and caster_turns + 1 == rounds
    :until_ended => false

    // These end on the target's cue, or if that comes too soon, as the caster's next turn begins.
    :until_start(:target) => {
      target_begins = begins_turn(before, after, effect.target)
      if caster_turns > 0 {
        target_begins
      } else {
        caster_begins and (target_begins or target_turns > 0)
      }
    }
    :until_end(:target) => if caster_turns > 0 {
      ends_turn(before, after, effect.target) and target_turns == 1
    } else {
      caster_begins and target_turns > 0
    }
  }
}

pub fn Encounter.new() -> Encounter { Encounter {} }

pub fn Encounter.name_of(self, id: Id<Combatant>) -> Str { @combatants.at(id).name }

pub fn Encounter.place_of(self, id: Id<Combatant>) -> Size {
  @order.find(id) else panic("the order lists every combatant")
}

// These are sorted by name, since the order in `effects` changes as others end.
pub fn Encounter.effects_on(self, target: Id<Combatant>) -> List<Id<Effect>> {
  @by_name(@effects.ids().filter(id => @effects.at(id).target == target))
}

pub fn Encounter.effects_on_others(self, caster: Id<Combatant>) -> List<Id<Effect>> {
  cast = @effects.ids().filter(id => @effects.at(id).caster == caster)
  @by_name(cast.filter(id => @effects.at(id).target != caster))
}

pub fn Encounter.effects_on_or_from(self, combatant: Id<Combatant>) -> List<Id<Effect>> {
  claim every id: Id<Effect> {
    result.has(id)
      == (@effects.get(id) is some(effect)
        and (effect.caster == combatant or effect.target == combatant))
  }

  @effects_on(combatant) + @effects_on_others(combatant)
}

// The effects on or from a combatant that were given a number of rounds.
pub fn Encounter.adjustable_effects(self, combatant: Id<Combatant>) -> List<Id<Effect>> {
  claim every id: Id<Effect> {
    result.has(id)
      == (@effects.get(id) is some(effect)
        and (effect.caster == combatant or effect.target == combatant)
        and effect.lasts is :rounds(_))
  }

  @effects_on_or_from(combatant).filter(id => @effects.at(id).lasts is :rounds(_))
}

fn Encounter.by_name(self, ids: [Id<Effect>]) -> List<Id<Effect>> {
  ids.sorted_by(id => (@effects.at(id).name[..], id.number()))
}

pub fn Encounter.has_gone(self, id: Id<Combatant>) -> Bool {
  @combatants.at(id).last_round >= @round
}

pub fn Encounter.is_round_over(self) -> Bool { @order.all(id => @has_gone(id)) }

// Once everyone has gone, this is the first combatant of the next round.
pub fn Encounter.up_next(self) -> Id<Combatant>? {
  claim (result is none) == @order.is_empty()
  claim every place, id in @order {
    is_first_to_go = not @has_gone(id) and @order[..place].all(above => @has_gone(above))
    if is_first_to_go or (place == 0 and @is_round_over()) { result == id }
  }

  @order.get(@order.find_where(id => not @has_gone(id)) else 0)
}

// A newcomer goes after everyone whose initiative is at least as high. If this round has already
// passed that place, it waits for the next.
pub fn Encounter.add(edit self, name: Str, initiative: Int) -> Id<Combatant> {
  claim @acting == old @acting
  claim not (old @combatants).has(result) and @combatants.has(result)
  claim @order.without(@place_of(result)) == old @order
  claim @combatants.at(result).name == name and @combatants.at(result).initiative == initiative
  claim every id in @order[@place_of(result) + 1..] { @combatants.at(id).initiative < initiative }
  claim is_owed_a_turn(@combatants.at(result), @round)
    == (@round > 0
      and not (@order.get(@place_of(result) + 1) is some(next)
        and @has_gone(next)
        and @order[..@place_of(result)].all(above => @has_gone(above) and @acting != above)))

  place = @order.find_where(id => @combatants.at(id).initiative < initiative) else @order.size
  waits = @round == 0 or @has_round_passed(place)
  last_round = if waits { @round } else { @round - 1 }
  newcomer = @combatants.add(Combatant { name, initiative, last_round })
  @order.insert(place, newcomer)
  newcomer
}

// Whether the round has passed the gap just above this place. That its holder has gone isn't
// enough, since it may have gone higher up and then been moved.
fn Encounter.has_round_passed(self, place: Size) -> Bool {
  @order.get(place) is some(holder)
    and @has_gone(holder)
    and @order[..place].all(above => @has_gone(above) and @acting != above)
}

// Begins the turn of whoever is up next.
pub fn Encounter.begin_turn(edit self) {
  claim succeeds == (old @acting is none and not @order.is_empty())
  claim if succeeds { @acting is not none and @acting == (old self).up_next() }

  if @acting is not none { fail Refusal.turn_under_way }
  id = @up_next() else fail Refusal.nobody_here
  if @is_round_over() { @round += 1 }
  @give_turn(id)
}

// Whoever is up next puts off its turn, which doesn't begin. It may step in between later turns,
// until its place comes round again.
pub fn Encounter.delay(edit self) -> Id<Combatant> {
  claim identical(@effects, old @effects) and @acting == old @acting
  claim succeeds == (@acting is none and not @order.is_empty())
  claim if succeeds { result == (old self).up_next() and @has_gone(result) }
  claim every id in @order {
    @combatants.at(id).is_delaying
      == ((old @combatants).at(id).is_delaying or (succeeds and id == result))
  }

  if @acting is not none { fail Refusal.too_late_to_delay }
  id = @up_next() else fail Refusal.nobody_here
  if @is_round_over() { @round += 1 }
  edit combatant = @combatants.at(id)
  combatant.last_round = @round
  combatant.is_delaying = true
  id
}

// A combatant who is delaying takes its turn now, and keeps this place in later rounds.
pub fn Encounter.step_in(edit self, id: Id<Combatant>) {
  require @combatants.has(id)
  claim succeeds == (old @acting is none and (old @combatants).at(id).is_delaying)
  claim if succeeds { @acting == id }
  claim moves_only(old self, self, id)

  // It goes just before whoever was up, or last if the round's last turn has been taken.
  claim if succeeds {
    if (old self).is_round_over() {
      @order.last() == id
    } else if (old self).up_next() == id {
      @place_of(id) == (old self).place_of(id)
    } else {
      @order.get(@place_of(id) + 1) == (old self).up_next()
    }
  }

  if not @combatants.at(id).is_delaying { fail Refusal.not_delaying }
  if @acting is not none { fail Refusal.turn_under_way }
  gap = @order.find_where(other => not @has_gone(other)) else @order.size

  // These two steps keep the proof of the new place short.
  prove @is_round_over() == (gap == @order.size)
  prove if gap < @order.size { @up_next() == @order[gap] }

  @move_to(id, if @place_of(id) < gap { gap - 1 } else { gap })
  @give_turn(id)
}

// Whoever is acting holds an action for later.
pub fn Encounter.ready(edit self) {
  claim @acting == old @acting
  claim succeeds == (@acting is some(id) and not (old @combatants).at(id).has_readied)
  claim every id in @order {
    @combatants.at(id).has_readied == ((old @combatants).at(id).has_readied or @acting == id)
  }

  id = @acting else fail Refusal.between_turns
  if @combatants.at(id).has_readied { fail Refusal.already_readied }
  @combatants.at(id).has_readied = true
}

// A readied action isn't a turn, so taking it ends nothing and moves nobody.
pub fn Encounter.trigger(edit self, id: Id<Combatant>) {
  require @combatants.has(id)
  claim identical(@effects, old @effects) and @acting == old @acting and @order == old @order
  claim succeeds == (old @combatants).at(id).has_readied
  claim every other in @order {
    @combatants.at(other).has_readied == ((old @combatants).at(other).has_readied and other != id)
  }

  if not @combatants.at(id).has_readied { fail Refusal.not_readied }
  @combatants.at(id).has_readied = false
}

// Swaps a combatant with its neighbor. That doesn't change who has gone in this round.
pub fn Encounter.move(edit self, id: Id<Combatant>, direction: Direction) {
  require @combatants.has(id)
  claim identical(@effects, old @effects) and @acting == old @acting
  claim moves_only(old self, self, id)
  claim fails == (id == if direction is :up { (old @order).first() } else { (old @order).last() })
  claim if succeeds {
    @place_of(id) == (old self).place_of(id) + if direction is :up { -1 } else { 1 }
  }

  place = @place_of(id) + if direction is :up { -1 } else { 1 }
  if not 0 <= place < @order.size { fail Refusal.nobody_to_pass }
  @move_to(id, place)
}

// The combatant takes the initiative of the last one that it passes, so that the numbers still go
// down the order, and tell where a newcomer belongs.
fn Encounter.move_to(edit self, id: Id<Combatant>, place: Size) {
  require @combatants.has(id) and place < @order.size
  claim @order.find(id) == place and moves_only(old self, self, id)

  from = @place_of(id)
  initiative = @combatants.at(@order[place]).initiative
  @combatants.at(id).initiative = initiative
  _ = @order.remove(from)
  @order.insert(place, id)
}

fn Encounter.give_turn(edit self, id: Id<Combatant>) {
  require @combatants.has(id) and @acting is none
  proved require is_owed_a_turn(@combatants.at(id), @round)

  edit combatant = @combatants.at(id)
  combatant.last_round = @round
  combatant.turns_begun += 1
  combatant.is_delaying = false
  combatant.has_readied = false
  @acting = id
  drop_expired(edit @effects, @combatants)
}

pub fn Encounter.end_turn(edit self) {
  claim succeeds == (old @acting is not none) and @acting is none

  id = @acting else fail Refusal.between_turns
  @combatants.at(id).turns_ended += 1
  @acting = none
  drop_expired(edit @effects, @combatants)
}

fn drop_expired(edit effects: IdMap<Effect>, combatants: IdMap<Combatant>) {
  effects.retain((_, effect) => not effect.has_run_out(combatants))
}

// The name of the casting that this combatant is concentrating on.
pub fn Encounter.concentration_of(self, caster: Id<Combatant>) -> Text? {
  claim (result is not none) == any id: Id<Effect> {
    @effects.get(id) is some(effect)
      and effect.concentration is not none
      and effect.caster == caster
  }

  claim every id: Id<Effect> {
    if @effects.get(id) is some(effect) and effect.needs_concentration_of(caster) {
      result == effect.concentration
    }
  }

  @effects.at(try @concentrated_effect(caster)).concentration
}

// Any one of the effects that this combatant is concentrating on.
fn Encounter.concentrated_effect(self, caster: Id<Combatant>) -> Id<Effect>? {
  claim match result {
    some(id) => @effects.get(id) is some(effect) and effect.needs_concentration_of(caster)
    none => every id: Id<Effect> {
      if @effects.get(id) is some(effect) { not effect.needs_concentration_of(caster) }
    }
  }

  @effects.id_at(try @effects.values.find_where(effect => effect.needs_concentration_of(caster)))
}

// The name of the earlier casting that this one would join.
fn Encounter.joined_by(self, casting: Casting) -> Text? {
  earlier = @effects.at(try @concentrated_effect(casting.caster))
  name = try earlier.concentration
  joins = casting.concentrates
    and unicode.name_key(name) == unicode.name_key(casting.name)
    and earlier.caster_turns == @combatants.at(casting.caster).turns_begun
  if joins { name } else { none }
}

// Those whose concentration this casting would end, in initiative order.
pub fn Encounter.broken_by(self, casting: Casting) -> List<Id<Combatant>> {
  claim result.all_distinct(id => id)
  claim every id in result { @concentration_of(id) is not none }
  claim every id: Id<Effect> {
    if @effects.get(id) is some(effect) and effect.concentration is not none {
      result.has(effect.caster) == breaks(self, casting, effect)
    }
  }

  incapacitates = catalog.incapacitates(casting.name)
  @order.filter(id => {
    is_at_risk = if id == casting.caster and casting.concentrates {
      @joined_by(casting) is none
    } else {
      incapacitates and casting.targets.has(id)
    }

    is_at_risk and @concentration_of(id) is not none
  })
}

// Whether a casting ends this effect, which its caster is concentrating on.
spec fn breaks(fight: Encounter, casting: Casting, effect: Effect) -> Bool {
  is_recast = casting.concentrates and casting.caster == effect.caster
  is_incapacitated = catalog.incapacitates(casting.name) and casting.targets.has(effect.caster)
  is_joined = is_recast
    and search.is_same_name(effect.name, casting.name)
    and fight.combatants.get(effect.caster) is some(caster)
    and caster.turns_begun == effect.caster_turns
  (is_recast or is_incapacitated) and not is_joined
}

// Anyone can cast at any time, since a reaction is cast in someone else's turn.
pub fn Encounter.apply(edit self, casting: Casting) {
  require @combatants.has(casting.caster) and casting.targets.all(id => @combatants.has(id))
  claim identical(@combatants, old @combatants) and @acting == old @acting
  claim goes_on_each_target_once(old self, self, casting)
  claim ends_just_concentrations_of((old self).broken_by(casting), old self, self)

  // Whatever the rules of concentration say, a bystander loses nothing that it cast.
  claim every id: Id<Effect> {
    if (old @effects).get(id) is some(effect) and not @effects.has(id) {
      effect.caster == casting.caster or casting.targets.has(effect.caster)
    }
  }

  losers = @broken_by(casting)
  concentration: Text? = if casting.concentrates {
    @joined_by(casting) else casting.name
  } else {
    none
  }

  targets = @order.filter(id => casting.targets.has(id))
  added = add_all(edit @effects, targets.map(target => Effect {
    name: casting.name,
    caster: casting.caster,
    target,
    lasts: casting.lasts,
    caster_turns: @combatants.at(casting.caster).turns_begun,
    target_turns: @combatants.at(target).turns_begun,
    concentration,
  }))

  @effects.retain(
    (id, effect) => added.has(id) or effect.concentration is none or not losers.has(effect.caster)
  )

  prove every at, target in targets { is_new_on(old self, self, added[at], target) }
  prove every target in casting.targets {
    targets.find(target) is some(at) and is_new_on(old self, self, added[at], target)
  }
}

// Returns the ids that the new effects were given, in the same order.
fn add_all(edit effects: IdMap<Effect>, fresh: [Effect]) -> List<Id<Effect>> {
  claim has_added(old effects, effects, result, fresh)

  var ids = List<Id<Effect>>()
  for effect in fresh { ids.push(effects.add(effect)) }

  ids
}

spec fn has_added(
  before: IdMap<Effect>,
  after: IdMap<Effect>,
  ids: [Id<Effect>],
  fresh: [Effect],
) -> Bool {
  ids.size == fresh.size
    and every at, id in ids {
      not before.has(id) and identical(after.get(id), some(fresh[at]))
    }
    and every id: Id<Effect> { ids.has(id) or identical(after.get(id), before.get(id)) }
}

// Every effect that these combatants were concentrating on has ended, and no other.
pub spec fn ends_just_concentrations_of(
  losers: [Id<Combatant>],
  before: Encounter,
  after: Encounter,
) -> Bool {
  every id: Id<Effect> {
    if before.effects.get(id) is some(effect) {
      after.effects.has(id) == not (effect.concentration is not none and losers.has(effect.caster))
    }
  }
}

// Each target has one new effect, which is as the casting says, and nobody else has any.
pub spec fn goes_on_each_target_once(
  before: Encounter,
  after: Encounter,
  casting: Casting,
) -> Bool {
  every target in casting.targets {
    any id: Id<Effect> { is_new_on(before, after, id, target) }
  }
    and every id: Id<Effect> {
      if not before.effects.has(id) and after.effects.get(id) is some(effect) {
        casting.targets.has(effect.target)
          and effect.name == casting.name
          and effect.caster == casting.caster
          and effect.lasts == casting.lasts
          and (effect.concentration is not none) == casting.concentrates
          and effect.caster_turns == after.combatants.at(effect.caster).turns_begun
          and effect.target_turns == after.combatants.at(effect.target).turns_begun
          and every other: Id<Effect> {
            if is_new_on(before, after, other, effect.target) { other == id }
          }
      }
    }
}

spec fn is_new_on(
  before: Encounter,
  after: Encounter,
  id: Id<Effect>,
  target: Id<Combatant>,
) -> Bool {
  not before.effects.has(id) and after.effects.get(id) is some(effect) and effect.target == target
}

// Ends a combatant's concentration by hand, as after a failed save.
pub fn Encounter.break_concentration(edit self, loser: Id<Combatant>) {
  claim identical(@combatants, old @combatants) and @acting == old @acting
  claim succeeds == ((old self).concentration_of(loser) is not none)
  claim ends_just_concentrations_of([loser], old self, self)

  if @concentration_of(loser) is none { fail Refusal.not_concentrating }
  @effects.retain((_, effect) => not effect.needs_concentration_of(loser))
}

// Ends one effect by hand, as after a saving throw.
pub fn Encounter.dismiss(edit self, dismissed: Id<Effect>) {
  claim every id: Id<Effect> {
    @effects.has(id) == ((old @effects).has(id) and id != dismissed)
  }

  claim @acting == old @acting

  _ = @effects.remove(dismissed)
}

// Changes an effect's whole count of rounds, which still runs from when it was applied.
pub fn Encounter.adjust(edit self, adjusted: Id<Effect>, adjustment: Adjustment) {
  require @effects.get(adjusted) is some(effect) and effect.lasts is :rounds(_)
  claim identical(self, Encounter { ..old self, effects: @effects })
  claim succeeds == may_adjust(old self, adjusted, adjustment)
  claim if succeeds {
    moves_by_a_round(old self, self, adjusted, adjustment)
  } else {
    identical(self, old self)
  }

  claim changes_no_other_effect(old self, self, adjusted)

  :rounds(rounds) = @effects.at(adjusted).lasts else panic("it was given a number of rounds")
  count = rounds.checked_add(adjustment.rounds) else fail Refusal.too_many_rounds

  // A count only comes down to 0 before the caster has begun a later turn, when nothing may run
  // out.
  @effects.at(adjusted).lasts = :rounds(Rounds.of(count) else fail Refusal.too_soon_to_end)
  drop_expired(edit @effects, @combatants)
}

// Only two changes are refused: one to a count beyond 64 bits, and one that would have an effect
// run out before its caster has begun a later turn.
pub spec fn may_adjust(fight: Encounter, id: Id<Effect>, adjustment: Adjustment) -> Bool {
  effect = fight.effects.get(id) else return false
  caster = fight.combatants.get(effect.caster) else return false
  :rounds(rounds) = effect.lasts else return false
  match adjustment {
    :lengthen => rounds < 9_223_372_036_854_775_807
    :shorten => rounds > 1 or caster.turns_begun > effect.caster_turns
  }
}

// The effect has one round more or fewer and is otherwise the same, or has lost its last and ended.
pub spec fn moves_by_a_round(
  before: Encounter,
  after: Encounter,
  id: Id<Effect>,
  adjustment: Adjustment,
) -> Bool {
  was = before.effects.get(id) else return false
  caster = before.combatants.get(was.caster) else return false
  :rounds(rounds) = was.lasts else return false
  rounds_left = rounds - (caster.turns_begun - was.caster_turns)
  if adjustment is :shorten and rounds_left == 1 { return not after.effects.has(id) }
  after.effects.get(id) is some(now)
    and now == Effect { ..was, lasts: now.lasts }
    and now.lasts is :rounds(count)
    and count == if adjustment is :lengthen { rounds + 1 } else { rounds - 1 }
}

pub spec fn changes_no_other_effect(
  before: Encounter,
  after: Encounter,
  chosen: Id<Effect>,
) -> Bool {
  every id: Id<Effect> {
    if id != chosen { after.effects.get(id) == before.effects.get(id) }
  }
}

// If it was this combatant's turn, the fight is now between turns.
pub fn Encounter.remove(edit self, leaver: Id<Combatant>) {
  claim every id: Id<Combatant> {
    @combatants.has(id) == ((old @combatants).has(id) and id != leaver)
  }

  claim @order == (old @order).filter(id => id != leaver)
  claim @acting == if old @acting == leaver { none } else { old @acting }

  // What it cast and what was on it end, and nothing else does.
  claim every id: Id<Effect> {
    @effects.has(id)
      == ((old @effects).get(id) is some(effect)
        and effect.caster != leaver
        and effect.target != leaver)
  }

  @effects.retain((_, effect) => effect.caster != leaver and effect.target != leaver)
  @order.retain(id => id != leaver)
  _ = @combatants.remove(leaver)
  if @acting == leaver { @acting = none }
}
