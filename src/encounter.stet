// The rules of a fight. This module knows nothing about the screen.
//
// There's no cursor into the order. Each combatant records whether it has gone in this round, and
// the first that hasn't is up next, so changing the order can't repeat a turn or skip one.
import idmap { Id, IdMap }

pub data Combatant {
  name: Text,
  initiative: Int,
  // The last round in which this combatant's chance to act was used up.
  last_round: Size,
}

pub table Refusal | message: Str {
  nobody_here     | "Add a combatant first."
  turn_under_way  | "A turn is under way. End it first."
  between_turns   | "Nobody's turn is under way."
}

pub type Encounter {
  pub readonly combatants: IdMap<Combatant> = IdMap.new(),
  pub readonly order: List<Id<Combatant>> = [],
  // This is 0 until the fight starts.
  pub readonly round: Size = 0,
  // Whose turn it is, or none between turns.
  pub readonly acting: Id<Combatant>? = none,
}
  // The order lists everyone who is in the encounter, and nobody else.
  claim every id: Id<Combatant> { @order.has(id) == @combatants.has(id) }
  claim if @acting is some(id) { @combatants.has(id) }

pub fn Encounter.new() -> Encounter { Encounter {} }

pub fn Encounter.name_of(self, id: Id<Combatant>) -> Str { @combatants.at(id).name }

pub fn Encounter.place_of(self, id: Id<Combatant>) -> Size {
  @order.find(id) else panic("the order lists every combatant")
}

pub fn Encounter.has_gone(self, id: Id<Combatant>) -> Bool {
  @combatants.at(id).last_round >= @round
}

pub fn Encounter.is_round_over(self) -> Bool { @order.all(id => @has_gone(id)) }

// Once everyone has gone, this is the first combatant of the next round.
pub fn Encounter.up_next(self) -> Id<Combatant>? {
  @order.get(@order.find_where(id => not @has_gone(id)) else 0)
}

// A newcomer goes after everyone whose initiative is at least as high. If this round has already
// passed that place, it waits for the next.
pub fn Encounter.add(edit self, name: Str, initiative: Int) -> Id<Combatant> {
  place = @order.find_where(id => @combatants.at(id).initiative < initiative) else @order.size
  waits = @round == 0 or (@order.get(place) is some(follower) and @has_gone(follower))
  last_round = if waits { @round } else { @round - 1 }
  newcomer = @combatants.add(Combatant { name, initiative, last_round })
  @order.insert(place, newcomer)
  newcomer
}

// Begins the turn of whoever is up next.
pub fn Encounter.begin_turn(edit self) {
  if @acting is not none { fail Refusal.turn_under_way }
  id = @up_next() else fail Refusal.nobody_here
  if @is_round_over() { @round += 1 }
  @combatants.at(id).last_round = @round
  @acting = id
}

pub fn Encounter.end_turn(edit self) {
  if @acting is none { fail Refusal.between_turns }
  @acting = none
}
