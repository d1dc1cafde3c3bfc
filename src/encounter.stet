// The rules of a fight. This module knows nothing about the screen.
import idmap { Id, IdMap }

pub data Combatant { name: Text, initiative: Int }

pub type Encounter {
  pub readonly combatants: IdMap<Combatant> = IdMap.new(),
  pub readonly order: List<Id<Combatant>> = [],
}
  // The order lists everyone who is in the encounter, and nobody else.
  claim every id: Id<Combatant> { @order.has(id) == @combatants.has(id) }

pub fn Encounter.new() -> Encounter { Encounter {} }

pub fn Encounter.name_of(self, id: Id<Combatant>) -> Str { @combatants.at(id).name }

pub fn Encounter.place_of(self, id: Id<Combatant>) -> Size {
  @order.find(id) else panic("the order lists every combatant")
}

// A newcomer goes after everyone whose initiative is at least as high.
pub fn Encounter.add(edit self, name: Str, initiative: Int) -> Id<Combatant> {
  place = @order.find_where(id => @combatants.at(id).initiative < initiative) else @order.size
  newcomer = @combatants.add(Combatant { name, initiative })
  @order.insert(place, newcomer)
  newcomer
}
