fn Encounter.names(self) -> Text { @order.map(id => "{@name_of(id)}").join(" ") }

// Al, Bo and Cy, in that order, before the first turn.
fn trio() -> (Encounter, Id<Combatant>, Id<Combatant>, Id<Combatant>) {
  var fight = Encounter.new()
  al = fight.add("Al", 30)
  bo = fight.add("Bo", 20)
  cy = fight.add("Cy", 10)
  (fight, al, bo, cy)
}

// Plays whole turns, and returns who took each and in which round, as in "Al1 Bo1".
fn Encounter.play(edit self, turns: Int) -> Text {
  var taken = List<Text>()
  for _ in 0..turns {
    @begin_turn()
    taken.push("{@name_of(@acting else panic("a turn has begun"))}{@round}")
    @end_turn()
  }

  taken.join(" ")
}

test "the order goes by initiative, and a tie goes to whoever was added first" {
  var fight = Encounter.new()
  for (name, initiative) in [("Bo", 10), ("Di", -1), ("Al", 20), ("Cy", 10)] {
    _ = fight.add(name, initiative)
  }

  expect fight.names() == "Al Bo Cy Di"
}

test "turns go down the order, round after round" {
  var (fight, _, _, _) = trio()
  expect fight.play(7) == "Al1 Bo1 Cy1 Al2 Bo2 Cy2 Al3"
}

test "a newcomer acts in this round only if its place is still to come" {
  var (fight, _, _, _) = trio()
  _ = fight.play(2)
  _ = fight.add("Early", 25)
  _ = fight.add("Late", 15)
  expect fight.play(4) == "Late1 Cy1 Al2 Early2"
}

test "a turn needs a combatant, and can't begin or end twice" {
  var fight = Encounter.new()
  expect fight.begin_turn() fails :nobody_here
  _ = fight.add("Al", 1)
  expect fight.end_turn() fails :between_turns
  fight.begin_turn()
  expect fight.begin_turn() fails :turn_under_way
}
