fn Encounter.names(self) -> Text { @order.map(id => "{@name_of(id)}").join(" ") }

test "the order goes by initiative, and a tie goes to whoever was added first" {
  var fight = Encounter.new()
  for (name, initiative) in [("Bo", 10), ("Di", -1), ("Al", 20), ("Cy", 10)] {
    _ = fight.add(name, initiative)
  }

  expect fight.names() == "Al Bo Cy Di"
}
