fn names_matching(typed: Str) -> List<Text> { effects_matching(typed).map(entry => entry.name) }

test "a few letters find a condition or a spell, in either case" {
  expect names_matching("rof")[0] == "Ray of Frost"
  expect names_matching("FRI")[0] == "Frightened"
  expect names_matching("hold p")[0] == "Hold Person"
  expect names_matching("shi")[0] == "Shield"
}

test "every entry is the first match for its own name" {
  for entry in entries { expect effects_matching(entry.name)[0] == entry }
}

test "a name that isn't in the catalog is offered as it was typed, and a known one only once" {
  expect names_matching(" Dragon's Ire ") == ["Dragon's Ire"]
  expect names_matching("Hold") == ["Hold Person", "Hold Monster", "Hold"]
  expect names_matching("bless") == ["Bless"]
  expect names_matching(" ").size == entries.size
}
