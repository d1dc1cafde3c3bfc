fn names_matching(typed: Str) -> List<Text> { effects_matching(typed).map(entry => entry.name) }

test "a few letters find a condition or a spell, in either case" {
  expect names_matching("rof")[0] == "Ray of Frost"
  expect names_matching("FRI")[0] == "Frightened"
  expect names_matching("hold p")[0] == "Hold Person"
  expect names_matching("shi")[0] == "Shield"
}

test "every entry is the first match for its own name" {
  for entry in entries { expect effects_matching(entry.name)[0] == entry }
}

test "a whole name goes first, and the others stay as the search ranks them" {
  names: List<Text> = ["Orc Chief 2", "Wizard", "Orc Chief", "Orcish Chieftain", "Chief Orc"]

  // Two spaces give the same words to the search, but aren't anyone's whole name.
  others = matches("chief  orc", names).filter(at => at != 4)
  expect others.size == 3
  expect matches(each("Chief Orc", " cHIEF oRC  "), names) == [4] + others
}

test "a name that isn't in the catalog is offered as it was typed, and a known one only once" {
  expect names_matching(" Dragon's Ire ") == ["Dragon's Ire"]
  expect names_matching("Hold") == ["Hold Person", "Hold Monster", "Hold"]
  expect names_matching("bless") == ["Bless"]
  expect names_matching(" ").size == entries.size
}

test "concentration is suggested for just the spells that need it" {
  expect names_matching("").filter(name => suggests_concentration(name)).join(", ")
    == "Bane, Banishment, Barkskin, Bless, Blur, Confusion, Entangle, Faerie Fire, Fear, Fly, "
      + "Greater Invisibility, Haste, Heroism, Hex, Hideous Laughter, Hold Monster, Hold Person, "
      + "Hunter's Mark, Hypnotic Pattern, Invisibility, Polymorph, Shield of Faith, Silence, Slow, "
      + "Spirit Guardians, True Strike, Web"
  expect not suggests_concentration("Moonbeam")
}

test "just these cost their targets concentration" {
  expect names_matching("").filter(name => incapacitates(name)).join(", ")
    == "Banishment, Hideous Laughter, Hold Monster, Hold Person, Hypnotic Pattern, Incapacitated, "
      + "Paralyzed, Petrified, Sleep, Stunned, Stunning Strike, Unconscious"
  expect not incapacitates(each("Hold", "Stunned twice"))
}
