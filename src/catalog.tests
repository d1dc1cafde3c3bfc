// The lists here are written out apart from the catalog, so that a slip in either one shows.
import ./harness { after, down, first_turn }

fn names_matching(typed: Str) -> List<Text> { entries_matching(typed).map(entry => entry.name) }

test "a few letters find a condition or a spell, in either case" {
  expect names_matching("rof")[0] == "Ray of Frost"
  expect names_matching("FRI")[0] == "Frightened"
  expect names_matching("hold p")[0] == "Hold Person"
  expect names_matching("shi")[0] == "Shield"
}

test "every entry is the first match for its own name" {
  for entry in entries { expect entries_matching(entry.name)[0] == entry }
}

test "a name that isn't in the catalog is offered as it was typed, and a known one only once" {
  expect names_matching(" Dragon's Ire ") == ["Dragon's Ire"]
  expect names_matching("Hold") == ["Hold Person", "Hold Monster", "Hold"]
  expect names_matching("bless") == ["Bless"]
  expect names_matching(" ").size == entries.size
}

test "concentration is suggested for just the spells that need it" {
  expect names_matching("").filter(name => suggests_concentration(name)).join(", ")
    == "Bane, Banishment, Barkskin, Bless, Blur, Confusion, Entangle, Faerie Fire, Fear, Fly, "
      + "Greater Invisibility, Haste, Heroism, Hex, Hideous Laughter, Hold Monster, Hold Person, "
      + "Hunter's Mark, Hypnotic Pattern, Invisibility, Polymorph, Shield of Faith, Silence, Slow, "
      + "Spirit Guardians, True Strike, Web"
  expect not suggests_concentration("Moonbeam")
}

test "just these cost their targets concentration" {
  expect names_matching("").filter(name => incapacitates(name)).join(", ")
    == "Banishment, Hideous Laughter, Hold Monster, Hold Person, Hypnotic Pattern, Incapacitated, "
      + "Paralyzed, Petrified, Sleep, Stunned, Stunning Strike, Unconscious"
  expect not incapacitates(each("Hold", "Stunned twice"))
}

const names_by_duration = [
  (
    "until the start of the caster's next turn",
    "Absorb Elements, Blinded, Charmed, Chill Touch, Deafened, Dodging, Frightened, Helped, "
      + "Incapacitated, Invisible, Paralyzed, Poisoned, Ray of Frost, Reckless Attack, Restrained, "
      + "Shield, Stunned",
  ),
  (
    "until the end of the caster's next turn",
    "Blade Ward, Color Spray, Guiding Bolt, Ray of Sickness, Stunning Strike, True Strike",
  ),
  ("until the start of the target's next turn", "Shocking Grasp"),
  ("until the end of the target's next turn", "Command, Vicious Mockery"),
  (
    "for 10 rounds",
    "Bane, Banishment, Bless, Blur, Confusion, Entangle, Faerie Fire, Fear, Greater Invisibility, "
      + "Haste, Heroism, Hideous Laughter, Hold Monster, Hold Person, Hypnotic Pattern, "
      + "Mirror Image, Rage, Sanctuary, Sleep, Slow",
  ),
  ("for 100 rounds", "Fly, Shield of Faith, Silence, Spirit Guardians"),
  (
    "until it's ended by hand",
    "Barkskin, Exhaustion, Grappled, Hex, Hunter's Mark, Invisibility, Mage Armor, Petrified, "
      + "Polymorph, Prone, Unconscious, Web",
  ),
]

test "the list at a has 62 rows in alphabetical order, each with its suggested duration" {
  var expected = List<(Text, Text)>()
  for (duration, names) in names_by_duration {
    for name in names.split_text(", ") { expected.push((name, duration)) }
  }

  expect expected.size == 62
  var table = after("{first_turn}a")
  for (name, duration) in expected.sorted() {
    expect table.row() == "{name} {duration}"
    table.press(down)
  }

  expect table.app.choice == 61
}
