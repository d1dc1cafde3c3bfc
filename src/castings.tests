// Putting effects on combatants, and taking them off.
import ./harness { after, down, escape, first_turn, first_turn_of_five, party, three_blessed, up }

// ## Applying an effect

test "a few letters apply a spell, which is announced again as it ends" {
  var table = after("{first_turn}{down}arof\r\r\r")
  expect table.news()
    == ["Cleric puts Ray of Frost on Wizard, until the start of Cleric's next turn."]
  table.press("     ")
  expect table.news() == ["Orc's turn ends."]
  table.press(" ")
  expect table.news()
    == ["Round 2", "Cleric's turn begins.", "Cleric's Ray of Frost on Wizard ends."]
  expect table.screen.contains("Cleric's Ray of Frost on Wizard ends.")
}

test "the caster and the duration are picked by letters or by arrows" {
  table = after("{first_turn}astunned\r{each("or", "{down}{down}")}\r{each("end or", down)}\r")
  expect table.effects() == ["Orc's Stunned on Cleric until the end of Orc's next turn"]
}

test "nothing is applied without a caster and a duration, or after Esc" {
  keys = each("\rzzz\r\r\r", "\r\r0\r", "\r\r-1\r", "{escape}", "\r{escape}", "\r\r{escape}")
  expect after("{party}abless{keys}").effects().is_empty()
}

test "an effect that's held past its time is announced once as that, and again as it ends" {
  var table = after("{first_turn}{down}avic\r\r\r  ")
  expect table.effects() == [
    "Cleric's Vicious Mockery on Wizard until the end of this turn, "
      + "but at least until Cleric's next turn",
  ]
  table.press(" ")
  expect table.news().last()
    == "Time is up for Cleric's Vicious Mockery on Wizard, but it's held until Cleric's turn."
  table.press(" ")
  expect table.news() == ["Orc's turn begins."]
  table.press("  ")
  expect table.news().last() == "Cleric's Vicious Mockery on Wizard ends."
}

test "of two copies of a spell, the one that will be held can be told from the other" {
  // One copy is cast before Cleric's turn and one in it, so only the second will be held.
  var table = after("{party}{down}agrasp\rcl\r\r {down}agrasp\r\r\r")
  expect table.effects()[0] != table.effects()[1]
  table.press("  ")
  expect table.effects() == ["Cleric's Shocking Grasp on Wizard held until Cleric's turn"]
}

// ## Marks and several targets

test "m marks and unmarks, Esc clears every mark, and neither is announced or undone" {
  var table = after(first_turn_of_five)
  log = table.log()
  table.mark(["Rogue", "Cleric", "Orc", "Rogue"])
  expect table.starred() == ["Cleric", "Orc"] and table.screen.contains("▶ 20 *Cleric")
  table.press(escape)
  expect table.starred().is_empty() and table.log() == log
  table.press("mu")
  expect table.starred() == ["Rogue"] and table.news() == ["Undone: Cleric's turn begins."]
}

test "Esc keeps the marks when it closes a question" {
  table = after("{first_turn_of_five}m{each("a", "a\r", "a\r\r", "e", "n", "q")}{escape}")
  expect table.app.dialog is none and table.starred() == ["Cleric"]
}

test "a mark follows its combatant, goes when it leaves, and doesn't come back by undo" {
  var table = after(first_turn_of_five)
  table.mark(["Goblin", "Rogue"])
  table.press("< ")
  expect table.starred() == ["Rogue", "Goblin"]
  table.select("Goblin")
  table.press("xu")
  expect table.starred() == ["Rogue"] and table.names().contains("Goblin")
  expect table.hear(escape).is_empty() and table.starred().is_empty()
}

test "a newcomer doesn't inherit the mark of one whose joining was undone" {
  expect after("{party}{down}{down}munOgre 5\r\r").starred().is_empty()
}

test "a casting goes on just the marked, in one line, and one undo takes it back" {
  var table = after(first_turn_of_five)
  table.mark(["Rogue", "Cleric", "Wizard"])
  table.select("Orc")
  table.press("a")
  expect table.screen.contains("Apply to 3 targets")
  table.press(escape)
  expect table.starred() == ["Cleric", "Wizard", "Rogue"]
  table.press("abless\r")
  expect table.screen.contains("Who casts Bless on 3 targets?")
  expect table.hear("\r\r") == ["Cleric puts Bless on Cleric, Wizard and Rogue, for 10 rounds."]
  expect table.titles() == three_blessed and table.starred().is_empty()
  table.press("u")
  expect table.titles().is_empty() and table.starred().is_empty()
}

test "one marked target goes by its name, and between turns the selected combatant casts" {
  var table = after("{party}{down}m{down}a")
  expect table.screen.contains("Apply to Wizard")
  expect table.hear("command\r\r\r")
    == ["Orc puts Command on Wizard, until the end of Wizard's next turn."]
}

test "each effect of a casting is timed by its own target" {
  var table = after(first_turn_of_five)
  table.mark(["Wizard", "Orc"])
  table.press("acommand")
  expect table.row() == "Command until the end of each target's next turn"
  table.press("\r\r")
  expect table.row() == "until the end of each target's next turn"
  expect table.hear("\r")
    == ["Cleric puts Command on Wizard and Orc, until the end of each target's next turn."]
  table.press(" d ")
  expect table.hear(" ") == [
    "Orc's turn ends.",
    "Time is up for Cleric's Command on Orc, but it's held until Cleric's turn.",
  ]
  table.press("    ")
  expect table.hear(" ") == ["Round 2", "Cleric's turn begins.", "Cleric's Command on Orc ends."]
  table.press("  ")
  expect table.hear(" ") == ["Wizard's turn ends.", "Cleric's Command on Wizard ends."]
}

// ## Ending an effect by hand or by a removal

// Cleric's Hex is on Wizard, Wizard's Prone is on Orc, and Orc's Bless is on Cleric.
const tangle = "{party}abless\ror\r\r{down}ahex\rcl\r\r{down}aprone\rwi\r\r"

test "removing a combatant ends and announces what it cast and what was on it" {
  table = after("{tangle}{up}x")
  expect table.news() == [
    "Wizard leaves the encounter.",
    "Cleric's Hex on Wizard ends.",
    "Wizard's Prone on Orc ends.",
  ]
  expect table.effects() == ["Orc's Bless on Cleric for 10 more rounds"]
}

test "everyone can be removed" {
  table = after("{tangle} xxxxae")
  expect table.effects().is_empty() and table.screen.contains("Press n to add combatants.")
}

test "e ends one effect that the selected combatant bears or sustains" {
  expect after("{tangle}e\r").news() == ["Prone is dismissed.", "Wizard's Prone on Orc ends."]
  table = after("{tangle}ebless\r")
  expect table.news().last() == "Orc's Bless on Cleric ends." and table.effects().size == 2
  expect after("{tangle}ehex\r").effects().size == 3
}

test "with no effects, e opens an empty list that only Esc closes" {
  var table = after(first_turn)
  for keys in ["e", "\r"] {
    expect table.hear(keys).is_empty() and table.offers().is_empty()
    expect table.screen.contains("End an effect on or from Cleric")
  }

  expect table.hear(escape).is_empty() and table.app.dialog is none
}

test "undo brings back a removed combatant with its effects" {
  table = after("{tangle}{up}xu")
  expect table.names() == "Cleric, Wizard, Orc" and table.effects() == after(tangle).effects()
  expect table.news() == ["Undone: Wizard leaves the encounter."]
}
