// The keys that take a fight from turn to turn, and back.
import ./harness { after, down, first_turn, party, up }

test "the walk-through in README.md runs as shown" {
  var table = after("nWizard 18\rOrc 12\r\r {down}arof\r\r\r")
  expect table.screen.contains("12 Orc  Ray of Frost")
  table.press("   ")
  expect table.screen.contains("Wizard is up, to open round 2")
  table.press("d  ")
  expect table.news() == ["Orc's turn ends."] and table.screen.contains("12 Orc  Ray of Frost")
  table.press("{up}s")
  expect table.news()
    == ["Wizard steps in, and the delayed turn begins.", "Wizard's Ray of Frost on Orc ends."]
}

// ## Turns, delays and moves

test "Space begins a turn, and then ends it" {
  var table = after(party)
  expect table.screen.contains("Cleric is up, to open round 1")
  table.press(" ")
  expect table.news() == ["Round 1", "Cleric's turn begins."]
  expect table.screen.contains("▶ 20 Cleric")
  table.press(" ")
  expect table.news() == ["Cleric's turn ends."]
  expect table.screen.contains("Round 1 · Wizard is up") and table.screen.contains("▷ 18 Wizard")
}

test "d delays whoever is up, and s has the selected combatant step in" {
  var table = after("{first_turn}ashield\r\r\r     d")
  expect table.news() == ["Round 2", "Cleric delays."]
  expect table.screen.contains("20 Cleric  delaying  Shield")
  table.press("  {up}{up}s")
  expect table.news()
    == ["Cleric steps in, and the delayed turn begins.", "Cleric's Shield on Cleric ends."]
  expect table.names() == "Wizard, Cleric, Orc" and table.app.selected == 1
}

test "< and > move the selected combatant, and the highlight goes with it" {
  var table = after("{party}>>")
  expect table.names() == "Wizard, Orc, Cleric"
  table.press("<")
  expect table.names() == "Wizard, Cleric, Orc" and table.news() == ["Cleric moves up to place 2."]
}

// ## Readied actions

test "a readied action is taken once, in another's turn, and ends nothing" {
  var table = after("{first_turn}ashield\r\r\rr  ")
  expect table.screen.contains("20 Cleric  readied  Shield")
  table.press("{up}t")
  expect table.news() == ["Cleric takes the readied action."] and table.effects().size == 1
  expect table.screen.contains("Wizard's turn")
  table.press("t")
  expect table.screen.contains("Select a combatant who has readied an action.")
}

test "a readied action is lost when its owner's next turn begins" {
  table = after("{first_turn}r      ")
  expect table.news() == ["Round 2", "Cleric's turn begins.", "Cleric's readied action is lost."]
  expect not table.screen.contains("Cleric  readied")
}

test "a readied action outlasts a delay, since no turn has begun" {
  delayed = "{first_turn}r     d"
  expect after(delayed).screen.contains("20 Cleric  delaying  readied")
  expect after("{delayed}  {up}{up}s").news()
    == ["Cleric steps in, and the delayed turn begins.", "Cleric's readied action is lost."]

  var table = after("{delayed} {up}t")
  expect table.news() == ["Cleric takes the readied action."]
  table.press(" {up}{up}s")
  expect table.news() == ["Cleric steps in, and the delayed turn begins."]
}

test "an action is readied only in a turn, and only once" {
  expect after("{party}r").screen.contains("Nobody's turn is under way.")
  expect after("{first_turn}rr").screen.contains("An action is already readied.")
}

// ## Undo

test "a turn that was begun too soon can be undone and delayed" {
  var table = after("{first_turn}ashield\r\r\r      d")
  expect table.effects().is_empty() and table.screen.contains("Undo that with u to delay it.")
  table.press("ud")
  expect table.effects().size == 1 and table.news() == ["Round 2", "Cleric delays."]
}

test "undo goes all the way back, and a refused key isn't a change" {
  var table = after("{party}t<suuu")
  expect table.names() == ""
  table.press("u")
  expect table.screen.contains("There's nothing to undo.")
}
