// Lengthening and shortening an effect with + and -.
import ./harness { Table, after, down, escape, first_turn, up }

// Cleric, in its first turn, has put Bless on Orc, who is selected.
fn orc_blessed(rounds: Int) -> Table { after("{first_turn}{down}{down}abless\r\r{rounds}\r") }

// Presses Space until the status line reads like this, and expects no effect to end before then.
fn Table.play_until(edit self, status: Str) {
  titles = @titles()
  while @screen.lines()[0].trim() != status {
    expect @titles() == titles
    @press(" ")
  }
}

// Whether the side panel gives this as an effect's time left.
fn Table.shows_left(self, time_left: Str) -> Bool { @screen.contains("││{time_left}") }

const nothing_to_adjust = "Select a combatant with an effect that's counted in rounds."

test "+ adds a round to an effect" {
  var table = orc_blessed(3)
  table.play_until("Round 2 · Cleric's turn")
  table.select("Orc")
  expect table.shows_left("for 2 more rounds")
  table.press("+")
  expect table.screen.contains("Lengthen an effect on or from Orc")
  expect table.row() == "Cleric's Bless on Orc for 2 more rounds (concentration)"
  expect table.hear("\r") == ["Cleric's Bless on Orc is lengthened by a round."]
  expect table.app.dialog is none and table.shows_left("for 3 more rounds")
  expect table.concentrating() == ["Cleric"]
  table.play_until("Round 5 · Cleric's turn")
  expect table.news() == ["Round 5", "Cleric's turn begins.", "Cleric's Bless on Orc ends."]
}

test "- takes a round off one effect, and leaves the marks and the rest of its casting" {
  var table = after("{first_turn}{down}m{down}mabless\r\r\r")
  table.play_until("Round 2 · Cleric's turn")
  table.mark(["Wizard"])
  table.select("Orc")
  for _ in 0..2 {
    table.press("-")
    expect table.screen.contains("Shorten an effect on or from Orc")
    expect table.hear("\r") == ["Cleric's Bless on Orc is shortened by a round."]
  }

  expect table.shows_left("for 7 more rounds")
  table.select("Wizard")
  expect table.shows_left("for 9 more rounds") and table.starred() == ["Wizard"]
  table.play_until("Round 9 · Cleric's turn")
  expect table.news() == ["Round 9", "Cleric's turn begins.", "Cleric's Bless on Orc ends."]
  table.play_until("Cleric is up, to open round 11")
  expect table.concentrating() == ["Cleric"]
  expect table.hear(" ") == ["Round 11", "Cleric's turn begins.", "Cleric's Bless on Wizard ends."]
  expect table.concentrating().is_empty()
}

test "an effect whose last round is taken off runs out, and one undo brings it back" {
  var table = orc_blessed(2)
  table.play_until("Round 2 · Wizard's turn")
  table.select("Cleric")
  expect table.hear("-\r")
    == ["Cleric's Bless on Orc is shortened by a round.", "Cleric's Bless on Orc ends."]
  expect table.effects().is_empty() and table.concentrating().is_empty()
  table.press("u")
  expect table.titles() == ["Cleric's Bless on Orc"] and table.concentrating() == ["Cleric"]
  table.play_until("Round 3 · Cleric's turn")
  expect table.news() == ["Round 3", "Cleric's turn begins.", "Cleric's Bless on Orc ends."]
}

test "a last round can't be taken off before the caster has begun a later turn" {
  // It's the same turn, somebody else's, or the next round with the caster up or delaying.
  since = each("", "  ", "     ", "     d ")
  var table = orc_blessed(2)
  table.press(since)
  table.select("Orc")
  expect table.hear("-\r") == ["Cleric's Bless on Orc is shortened by a round."]
  expect table.hear("-\r").is_empty() and table.app.dialog is none
  expect table.screen.contains("It can't run out before its caster's turn. End it with e.")
  expect table.shows_left("until the start of Cleric's next turn")
  expect table.concentrating() == ["Cleric"]
  table.press("u")
  expect table.shows_left("for 2 more rounds")
}

test "only an effect that was given a number of rounds can be adjusted" {
  key = each("+", "-")
  var table = after("{first_turn}{down}{down}aprone\r\r\rarof\r\r\r")
  expect table.hear(key).is_empty() and table.app.dialog is none
  expect table.screen.contains(nothing_to_adjust)
  table.press("abless\r\r\r")
  effects = table.effects()
  table.press(key)
  expect table.row() == "Cleric's Bless on Orc for 10 more rounds (concentration)"
    and table.offers().size == 1
  expect table.hear(escape).is_empty() and table.app.dialog is none and table.effects() == effects

  // A mark doesn't stand in for the selection, and an empty encounter has nothing to offer either.
  table.press("m{up}{key}")
  expect table.screen.contains(nothing_to_adjust) and table.starred() == ["Orc"]
  expect after(key).screen.contains(nothing_to_adjust)
}

test "an effect that's lengthened while its caster delays lasts for one more of its turns" {
  var table = orc_blessed(1)
  table.play_until("Cleric is up, to open round 2")
  table.press("d")
  table.select("Orc")
  table.press("+\r")
  expect table.shows_left("for 2 more rounds")
  table.press("  ")
  table.select("Cleric")
  expect table.hear("s") == ["Cleric steps in, and the delayed turn begins."]
  expect table.shows_left("until the start of Cleric's next turn")
  table.play_until("Round 3 · Wizard's turn")
  expect table.hear("  ")
    == ["Wizard's turn ends.", "Cleric's turn begins.", "Cleric's Bless on Orc ends."]
}

test "lengthening is refused if the whole count wouldn't fit, even once some rounds have passed" {
  (presses, left) = each((0, 9223372036854775807), (6, 9223372036854775806))
  var table = orc_blessed(Int.max_value())
  table.press(" ".repeat(presses))
  table.select("Orc")
  expect table.hear("+\r").is_empty() and table.app.dialog is none
  expect table.screen.contains("This effect can't last any more rounds.")
  expect table.shows_left("for {left} more rounds")
  table.press("-\r")
  expect table.shows_left("for {left - 1} more rounds")
  table.press("+\r")
  expect table.shows_left("for {left} more rounds")
}
