// Gaining, keeping and losing concentration, and where the screen shows it.
import ./harness { Table, after, down, first_turn, first_turn_of_five, three_blessed, up }

fn after_bless() -> Table {
  var table = after(first_turn_of_five)
  table.mark(["Cleric", "Wizard", "Rogue"])
  table.press("abless\r\r\r")
  table
}

fn endings(titles: [Text]) -> List<Text> { titles.map(title => "{title} ends.") }

test "the order and the side panel show who is concentrating" {
  var table = after_bless()
  table.select("Cleric")
  expect table.screen.contains("20 Cleric  concentrating  Bless")
  expect table.screen.lines()[2].contains("││Concentrating on Bless")
  table.select("Wizard")
  expect table.concentrating() == ["Cleric"] and not table.screen.contains("Concentrating on")
  table.press("u")
  expect table.concentrating().is_empty()
}

test "concentration stops with its last effect, and with no line of its own" {
  var table = after_bless()
  table.select("Wizard")
  table.press("e\r")
  table.select("Rogue")
  table.press("x")
  expect table.concentrating() == ["Cleric"]
  table.select("Cleric")
  table.press(each("e\r", "x"))
  expect table.concentrating().is_empty() and table.titles().is_empty()
  expect not table.log().any(line => line.contains("loses concentration"))
  expect table.hear("c").is_empty()
  expect table.screen.contains("Select a combatant who is concentrating.")
}

test "c ends what the selected combatant is concentrating on, and nothing else" {
  var table = after_bless()
  table.select("Cleric")
  table.press("adodging\r\r\r")
  expect table.hear("c").sorted()
    == ["Cleric loses concentration on Bless."] + endings(three_blessed)
  expect table.news()[0] == "Cleric loses concentration on Bless."
  expect table.titles() == ["Cleric's Dodging on Cleric"] and table.concentrating().is_empty()
  table.press("u")
  expect table.titles().size == 4 and table.concentrating() == ["Cleric"]

  expect not table.hear(" ".repeat(99)).any(line => line.contains("Bless"))
  heard = table.hear(" ")
  expect heard[..2] == ["Round 11", "Cleric's turn begins."]
  expect heard[2..].sorted() == endings(three_blessed) and table.concentrating().is_empty()
}

test "losing concentration ends even an effect that's held" {
  var table = after("{first_turn_of_five}{down}acommand\r\r\t\r   ")
  expect table.effects() == ["Cleric's Command on Wizard held until Cleric's turn"]
  table.select("Cleric")
  expect table.hear("c")
    == ["Cleric loses concentration on Command.", "Cleric's Command on Wizard ends."]
}

test "an incapacitating casting names and ends each target's concentration" {
  var table = after_bless()
  table.press("  ")
  table.select("Orc")
  table.press("aMoonbeam\r\r")
  expect table.screen.contains("Concentration: off")
  table.press("\t10\r  ")
  table.mark(["Wizard", "Cleric"])
  table.press("ahold person\r\r")
  expect table.forecast() == ["Ends Cleric's Bless.", "Ends Wizard's Moonbeam."]
  heard = table.hear("\r")
  expect heard[..3] == [
    "Orc puts Hold Person on Cleric and Wizard, for 10 rounds.",
    "Cleric loses concentration on Bless.",
    "Wizard loses concentration on Moonbeam.",
  ]
  expect heard[3..].sorted() == endings(three_blessed + ["Wizard's Moonbeam on Orc"])
  expect table.titles() == ["Orc's Hold Person on Cleric", "Orc's Hold Person on Wizard"]
  expect table.concentrating() == ["Orc"]
}

test "a casting doesn't end itself, and its incapacitated caster can still cast" {
  var table = after(first_turn_of_five)
  table.mark(["Cleric", "Orc"])
  table.press("ahypnotic\r\r\r")
  hypnotized: List<Text> = [
    "Cleric's Hypnotic Pattern on Cleric",
    "Cleric's Hypnotic Pattern on Orc",
  ]
  expect table.titles() == hypnotized and table.concentrating() == ["Cleric"]
  table.select("Rogue")
  expect table.hear("ahaste\r\r\t\r") == ["Cleric puts Haste on Rogue, for 10 rounds."]
  table.select("Goblin")
  expect table.hear("abane\r\r\r")[2..].sorted() == endings(hypnotized)
  expect table.titles() == ["Cleric's Bane on Goblin", "Cleric's Haste on Rogue"]
}

test "a casting doesn't end the one that it joins, but with concentration off it joins nothing" {
  var table = after("{first_turn_of_five}{down}ahypnotic\r\r\r{up}ahypnotic\r\r")
  expect table.forecast().is_empty()
  table.press("\r")
  expect table.titles().size == 2
  table.press("uahypnotic\r\r\t")
  expect table.forecast() == ["Ends Cleric's Hypnotic Pattern."]
  table.press("\r")
  expect table.titles() == ["Cleric's Hypnotic Pattern on Cleric"]
    and table.concentrating().is_empty()
}

test "a concentration that's lost for two reasons is named and announced once" {
  var table = after_bless()
  table.select("Cleric")
  table.press("ahold person\r\r")
  expect table.forecast() == ["Ends Cleric's Bless."]
  expect table.hear("\r").count(line => line.contains("loses concentration")) == 1
  expect table.titles() == ["Cleric's Hold Person on Cleric"]
}

test "the same spell joins a casting until its caster's next turn, and then replaces it" {
  var table = after_bless()
  table.select("Orc")
  table.press("abless\r\r")
  expect table.forecast().is_empty()
  table.press("\r")
  four_blessed = (three_blessed + ["Cleric's Bless on Orc"]).sorted()
  expect table.titles() == four_blessed
  table.press(" ".repeat(10))
  table.select("Goblin")
  table.press("abless\r\r")
  expect table.forecast() == ["Ends Cleric's Bless."] and table.screen.contains("Concentration: on")
  table.press("\t")
  expect table.forecast().is_empty() and table.screen.contains("Concentration: off")
  table.press("\t")
  expect table.forecast() == ["Ends Cleric's Bless."]
  heard = table.hear("\r")
  expect heard[..2]
    == ["Cleric puts Bless on Goblin, for 10 rounds.", "Cleric loses concentration on Bless."]
  expect heard[2..].sorted() == endings(four_blessed)
  expect table.titles() == ["Cleric's Bless on Goblin"] and table.concentrating() == ["Cleric"]
  table.press("u")
  expect table.titles() == four_blessed
}

test "a name in another case joins too, even on the same target, and the first name is kept" {
  var table = after("{first_turn_of_five}aMoonbeam\r\r\t\raMOONBEAM\r\r\t\r")
  expect table.titles() == ["Cleric's MOONBEAM on Cleric", "Cleric's Moonbeam on Cleric"]
  table.press("e\r")
  expect table.titles().size == 1 and table.screen.contains("Concentrating on Moonbeam")
}

test "Tab keeps what was typed and the highlight" {
  expect after("{first_turn_of_five}abless\r\r{each("end\t{down}", "end{down}\t")}").row()
    == after("{first_turn_of_five}abless\r\rend{down}").row()
}

// Cleric has put Bless on Orc twice, the second time with concentration off.
const blessed_twice = "{first_turn}{down}{down}abless\r\r\rabless\r\r\t\r"

test "of two like effects, the row of the one that's concentrated on says so" {
  var table = after("{blessed_twice}{each("e", "+", "-")}")
  expect table.row() == "Cleric's Bless on Orc for 10 more rounds (concentration)"
  table.press(down)
  expect table.row() == "Cleric's Bless on Orc for 10 more rounds" and table.offers().size == 2
}

test "only the row that says concentration stops it, and the announcements don't say so" {
  var table = after(blessed_twice)
  ending: List<Text> = ["Bless is dismissed.", "Cleric's Bless on Orc ends."]
  expect table.hear("e{down}\r") == ending and table.concentrating() == ["Cleric"]
  table.press("u")
  expect table.hear("e\r") == ending and table.concentrating().is_empty()
  expect table.titles() == ["Cleric's Bless on Orc"]
}

test "the side panel and the search leave out the word concentration" {
  expect not after(blessed_twice).screen.contains("(concentration)")
  expect after("{blessed_twice}{each("e", "+", "-")}concentration").offers().is_empty()
}
