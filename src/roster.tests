// Adding combatants at n, by typing a line or pasting a roster.
import random
import ./harness { after, escape, first_turn, one_of, party, paste }

test "combatants are typed one after another, until an empty line or Esc" {
  table = after("nOrc 7\r  Dire Wolf  12 \rZombie -2\r{each("\r", escape)}")
  expect table.names() == "Dire Wolf, Orc, Zombie" and table.app.dialog is none
  expect table.screen.contains("12 Dire Wolf")
}

test "a name that's taken gets a number" {
  expect after("nOrc 9\rorc 8\rOrc 7\r").names() == "Orc, orc 2, Orc 3"
}

test "a line with no name or no initiative stays, to be corrected" {
  line = each("Orc", "12", "Orc 1.5", "Orc 99999999999999999999")
  table = after("n{line}\r")
  expect table.names() == "" and table.app.typed == line
  expect table.screen.contains("Type a name and then a whole number")
}

test "a pasted roster adds a combatant for each line, each with its own announcement and undo" {
  var table = after("n{paste("Aria 21\r\nBorin 17\r\rOrc 3\nOrc\t9")}")
  expect table.roster() == ["21 Aria", "17 Borin", "9 Orc 2", "3 Orc"]
  expect table.log() == [
    "Aria joins at initiative 21.",
    "Borin joins at initiative 17.",
    "Orc joins at initiative 3.",
    "Orc 2 joins at initiative 9.",
  ]
  expect table.log().all(line => table.screen.contains(line))
  expect table.screen.contains("New combatant")
  table.press("{escape}u")
  expect table.names() == "Aria, Borin, Orc"
}

test "a roster with a bad line adds nobody, and the warning quotes the first such line" {
  table = after("n{paste("Aria 21\nBorin\nOrc x\n")}")
  expect table.names() == "" and table.log().is_empty()
  expect table.screen.contains("\"Borin\"") and not table.screen.contains("Orc x")
}

test "a tab in the line that's quoted is shown as a space" {
  table = after("n{paste("Aria\t21\nOrc\t99999999999999999999")}")
  expect table.screen.contains("\"Orc 99999999999999999999\"")
}

test "a roster with a number before a line's last column adds nobody" {
  var table = after("n{paste("Aria\t21\nGoblin\t12\t7\nBorin")}")
  expect table.names() == "" and table.screen.contains("\"Goblin 12 7\" has a number")
  expect table.app.warning
    == "\"Goblin 12 7\" has a number before its last column, so nobody was added."
  table.press(paste("Goblin 2\t12\t\nHill\tGiant\t\t9"))
  expect table.roster() == ["12 Goblin 2", "9 Hill Giant"]
}

test "a refused roster and then a good one leave the turn and the typing as they were" {
  var table = after("{first_turn}nOgr{paste("1\tAria\t21\n2\tBorin\t17")}")
  expect table.app.warning
    == "\"1 Aria 21\" has a number before its last column, so nobody was added."
  table.press(paste("Aria\t+21\nORC\t012"))
  expect table.roster() == ["21 Aria", "20 Cleric", "18 Wizard", "12 Orc", "12 ORC 2"]
  expect table.screen.contains("Round 1 · Cleric's turn")
  expect table.app.warning.is_empty() and table.app.typed == "Ogr"
}

test "a single line with a third column is read as it's shown" {
  expect after("n{paste("Goblin\t12\t7\n")}\r").roster() == ["7 Goblin 12"]
}

test "a paste of one line waits for Enter, and a tab or a no-break space in it is a space" {
  space = each("\u{a0}", "\t", "\u{202f}")
  (before, behind) = each(("", "\n"), ("", ""), ("\r\n \n", "\r\t\r"))
  var table = after("n{paste("{before}Aria{space}21{behind}")}")
  expect table.names() == ""
  table.press("\r")
  expect table.roster() == ["21 Aria"]
}

// The line with any kind of space in place of each of its own.
fn respaced(line: Str, edit rng: random.Rng) -> Text {
  var text = ""
  for c in line.bytes {
    if c == ' ' { text.add(one_of([" ", "\t", "\u{a0}"], edit rng)) } else { text.push(c) }
  }

  text
}

// The lines as they might be copied, with any kind of line ending and blank line.
fn as_copied(lines: [Text], edit rng: random.Rng) -> Text {
  endings = ["\n", "\r", "\r\n", "\n\n", "\r \t\r", "\n\u{a0}\r\n"]
  var text = one_of(["", "", "\n", " \r\n"], edit rng)
  for at, line in lines {
    text.add(line)
    if at < lines.size - 1 or rng.below(2) == 0 { text.add(one_of(endings, edit rng)) }
  }

  text
}

test "a pasted roster does what entering each line would, or else nothing" (seed: u64) {
  var rng = random.new(seed), lines = List<Text>(), copied = List<Text>()
  var first_bad: Text? = none
  for _ in 0..2 + rng.below(5) {
    if rng.below(8) == 0 {
      bad = one_of(["Borin", "12", "Dire Wolf", "Orc 1.5", "Orc 99999999999999999999"], edit rng)
      if first_bad is none { first_bad = bad }
      lines.push(bad)
      copied.push(respaced(bad, edit rng))
    } else {
      name = one_of(["Orc", "orc", "Orc 2", " Dire Wolf "], edit rng)
      line = "{name} {rng.below(25) - 3}{one_of(["", " "], edit rng)}"
      spaced = respaced(line, edit rng)
      is_number_early = name == "Orc 2" and spaced.starts_with("Orc\t2\t")
      if is_number_early and first_bad is none { first_bad = line.trim() }
      lines.push(line)
      copied.push(spaced)
    }
  }

  opening = "{one_of(["", party, "{party}   "], edit rng)}n"
  half_typed = one_of(["", "Ogr", "Ogre 4"], edit rng)
  var pasted = after("{opening}{half_typed}{paste(as_copied(copied, edit rng))}")
  var entered = after(if first_bad is none { "{opening}{lines.join("\r")}\r" } else { opening })
  expect pasted.app.dialog is some(:adding) and pasted.app.typed == half_typed
  if first_bad is some(bad) {
    expect pasted.screen.contains("\"{bad}\"")
  } else {
    expect pasted.app.warning.is_empty()
  }

  for keys in [escape] + List.filled(lines.size, "u") {
    pasted.press(keys)
    entered.press(keys)
    expect pasted.roster() == entered.roster() and pasted.log() == entered.log()
    expect pasted.screen == entered.screen
  }
}

// What a spreadsheet's cells might hold. Some of the words are nearly whole numbers.
const word_cells = [
  "Goblin", "Goblin 2", "Hill", "3rd", "1.5", "2 3", "-", "99999999999999999999th",
]

const number_cells = ["12", "7", "0", "-2", "+3", "007", "99999999999999999999"]

// The cells with tabs between them, and with any blank columns and spaces around them.
fn as_columns(cells: [Text], edit rng: random.Rng) -> Text {
  edges = ["", "", "", " ", "\u{a0}", "\t", " \t "]
  cells.map(cell => "{one_of(edges, edit rng)}{cell}{one_of(edges, edit rng)}").join("\t")
}

test "a roster is added only if each line's one column of numbers is its last" (seed: u64) {
  var rng = random.new(seed)
  var lines = List<Text>()
  var warnings = List<Text>()
  var initiatives = List<Int>()
  for _ in 0..2 + rng.below(2) {
    names = List.filled_by(1 + rng.below(3), _ => {
      one_of(if rng.below(5) == 0 { number_cells[..] } else { word_cells }, edit rng)
    })

    last = if rng.below(8) == 0 { "Borin" } else { one_of(number_cells, edit rng) }
    line = as_columns(names + [last], edit rng)
    lines.push(line)
    quote = "\"{unicode.trim(line).replace("\t", " ").replace("\u{a0}", " ")}\""
    initiative = last.to_int() else {
      warnings.push("{quote} isn't a name and a whole number, so nobody was added.")
      continue
    }

    initiatives.push(initiative)
    if names.any(cell => number_cells.has(cell)) {
      warnings.push("{quote} has a number before its last column, so nobody was added.")
    }
  }

  table = after("n{paste(lines.join("\n"))}")
  expect table.app.warning == (warnings.first() else "")
  added = table.app.fight.combatants.values.map(combatant => combatant.initiative)
  expect added == if warnings.is_empty() { initiatives } else { [] }
}
