// The main screen: its panels, its selection and its log.
import random
import ./harness {
  Table, after, any_keys, down, first_turn, first_turn_of_five, home, party, select, up,
}

// Cleric bears this many effects, named Jinx 01 and so on, and is up to begin a turn.
fn jinxed(count: Int) -> Table {
  var table = after(party)
  for number in 1..=count { table.press("aJinx {number.zero_pad(2)}\r\r\r") }
  table
}

// ## The status line and the key help

test "an empty encounter says how to start" {
  expect after("").screen.contains("Press n to add combatants.")
}

test "a refusal is shown until the next key" {
  var table = after(" ")
  expect table.screen.contains("Add a combatant first.")
  table.press("z")
  expect not table.screen.contains("Add a combatant first.")
}

test "the key help has the keys for marks and concentration" {
  help = after(first_turn_of_five).screen.replace("\u{a0}", " ")
  expect help.contains(each("m mark", "Esc clear marks", "c lose concentration"))
}

test "the key help has the keys that adjust an effect, each beside its word at any width" {
  var table = after(first_turn_of_five)
  table.session.resize((each(50..=100), 24))
  table.press("")
  help = table.screen.replace("\u{a0}", " ")
  expect help.contains("+ lengthen") and help.contains("- shorten")
}

// ## The order and the side panel

test "the order shows what's on everyone, and the side shows the selected one's effects in full" {
  var table = after("{first_turn}{down}arof\r\r\raprone\ror\r\r")
  expect table.screen.contains("18 Wizard  Prone, Ray of Frost")
  expect table.screen.contains("Prone from Orc")
    and table.screen.contains("│until it's ended by hand")
  table.press(up)
  expect table.screen.contains("│Ray of Frost on Wizard")
  expect table.screen.contains("│until the start of Cleric's next turn")
  expect not table.screen.contains("Prone from Orc")
}

test "Tab goes to the side panel, which scrolls" {
  var table = jinxed(10)
  expect not table.screen.contains("Jinx 10 from Cleric")
  table.press("\t{down.repeat(10)}")
  expect table.screen.contains("Jinx 10 from Cleric") and table.app.selected == 0
}

// ## The selection

test "Space, d and s select whoever is then acting or up, and a refusal or undo doesn't" {
  var table = after("nWizard 18\rOrc 12\rGoblin 5\r\r{down}{down}")
  for (keys, selected, shown) in [
    (" ", "Wizard", "▶ 18 Wizard"),
    (" ", "Orc", "▷ 12 Orc"),
    ("d", "Goblin", "▷  5 Goblin"),
    ("{up}s", "Orc", "▶ 12 Orc"),
    (down, "Goblin", "▶ 12 Orc"),
    ("d", "Goblin", "Undo that with u to delay it."),
    ("u", "Goblin", "Undone: Orc steps in"),
    ("  ", "Wizard", "Wizard is up, to open round 2"),
  ] {
    table.press(keys)
    expect table.selected_name() == selected and table.screen.contains(shown)
  }
}

test "Up and Down go back to the order when the turn selects somebody else" {
  expect after("{first_turn}\t {down}").selected_name() == "Orc"
}

// Expects the order to show this name by its turn mark, and the side panel to have it as its title.
fn Table.expect_turn_in_view(self, name: Str, is_acting: Bool) {
  mark = if is_acting { "│▶" } else { "│▷" }
  row = @screen.lines().first_where(line => line.starts_with(mark)) else ""
  is_marked = @app.marked.any(id => @app.fight.name_of(id) == name)
  expect row.contains(" {if is_marked { "*" } else { "" }}{name} ")
    and @screen.contains("╮╭ {name} ─")
}

test "in a crowded fight, the order scrolls to each turn, and a question has room for its losses" {
  var table = after("n")
  for number in 1..=12 { table.press("Fighter {number} {30 - number}\r") }
  table.press("\r")
  for _ in 0..4 {
    for spell in ["Bless", "Haste", "Hunter's Mark", "Shield of Faith"] {
      table.press("a{spell}\r\r\t\r")
    }

    table.press(down)
  }

  expect table.effects().size == 16
  for presses in 1..=48 {
    table.press(" ")
    table.expect_turn_in_view("Fighter {presses / 2 % 12 + 1}", presses % 2 == 1)
  }

  // Each of the first four casts Blur on itself, and the fifth puts everyone to sleep.
  for place in 0..4 { table.press("{select(place)}ablur\r\r\r") }
  table.press("{home}{"m{down}".repeat(12)}{select(4)}asleep\r")
  expect table.row() == "Fighter 5"
  table.press("\r")
  expect table.forecast() == List.filled_by(4, at => "Ends Fighter {at + 1}'s Blur.")
  expect table.row() == "for 10 rounds"
}

test "whoever is acting or up is in view after each turn, on any screen from 50 by 7" (seed: u64) {
  set_time_limit(120s)
  var rng = random.new(seed), table = after("n{"Goblin 10\r".repeat(12)}\r")
  table.session.resize((50 + rng.below(50), 7 + rng.below(20)))

  // These make tall rows and long announcements, and take the selection and the focus elsewhere.
  effects = "ashield of faith\r\r\t\rachill touch\r\r\t\r"
  distractions = [
    "",
    effects,
    effects.repeat(3),
    up,
    "{up}{up}",
    down,
    "\x1b[F",
    "\t",
    ">",
    "u",
    "m",
    "ablur\r\r\r",
  ]
  for _ in 0..30 {
    table.press(distractions[rng.below(distractions.size)])
    before = table.selected_name()
    table.press([" ", " ", "d", "s"][rng.below(4)])
    fight = table.app.fight
    if table.app.warning.is_empty() {
      id = fight.acting else fight.up_next() else panic("somebody is here")
      table.expect_turn_in_view(fight.name_of(id), fight.acting is not none)
    } else {
      expect table.selected_name() == before
    }
  }
}

// ## The log

test "the log scrolls back, and returns to its end when there's news" {
  var table = after("{party}     [[")
  expect table.screen.contains("Cleric joins at initiative 20.")
  table.press("]]")
  expect table.screen.contains("Orc's turn begins.") and not table.screen.contains("Cleric joins")
  table.press("[[ ")
  expect table.screen.contains("Orc's turn ends.")
}

test "the log grows to show everything that just ended, and says so if it can't" {
  var table = jinxed(10)
  table.press(" ")
  for number in 1..=10 {
    expect table.screen.contains("Jinx {number.zero_pad(2)} on Cleric ends.")
  }

  table = jinxed(20)
  table.press(" ")
  expect table.screen.contains("22 new announcements. Press [ for the rest")
  table.press("[")
  expect table.screen.contains("Jinx 01 on Cleric ends.")
}

test "on a short screen, the log says that it can't show everything that just ended" {
  var table = jinxed(3)
  table.session.resize((80, 8))
  table.press("x")
  expect not table.screen.contains("Jinx 01 on Cleric ends.")
  expect table.screen.contains("4 new announcements. Press [ for the rest")
}

test "every ending is on the screen, or is found by pressing [ when the log says to" {
  count = each(1, 3, 6, 14)
  var table = jinxed(count)
  table.session.resize((each(50, 80), each(7..=24)))
  table.press(" ")
  var seen = copy table.screen
  if table.screen.contains("Press [ for the rest") {
    for _ in 0..count {
      table.press("[")
      seen.add(table.screen)
    }
  }

  for number in 1..=count {
    expect seen.contains("Cleric's Jinx {number.zero_pad(2)} on Cleric ends.")
  }
}

// ## The mouse

// The column and the row where this text first shows, as a terminal reports them.
fn Table.cell_of(self, text: Str) -> Text {
  lines = @screen.lines()
  row = lines.find_where(line => line.contains(text)) else panic("{text} is on the screen")
  "{lines[row].cut_text(text).0.char_count() + 1};{row + 1}"
}

fn Table.click(edit self, text: Str) {
  cell = @cell_of(text)
  @press("\x1b[<0;{cell}M\x1b[<0;{cell}m")
}

fn Table.wheel_up_over(edit self, text: Str) { @press("\x1b[<64;{@cell_of(text)}M") }

test "a click selects a combatant or highlights a row, and the wheel scrolls the log" {
  var table = after(first_turn)
  table.click("12 Orc")
  expect table.selected_name() == "Orc" and table.screen.contains("Round 1 · Cleric's turn")
  table.press("a")
  table.click("Bless")
  expect table.screen.contains("Apply to Orc")
  expect table.hear("\r\r\r") == ["Cleric puts Bless on Orc, for 10 rounds."]
  expect not table.screen.contains("Cleric joins")
  table.wheel_up_over("Cleric puts Bless")
  expect table.screen.contains("Cleric joins at initiative 20.")
}

// ## Random keys

test "no keys break the screen, at any size" (choices: List<u8>, columns: u8, rows: u8) {
  var table = after(party)
  table.session.resize((columns % 100, rows % 30))
  for choice in choices.first_items(40) {
    table.press(any_keys[choice % any_keys.size])
    expect table.app.selected_combatant() is not none or table.app.fight.order.is_empty()
  }
}
