// These tests type into the view, with no terminal.

const escape = "\x1b"

type Table { app: App, session: ui.Session, screen: Text = "" }

fn Table.new() -> Table { Table { app: App {}, session: ui.Session.new((80, 24)) } }

fn Table.press(edit self, keys: Str) {
  @session.send_keys(keys, uses_alt: false)
  edit app = @app
  frame = @session.render((edit provider) => with ui.View = edit provider { show(edit app) })
  @screen = frame.text()
}

fn Table.names(self) -> Text {
  @app.fight.order.map(id => "{@app.fight.name_of(id)}").join(", ")
}

fn after(keys: Str) -> Table {
  var table = Table.new()
  table.press(keys)
  table
}

test "an empty encounter says how to start" {
  expect after("").screen.contains("Press n to add combatants.")
}

test "combatants are typed one after another, until an empty line or Esc" {
  table = after("nOrc 7\r  Dire Wolf  12 \rZombie -2\r{each("\r", escape)}")
  expect table.names() == "Dire Wolf, Orc, Zombie" and table.app.dialog is none
  expect table.screen.contains("12 Dire Wolf")
}

test "a name that's taken gets a number" {
  expect after("nOrc 9\rorc 8\rOrc 7\r").names() == "Orc, orc 2, Orc 3"
}

test "a line with no name or no initiative stays, to be corrected" {
  line = each("Orc", "12", "Orc 1.5", "Orc 99999999999999999999")
  table = after("n{line}\r")
  expect table.names() == "" and table.app.typed == line
  expect table.screen.contains("Type a name and then a whole number")
}

const party = "nWizard 18\rOrc 12\rCleric 5\r\r"

// What the latest change announced.
fn Table.news(self) -> List<Text> {
  @app.log.value.last_items(@app.fresh_lines).map(line => line.text)
}

test "Space begins a turn, and then ends it" {
  var table = after(party)
  expect table.screen.contains("Wizard is up, to open round 1")
  table.press(" ")
  expect table.news() == ["Round 1", "Wizard's turn begins."]
  expect table.screen.contains("▶ 18 Wizard")
  table.press(" ")
  expect table.news() == ["Wizard's turn ends."]
  expect table.screen.contains("Round 1 · Orc is up") and table.screen.contains("▷ 12 Orc")
}

test "a refusal is shown until the next key" {
  var table = after(" ")
  expect table.screen.contains("Add a combatant first.")
  table.press("z")
  expect not table.screen.contains("Add a combatant first.")
}

test "the log scrolls back, and returns to its end when there's news" {
  var table = after("{party}     [[")
  expect table.screen.contains("Wizard joins at initiative 18.")
  table.press(" ")
  expect table.screen.contains("Cleric's turn ends.")
}
