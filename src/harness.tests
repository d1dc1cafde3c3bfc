// What the tests of the screen share. They type into the view, with no terminal.
import random
import unicode
import extra/term_ui as ui
import ./app { App }
import ./news
import ./view

// ## Keys

pub const escape = "\x1b"
pub const ctrl_c = "\x03"
pub const up = "\x1b[A"
pub const down = "\x1b[B"
pub const home = "\x1b[H"
pub const page_up = "\x1b[5~"
pub const page_down = "\x1b[6~"

// What a terminal sends for a paste.
pub fn paste(text: Str) -> Text { "\x1b[200~{text}\x1b[201~" }

// The keys that select a place in the order.
pub fn select(place: Int) -> Text { "{home}{down.repeat(place)}" }

// ## Openings

// The keys that add Cleric 20, Wizard 18 and these combatants, and close the question.
pub fn party_with(others: [Str]) -> Text { "nCleric 20\rWizard 18\r{others.join("\r")}\r\r" }

// Cleric is up, and no turn has begun.
pub const party = party_with(["Orc 12"])

// Cleric's first turn has begun.
pub const first_turn = "{party} "
pub const first_turn_of_five = "{party_with(["Orc 12", "Goblin 8", "Rogue 5"])} "

// The effects of Cleric's Bless on three of those five.
pub const three_blessed: List<Text> = [
  "Cleric's Bless on Cleric",
  "Cleric's Bless on Rogue",
  "Cleric's Bless on Wizard",
]

// ## Playing

pub data Table { app: App, session: ui.Session, screen: Text = "", highlighted: Text = "" }

pub fn Table.new() -> Table { Table { app: App.new(), session: ui.Session.new((80, 24)) } }

pub fn Table.press(edit self, keys: Str) {
  @session.send_keys(keys, uses_alt: false)
  edit app = @app
  frame = @session.render((edit provider) => with ui.View = edit provider { view.show(edit app) })
  @screen = frame.text()
  @highlighted = ui.highlighted_text(frame)
}

pub fn after(keys: Str) -> Table {
  var table = Table.new()
  table.press(keys)
  table
}

// What some keys announce.
pub fn Table.hear(edit self, keys: Str) -> List<Text> {
  logged = @app.log.size
  @press(keys)
  @app.log.value[logged..].map(line => line.text)
}

pub fn Table.select(edit self, name: Str) {
  place = @app.fight.order.find_where(id => @app.fight.name_of(id) == name)
  @press(select(place else panic("{name} is present")))
}

pub fn Table.mark(edit self, names: [Str]) {
  for name in names {
    @select(name)
    @press("m")
  }
}

// Goes down the open picker to the first row that's wanted, which has to be there, and chooses it.
pub fn Table.choose_where(edit self, is_wanted: fn(Str) -> Bool) {
  while not is_wanted(@row()) {
    above = @app.choice
    @press(down)
    expect @app.choice > above
  }

  @press("\r")
}

pub fn Table.choose(edit self, search: Str, wanted: Str) {
  @press(search)
  @choose_where(row => row == wanted)
}

// ## Reading the fight

pub fn Table.names(self) -> Text {
  @app.fight.order.map(id => "{@app.fight.name_of(id)}").join(", ")
}

// The order, with each combatant's initiative.
pub fn Table.roster(self) -> List<Text> {
  fight = @app.fight
  fight.order.map(id => "{fight.combatants.at(id).initiative} {fight.name_of(id)}")
}

pub fn Table.selected_name(self) -> Text {
  "{@app.fight.name_of(@app.selected_combatant() else panic("somebody is selected"))}"
}

// Each active effect, in the words that are used for it.
pub fn Table.effects(self) -> List<Text> {
  fight = @app.fight
  fight.effects.values.map(effect => "{news.title(fight, effect)} {news.time_left(fight, effect)}")
}

// Each active effect, without its time left.
pub fn Table.titles(self) -> List<Text> {
  @app.fight.effects.values.map(effect => news.title(@app.fight, effect)).sorted()
}

pub fn Table.log(self) -> List<Text> { @app.log.value.map(line => line.text) }

// What the latest change announced.
pub fn Table.news(self) -> List<Text> {
  @app.log.value.last_items(@app.fresh_lines).map(line => line.text)
}

// ## Reading the screen

// The names that are drawn with a star before them.
pub fn Table.starred(self) -> List<Text> {
  @screen.words().filter_map(word => word.strip_prefix("*")).map(name => "{name}")
}

// The names that the order shows as concentrating.
pub fn Table.concentrating(self) -> List<Text> {
  @screen.lines().filter_map(line => {
    (before, behind) = line.cut_text("  concentrating")
    _ = try behind
    "{try before.cut_last(' ').1}"
  })
}

// The open picker's highlighted row, with one space between its words.
pub fn Table.row(self) -> Text { @highlighted.words().list().join(" ") }

// The rows of the open picker, as they're drawn between its separator and its hints.
pub fn Table.offers(self) -> List<Text> {
  lines = @screen.lines()
  separator = lines.find_where(line => line.contains("│ ───")) else panic("a picker is open")
  hints = lines.find_where(line => line.contains("↑↓")) else panic("a picker is open")
  lines[separator + 1..hints]
    .map(line => "{unicode.trim_where(line, c => c is ' ' | '│' | '─' | '╭' | '╮' | '╰' | '╯')}")
    .filter(row => not row.is_empty())
}

// The sentences in which the duration question names what would end.
pub fn Table.forecast(self) -> List<Text> {
  @screen.split_text("Ends ").list()[1..].map(rest => "Ends {rest.cut('.').0}.")
}

// ## Random input

pub const gaps = ["", " ", "  ", "\u{a0}"]

// Keys that reach every dialog, and text that's odd to type in one.
pub const any_keys = [
  " ",
  "   ",
  "a",
  "a\r\r\r",
  "avic\rc\r\r",
  "d",
  "s",
  "r",
  "t",
  "<",
  ">",
  "x",
  "e",
  "+",
  "-",
  "abless\r\r1\r",
  "m",
  "c",
  "u",
  "n",
  "[",
  "]",
  "\r",
  "\t",
  "\x7f",
  "Orc 3",
  "竜 -9223372036854775808",
  "é",
  "2",
  up,
  down,
  escape,
]

pub fn one_of(texts: [Str], edit rng: random.Rng) -> Text { "{texts[rng.below(texts.size)]}" }

// Some of a row's letters, or often none, so that the row has to be found in lists of every length.
pub fn some_letters(row: Str, edit rng: random.Rng) -> Text {
  var letters = ""
  share = rng.below(3)
  for c in row.bytes {
    if c.is_letter() and rng.below(8) < share { letters.push(c) }
  }

  letters
}

// A few words that are each the beginning of one of the row's words.
pub fn some_beginnings(row: Str, edit rng: random.Rng) -> Text {
  words = row.words().filter(word => word[0].is_letter())
  List
    .filled_by(rng.below(3), _ => words[rng.below(words.size)].first_bytes(1 + rng.below(6)))
    .join(" ")
}
