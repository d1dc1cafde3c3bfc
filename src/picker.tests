// A question's list: its highlight, and what can be read of it on a small screen.
import random
import ./harness { Table, after, down, home, page_down, page_up, party }
import ./news

test "typing goes back to the best match" {
  expect after("{party}a{down}{down}bl\r").screen.contains("Who casts Blur on Cleric?")
}

test "a row that had to be scrolled to is the one that's acted on" {
  var table = after("n{"Goblin 10\r".repeat(12)}\r")
  for caster in ["Goblin 12", "Goblin 9", "Goblin 10"] {
    for _ in 0..4 {
      table.press("ahex\r")
      table.choose("", caster)
      table.press("\r")
      expect table.news() == ["{caster} puts Hex on Goblin, until it's ended by hand."]
    }
  }

  table.press("e")
  table.choose("", "Goblin 10's Hex on Goblin until it's ended by hand (concentration)")
  expect table.news() == ["Hex is dismissed.", "Goblin 10's Hex on Goblin ends."]
  expect table.effects().size == 11
}

test "a long row in a picker isn't cut short" {
  table = after("nAncient Red Dragon 18\rHobgoblin Captain 12\r\r {down}afri\r\r\re")
  expect table.row()
    == "Ancient Red Dragon's Frightened on Hobgoblin Captain "
      + "until the start of Ancient Red Dragon's next turn"
}

test "the longest row of an effect can be read on a screen of 60 by 10" {
  (caster, target, spell) = ("Ancient Black Dragon", "Hobgoblin Warchanter", "Greater Invisibility")
  var table = after("n{caster} 18\r{target} 12\r\r {down}a{spell}\r\rstart hob\r")
  table.session.resize((60, 10))
  table.press("e")
  expect table.row()
    == "{caster}'s {spell} on {target} until the start of {target}'s next turn, "
      + "but at least until {caster}'s next turn (concentration)"
}

test "a picker's highlight stays in view on a short screen" {
  var table = after(party)
  table.session.resize((80, 10))
  table.press("a{down.repeat(7)}")
  expect table.row() == "Blur for 10 rounds"
}

// Goes down the open picker and chooses. Returns what was highlighted.
fn Table.read_and_choose(edit self, downs: Int) -> Text {
  @press(down.repeat(downs))
  row = @row()
  @press("\r")
  row
}

const names_of_all_lengths = ["Al", "Gelatinous Cube", "Ancient Red Dragon", "Hobgoblin Captain"]

test "what a picker acts on could be read in full, on any screen from 60 by 10" (seed: u64) {
  set_time_limit(120s)
  var rng = random.new(seed), table = Table.new()
  table.session.resize((60 + rng.below(50), 10 + rng.below(16)))
  for _ in 0..10 {
    table.press("n{names_of_all_lengths[rng.below(names_of_all_lengths.size)]} 10\r\r")
  }

  target = "{table.app.fight.name_of(table.app.fight.order[0])}"
  for _ in 0..3 {
    table.press("a")
    spell = table.read_and_choose(rng.below(12))
    some(:choosing_caster(draft)) = copy table.app.dialog else panic("it asks for the caster")
    expect spell == "{draft.name} {news.duration(draft.lasts, "the caster", "the target")}"
    caster = table.read_and_choose(rng.below(10))
    if table.screen.contains("Concentration: on") { table.press("\t") }
    duration = table.read_and_choose(rng.below(6))
    expect table.news() == ["{caster} puts {draft.name} on {target}, {duration}."]
  }

  before = table.effects()
  table.press("e")
  ended = table.read_and_choose(rng.below(3))
  expect (table.effects() + [ended]).sorted() == before.sorted()
}

// The words inside the open picker, with one space between them.
fn Table.question(self) -> Text {
  lines = @screen.lines().map(line => line.char_list())
  top = @screen.lines().find_where(line => line.contains("╭ How long"))
    else panic("it asks how long")
  left = @screen.lines()[top].cut_text("╭ How long").0.char_count()
  var text = ""
  for line in lines[top + 1..] {
    if line[left] != '│' { break }
    for c in line[left + 1..] {
      if c == '│' { break }
      text.push_char(c)
    }

    text.add(" ")
  }

  text.words().list().join(" ")
}

test "every loss and the highlighted row can be read, on any screen from 60 by 10" {
  set_time_limit(120s)
  name = each("Al", "Ancient Red Dragon")
  count = each(1, 3, 12)
  var table =
    after("n{"{name} 10\r".repeat(count)}\r{"ashield of faith\r\r\r{down}".repeat(count)}")
  table.press("{home}{"m{down}".repeat(count)}")
  expected =
    table.app.fight.order.map(id => "Ends {table.app.fight.name_of(id)}'s Shield of Faith.")
  table.press("astunned\r\r{down}")
  for size in [(60, 10), (60, 11), (80, 10), (60, 13), (70, 16), (60, 24), (80, 24)] {
    table.session.resize(size)
    table.press("")
    expect table.row() == "until the end of {table.selected_name()}'s next turn"
    if not table.screen.contains("{count} would end. Press Page Down for the rest") {
      expect table.question().contains(expected.join(" "))
      continue
    }

    expect size != (80, 24)
    var seen = Set<Text>()
    table.press(page_up.repeat(12))
    for _ in 0..12 {
      for word in table.question().words() { seen.add(word) }
      table.press(page_down)
    }

    expect expected.all(sentence => sentence.words().all(word => seen.has(word)))
    expect table.row() == "until the end of {table.selected_name()}'s next turn"
  }
}
