// Finding a row by a few letters, or by a whole name.
import random
import ./harness { Table, after, down, escape, first_turn, gaps, home, one_of }

// Cleric's first turn has begun, and the second goblin is Goblin 2.
const goblins = "nCleric 20\rGoblin 15\rGoblin 14\r\r "

// The titles of the effects that the open picker lists, without their time left.
fn Table.offered_titles(self) -> List<Text> { @offers().map(row => "{row.cut_text("  ").0}") }

test "a whole name goes first, and the others stay as the search ranks them" {
  names: List<Text> = ["Orc Chief 2", "Wizard", "Orc Chief", "Orcish Chieftain", "Chief Orc"]

  // Two spaces give the same words to the search, but aren't anyone's whole name.
  others = matches("chief  orc", names).filter(at => at != 4)
  expect others.size == 3
  expect matches(each("Chief Orc", " cHIEF oRC  "), names) == [4] + others
}

test "an effect is still found by any of its letters" {
  expect after("{first_turn}arof").row().starts_with("Ray of Frost ")
}

test "a caster's name that's typed in full chooses that caster" {
  (typed, caster) = each(("chief orc", "Chief Orc"), ("Orc Chief", "Orc Chief"))
  table = after("nWizard 18\rOrc Chief 15\rChief Orc 12\r\r aslow\r{typed}\r\r")
  expect table.news() == ["{caster} puts Slow on Wizard, for 10 rounds."]
}

test "a target's whole name goes first at e, + and -" {
  key = each("e", "+", "-")
  opening = "{goblins}{down}asanctuary\r\r\r{down}abless\r\r\r{home}"
  expect after("{opening}{key}goblin").offered_titles()
    == ["Cleric's Sanctuary on Goblin", "Cleric's Bless on Goblin 2"]
  expect after("{opening}{key}goblin 2").offered_titles() == ["Cleric's Bless on Goblin 2"]
  table = after("{opening}eGoblin\r")
  expect table.titles() == ["Cleric's Bless on Goblin 2"] and table.concentrating() == ["Cleric"]
}

test "a caster's whole name goes first at e" {
  table = after("{goblins}afrightened\rGoblin\r\raprone\rGoblin 2\r\reGoblin")
  expect table.row().starts_with("Goblin's Frightened on Cleric ")
}

test "an effect's whole name goes first at e" {
  var table = after("nCleric 20\rArchmage Ilsabet 18\r\r {down}ashield of faith\r\r\r")
  table.press("ashield\rarch\r\reshield")
  expect table.row().starts_with("Archmage Ilsabet's Shield on Archmage Ilsabet ")
  table.press(down)
  expect table.row().starts_with("Cleric's Shield of Faith on Archmage Ilsabet ")
}

test "a whole name is found even if the search would miss it" {
  typed = each("STRAUSS", "Strauß\u{a0}")
  expect after("nStrauß 9\r\rabless\r\r\re{typed}").offered_titles() == ["Strauß's Bless on Strauß"]
}

test "a row that's typed in full leads, even if another row's effect has that name" {
  row = "Cleric's Bless on Cleric"
  expect after("{first_turn}a{row}\r\r5\rabless\r\r\re{row}").offered_titles()
    == [row, "Cleric's {row} on Cleric"]
}

// Names that are inside one another, that both a combatant and an effect have, or whose capitals
// are other letters.
const alike_combatants = ["Goblin", "Goblin 2", "Hobgoblin", "Shield", "Strauß", "Straußen"]

const alike_effects = ["Shield", "Shield of Faith", "Goblin Pox", "Fear", "Faerie Fire", "Strauß"]

test "the rows with a whole name go first, and each group stays as the search ranks it" (
  seed: u64,
) {
  set_time_limit(120s)
  var rng = random.new(seed), names_in = Map<Text, List<Text>>()
  var table = after("n{alike_combatants.map(name => "{name} 10\r").join("")}\r")
  selected = one_of(alike_combatants, edit rng)
  for _ in 0..1 + rng.below(6) {
    (effect, other) = (one_of(alike_effects, edit rng), one_of(alike_combatants, edit rng))
    (caster, target) = if rng.below(2) == 0 { (selected, other) } else { (other, selected) }
    names_in["{caster}'s {effect} on {target}"] = [effect, caster, target]
    table.select(target)
    table.press("a{effect}")
    table.choose_where(
      row => row.starts_with("{effect} until ") or row.starts_with("{effect} for ")
    )
    table.press("{caster}\r")
    table.press(if table.screen.contains("Concentration: on") { "\t5\r" } else { "5\r" })
  }

  table.select(selected)
  for name in alike_combatants[..] + alike_effects[..] {
    table.press(one_of(["e", "+", "-"], edit rng))
    titles = table.offered_titles()
    spelling = one_of([name, unicode.lower(name), unicode.upper(name)], edit rng)
    typed = "{one_of(gaps, edit rng)}{spelling}{one_of(gaps, edit rng)}"
    table.press(typed)

    ranked = matches(typed, titles).map(at => titles[at])
    named = (ranked + titles.filter(title => not ranked.has(title))).filter(
      title => names_in[title].has(name)
    )
    expect table.offered_titles() == named + ranked.filter(title => not named.has(title))
    table.press(escape)
  }
}
