// Plays random fights by keys alone, as a game master who knows what they want and reads the screen
// to find it. The model is told only what was wanted.
import random
import unicode
import ./encounter { Encounter }
import ./harness { Table, after, escape, select, some_beginnings, some_letters }
import ./model {
  Cast, Model, Referee, Spell, Step, description, drawn_steps, shared_duration, whole_fight,
}

// Names that are alike, so that a few letters find several.
const kinds = ["Orc", "Ogre", "Troll"]

fn Table.cast(
  edit self,
  casting: [Spell],
  model: Model,
  suggested_caster: Str,
  edit rng: random.Rng,
) {
  spell = casting[0]

  // "Hold" isn't in the catalog, so it's only offered once all of it has been typed.
  is_unknown = spell.name is "Hold" | "hold"
  @press("a{if is_unknown { spell.name } else { spell.name[..3] }}")
  @choose_where(row => ["until", "for"].any(word => row.starts_with("{spell.name} {word} ")))
  expect @row() == suggested_caster
  @choose(some_letters(spell.caster, edit rng), spell.caster)
  search = match spell.lasts {
    :rounds(rounds) if rounds != 10 => "{rounds}"
    else => some_beginnings(shared_duration(casting), edit rng)
  }

  @press(search)
  if @screen.contains("Concentration: on") != spell.concentrates { @press("\t") }
  expect @forecast() == model.losses(casting).map(((loser, name)) => "Ends {loser}'s {name}.")
  @choose("", shared_duration(casting))
}

fn spell_row(spell: Spell) -> Text {
  "{spell.title()} {spell.time_left()}{if spell.concentrates { " (concentration)" } else { "" }}"
}

// Selects the spell's caster or its target, presses the key, and chooses the spell from the list.
fn Table.choose_spell(edit self, key: Str, spell: Spell, model: Model, edit rng: random.Rng) {
  through = if rng.below(2) == 0 { spell.caster } else { spell.target }
  place = model.seats.find_where(seat => seat.name == through) else panic("both are present")
  @press("{select(place)}{key}")
  @choose(some_letters(spell.title(), edit rng), spell_row(spell))
}

fn Table.take_step(edit self, step: Step, name: Str, model: Model, edit rng: random.Rng) {
  match step {
    :add(initiative) => @press("n{name} {initiative}\r\r")
    :advance(_) => @press(" ")
    :delay => @press("d")
    :ready => @press("r")
    :undo => @press("u")
    :clear_marks => @press(escape)
    :break_concentration(place) => @press("{select(place)}c")
    :mark(place) => @press("{select(place)}m")
    :step_in(place) => @press("{select(place)}s")
    :trigger(place) => @press("{select(place)}t")
    :remove(place) => @press("{select(place)}x")
    :move(place, direction) => @press("{select(place)}{if direction is :up { "<" } else { ">" }}")
    :apply(cast) => {
      @press(select(cast.selected))
      @cast(model.casting(cast), model, model.acting else model.seats[cast.selected].name, edit rng)
    }
    :dismiss(at) => @choose_spell("e", model.spells[at], model, edit rng)
    :adjust(choice, adjustment) => {
      key = if adjustment is :lengthen { "+" } else { "-" }
      @choose_spell(key, model.spells[model.to_adjust(choice)], model, edit rng)
    }
  }
}

// The position of the spell whose effect was ended or altered, if any was.
fn changed_spell(model: Model, before: Encounter, after: Encounter) -> Int? {
  id = try before.effects.ids().first_where(id => after.effects.get(id) != before.effects.get(id))
  changed = description(before, before.effects.at(id))
  model.spells.find_where(spell => spell.description() == changed) else panic("the model has it")
}

// Rows that read the same can differ in the duration that they were given, and the player may have
// taken either. This puts the one that was taken where the model's step will look for it.
fn Referee.allow_for_twins(edit self, step: Step, before: Encounter, after: Encounter) {
  wanted = match step {
    :dismiss(at) => Int(at)
    :adjust(choice, _) => @model.to_adjust(choice)
    else => return
  }

  row = spell_row(@model.spells[wanted])
  refused = @model.spells.find_where(spell => {
    step is :adjust(_, adjustment)
      and spell_row(spell) == row
      and spell.lasts is :rounds(_)
      and spell.adjusted(adjustment) is none
  })

  taken = changed_spell(@model, before, after) else refused else panic("an effect has changed")
  expect spell_row(@model.spells[taken]) == row
  @model.spells.swap(wanted, taken)
}

// The rows of the log's panel, joined so that a line that wraps reads as one.
fn Table.shown_log(self) -> Text {
  rows = @screen.lines()
  top = rows.find_last_where(row => row.starts_with("╭")) else panic("the log has a border")
  rows[top + 1..]
    .filter(row => row.starts_with("│"))
    .map(row => "{unicode.trim_where(row, c => c is ' ' | '│' | '┃')}")
    .join(" ")
}

fn play_by_keys(chosen: [Step], seed: u64) {
  var table = Table.new(), referee = Referee {}, rng = random.new(seed)
  table.session.resize((100, 40))
  for number, step in whole_fight(chosen) {
    model = referee.model
    if not model.can_select(step) { continue }
    name = "{kinds[number % kinds.size]} {number}"
    before = table.app.fight
    table.take_step(step, name, model, edit rng)
    referee.allow_for_twins(step, before, table.app.fight)
    referee.follow(step, name, table.app)
    expect table.app.dialog is none

    // The log can take half of the screen's rows.
    shown = table.shown_log()
    expect table.news().last_items(20).all(line => shown.contains(line))
  }
}

test "a fight that's played through the keys and pickers agrees with the model" (
  chosen: List<Step>,
  seed: u64,
) {
  set_time_limit(120s)
  play_by_keys(chosen, seed)
}

test "a casting whose line is too long for a row is shown in full" {
  cast = Cast { name: 3, caster: 1, selected: 0, lasts: :until_start(:target), concentrates: false }
  play_by_keys([:mark(0), :mark(1), :mark(2), :apply(cast)], 0)
}

test "a long fight that's played by keys agrees with the model" {
  set_time_limit(120s)
  seed = u64(each(0..4))
  play_by_keys(drawn_steps(seed, 150), seed)
}
