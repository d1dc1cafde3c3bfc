// A plain model of the tracker, which was written from SPEC.md and NOTES.md. The model counts no
// turns. It keeps a diary of them, and reads it to see whether an effect is over.
import random
import ./app { App }
import ./effect { Adjustment, Effect, Lasts }
import ./encounter { Direction, Encounter }
import ./news { Announcement }

pub type Place = Int where 0 <= it < 5
pub type Initiative = Int where 0 <= it < 3
pub type Presses = Int where 1 <= it <= 5

// These suggest different durations. "Hold" isn't in the catalog, but finds two that are.
pub const spell_names = [
  "Bless", "Shield", "Hex", "Guiding Bolt", "Shocking Grasp", "Command", "Hold", "hold", "Stunned",
  "Hypnotic Pattern",
]

pub type SpellName = Int where 0 <= it < spell_names.size
pub data Cast { name: SpellName, caster: Place, selected: Place, lasts: Lasts, concentrates: Bool }

pub type Step =
  | add(Initiative)
  | advance(Presses)
  | apply(Cast)
  | delay
  | step_in(Place)
  | ready
  | trigger(Place)
  | move(Place, Direction)
  | remove(Place)
  | dismiss(Place)
  | adjust(Place, Adjustment)
  | break_concentration(Place)
  | mark(Place)
  | clear_marks
  | undo

pub type Entry = began(Text) | ended(Text)

pub data Seat {
  name: Text,
  initiative: Int,
  has_gone: Bool,
  is_delaying: Bool = false,
  has_readied: Bool = false,
}

pub data Spell {
  number: Int,  // This tells apart two that read the same.
  name: Text,
  caster: Text,
  target: Text,
  lasts: Lasts,
  concentrates: Bool,
  diary: List<Entry> = [],
}

pub data Model {
  seats: List<Seat> = [],
  spells: List<Spell> = [],
  spells_cast: Int = 0,
  round: Int = 0,
  acting: Text? = none,
  marks: List<Text> = [],
  // Each caster's latest casting with concentration on, leaving out any that joined another.
  last_concentrated: Map<Text, Spell> = Map(),
}

fn Spell.turns_of(self, role: effect.Role) -> Int {
  @diary.count(entry => entry == :began(@who(role)))
}

fn Spell.is_time_up(self) -> Bool {
  match @lasts {
    :until_start(role) => @turns_of(role) > 0
    :until_end(role) =>
      @diary.find(:began(@who(role))) is some(at) and @diary[at..].has(:ended(@who(role)))
    :rounds(rounds) => @turns_of(:caster) >= rounds
    :until_ended => false
  }
}

fn Spell.is_over(self) -> Bool { @is_time_up() and @turns_of(:caster) > 0 }

// The spell with a round more or fewer, or none if that's refused.
pub fn Spell.adjusted(self, adjustment: Adjustment) -> Spell? {
  :rounds(rounds) = @lasts else return none
  if adjustment is :lengthen {
    if rounds == 9223372036854775807 { return none }
    return Spell { ..self, lasts: :rounds(rounds + 1) }
  }

  if rounds - @turns_of(:caster) == 1 and @turns_of(:caster) == 0 { return none }
  Spell { ..self, lasts: :rounds(rounds - 1) }
}

// How the duration reads before any of it has passed.
pub fn Spell.duration(self) -> Text {
  match @lasts {
    :until_start(role) => "until the start of {@who(role)}'s next turn"
    :until_end(role) => "until the end of {@who(role)}'s next turn"
    :rounds(1) => "for 1 round"
    :rounds(rounds) => "for {rounds.with_commas()} rounds"
    :until_ended => "until it's ended by hand"
  }
}

pub fn Spell.time_left(self) -> Text {
  if @is_time_up() { return "held until {@caster}'s turn" }
  match @lasts {
    :until_end(role) if @turns_of(role) > 0 => "until the end of this turn{@hold(role)}"
    :until_start(role) | :until_end(role) => "{@duration()}{@hold(role)}"
    :rounds(rounds) => match rounds - @turns_of(:caster) {
      1 => "until the start of {@caster}'s next turn"
      left => "for {left} more rounds"
    }
    else => @duration()
  }
}

// Someone else's turn can't end a spell whose caster hasn't begun a turn since casting it.
fn Spell.hold(self, role: effect.Role) -> Text {
  if @who(role) == @caster or @turns_of(:caster) > 0 { return "" }
  ", but at least until {@caster}'s next turn"
}

fn Spell.who(self, role: effect.Role) -> Text {
  if role is :caster { @caster } else { @target }
}

pub fn Spell.title(self) -> Text { "{@caster}'s {@name} on {@target}" }

// The spells of one casting.
pub fn Model.casting(self, cast: Cast) -> List<Spell> {
  targets: List<Text> = if @marks.is_empty() { [@seats[cast.selected].name] } else { @marked() }
  List.filled_by(targets.size, at => Spell {
    number: @spells_cast + at,
    name: spell_names[cast.name],
    caster: @seats[cast.caster].name,
    target: targets[at],
    lasts: cast.lasts,
    concentrates: cast.concentrates,
  })
}

// The position of the spell that a step adjusts, which is one that was given a number of rounds.
pub fn Model.to_adjust(self, choice: Place) -> Int {
  counted = List.filled_by(@spells.size, at => at).filter(at => @spells[at].lasts is :rounds(_))
  counted[choice % counted.size]
}

fn Model.concentration(self, caster: Str) -> Text? {
  if not @spells.any(spell => spell.caster == caster and spell.concentrates) { return none }
  @last_concentrated.get(caster)?.name
}

fn Model.joins(self, spell: Spell) -> Bool {
  spell.concentrates
    and @concentration(spell.caster) is some(name)
    and name.lower_ascii() == spell.name.lower_ascii()
    and @last_concentrated.get(spell.caster)?.turns_of(:caster) == 0
}

// Each concentration that the casting would end, as its caster and its name.
pub fn Model.losses(self, casting: [Spell]) -> List<(Text, Text)> {
  spell = casting[0]
  var losses = List<(Text, Text)>()
  for seat in @seats {
    name = @concentration(seat.name) else continue
    if seat.name == spell.caster and @joins(spell) { continue }
    is_incapacitated =
      spell.name is "Stunned" | "Hypnotic Pattern" and casting.any(one => one.target == seat.name)
    if is_incapacitated or (seat.name == spell.caster and spell.concentrates) {
      losses.push((seat.name, name))
    }
  }

  losses
}

fn Model.lose_concentration(edit self, loser: Str) {
  @spells.retain(spell => not (spell.caster == loser and spell.concentrates))
}

pub fn shared_duration(casting: [Spell]) -> Text {
  (if casting is [only] { only } else { Spell { ..casting[0], target: "each target" } }).duration()
}

fn headline(casting: [Spell]) -> Text {
  var line = "{casting[0].caster} puts {casting[0].name} on {casting[0].target}"
  for at in 1..casting.size {
    line.add("{if at == casting.size - 1 { " and" } else { "," }} {casting[at].target}")
  }

  "{line}, {shared_duration(casting)}."
}

// The names of those who are marked, in initiative order.
fn Model.marked(self) -> List<Text> {
  @seats.map(seat => seat.name).filter(name => @marks.has(name))
}

fn Model.note(edit self, entry: Entry) {
  for edit spell in @spells { spell.diary.push(entry) }
  for _, edit spell in @last_concentrated { spell.diary.push(entry) }
  @spells.retain(spell => not spell.is_over())
}

// Returns the place of whoever is up, after starting a new round if one is due.
fn Model.call_next(edit self) -> Int {
  if @seats.find_where(seat => not seat.has_gone) is some(place) { return place }
  for edit seat in @seats { seat.has_gone = false }
  @round += 1
  0
}

fn Model.begin(edit self, place: Int) {
  @seats[place] = Seat { ..@seats[place], has_gone: true, is_delaying: false, has_readied: false }
  @acting = @seats[place].name
  @note(:began(@seats[place].name))
}

fn Model.swap(edit self, from: Int, to: Int) {
  @seats[from].initiative = @seats[to].initiative
  @seats.swap(from, to)
}

// Returns false if the step is refused. `name` is for a newcomer.
fn Model.take_step(edit self, step: Step, name: Str) -> Bool {
  match step {
    :add(initiative) => {
      place = @seats.count(seat => seat.initiative >= initiative)
      reached = @seats.find_where(seat => not seat.has_gone or @acting == seat.name)
      has_gone = @round == 0 or match reached {
        some(at) => place < at or (place == at and @seats[at].has_gone)
        none => place < @seats.size
      }

      @seats.insert(place, Seat { name, initiative, has_gone })
    }
    :advance(_) => if @acting.take() is some(actor) {
      @note(:ended(actor))
    } else {
      if @seats.is_empty() { return false }
      place = @call_next()
      @begin(place)
    }
    :apply(cast) => {
      casting = @casting(cast)
      losses = @losses(casting)
      if cast.concentrates and not @joins(casting[0]) {
        @last_concentrated[casting[0].caster] = casting[0]
      }

      for (loser, _) in losses { @lose_concentration(loser) }
      @spells.extend(casting)
      @spells_cast += casting.size
      @marks.clear()
    }
    :delay => {
      if @acting is not none or @seats.is_empty() { return false }
      place = @call_next()
      @seats[place] = Seat { ..@seats[place], has_gone: true, is_delaying: true }
    }
    :step_in(from) => {
      if @acting is not none or not @seats[from].is_delaying { return false }
      up = @seats.find_where(seat => not seat.has_gone) else @seats.size
      var place: Int = from
      while place < up - 1 {
        @swap(place, place + 1)
        place += 1
      }

      while place > up {
        @swap(place, place - 1)
        place -= 1
      }

      @begin(place)
    }
    :ready => {
      place = @seats.find_where(seat => @acting == seat.name) else return false
      if @seats[place].has_readied { return false }
      @seats[place].has_readied = true
    }
    :trigger(place) => {
      if not @seats[place].has_readied { return false }
      @seats[place].has_readied = false
    }
    :move(place, direction) => {
      to = if direction is :up { place - 1 } else { place + 1 }
      if not 0 <= to < @seats.size { return false }
      @swap(place, to)
    }
    :remove(place) => {
      leaver = @seats.remove(place).name
      @spells.retain(spell => spell.caster != leaver and spell.target != leaver)
      @marks.retain(marked => marked != leaver)
      if @acting == leaver { @acting = none }
    }
    :dismiss(at) => _ = @spells.remove(at)
    :adjust(choice, adjustment) => {
      at = @to_adjust(choice)
      @spells[at] = @spells[at].adjusted(adjustment) else return false
      if @spells[at].is_time_up() { _ = @spells.remove(at) }
    }
    :break_concentration(place) => {
      if @concentration(@seats[place].name) is none { return false }
      @lose_concentration(@seats[place].name)
    }
    :mark(place) => match @marks.find(@seats[place].name) {
      some(at) => _ = @marks.remove(at)
      none => @marks.push(@seats[place].name)
    }
    :clear_marks => @marks.clear()
    :undo => panic("the test keeps the earlier models")
  }

  true
}

// The screen can only select what's there.
pub fn Model.can_select(self, step: Step) -> Bool {
  match step {
    :apply(cast) => max(cast.caster, cast.selected) < @seats.size
    :step_in(place) | :trigger(place) | :move(place, _) | :remove(place) | :mark(place) =>
      place < @seats.size
    :break_concentration(place) => place < @seats.size
    :dismiss(at) => at < @spells.size
    :adjust(_, _) => @spells.any(spell => spell.lasts is :rounds(_))
    else => true
  }
}

// This is 0 for any other kind of duration.
fn rounds_given(lasts: Lasts) -> Int {
  if lasts is :rounds(rounds) { rounds } else { 0 }
}

// Two effects that have the same description can stand in for each other.
pub fn description(fight: Encounter, effect: Effect) -> (Text, Text, Bool, Int) {
  concentrates = effect.concentration is not none
  (
    news.title(fight, effect),
    news.time_left(fight, effect),
    concentrates,
    rounds_given(effect.lasts),
  )
}

pub fn Spell.description(self) -> (Text, Text, Bool, Int) {
  (@title(), @time_left(), @concentrates, rounds_given(@lasts))
}

fn expect_same(fight: Encounter, model: Model) {
  seats = fight.order.map(id => {
    combatant = fight.combatants.at(id)
    Seat {
      name: combatant.name,
      initiative: combatant.initiative,
      has_gone: fight.has_gone(id),
      is_delaying: combatant.is_delaying,
      has_readied: combatant.has_readied,
    }
  })

  expect seats == model.seats and fight.round == model.round
  expect fight.acting.map(id => "{fight.name_of(id)}") == model.acting
  expect fight.order.map(id => fight.concentration_of(id))
    == model.seats.map(seat => model.concentration(seat.name))
  effects = fight.effects.values.map(effect => description(fight, effect))
  expect effects.sorted() == model.spells.map(spell => spell.description()).sorted()
}

// What a step has to announce besides itself and a new round.
fn consequences(before: Model, after: Model) -> List<Text> {
  var lines = List<Text>()
  for was in before.spells {
    if after.spells.first_where(spell => spell.number == was.number) is some(now) {
      if now.is_time_up() and not was.is_time_up() {
        lines.push("Time is up for {now.title()}, but it's held until {now.caster}'s turn.")
      }
    } else {
      lines.push("{was.title()} ends.")
    }
  }

  for seat in before.seats {
    if seat.has_readied and before.acting != seat.name and after.acting == seat.name {
      lines.push("{seat.name}'s readied action is lost.")
    }
  }

  lines
}

// The lines that have to come first, if the step is one whose wording the model knows.
fn opening_lines(before: Model, step: Step) -> List<Text> {
  if step is :break_concentration(place) {
    loser = before.seats[place].name
    return ["{loser} loses concentration on {before.concentration(loser) else return []}."]
  }

  if step is :adjust(choice, adjustment) {
    spell = before.spells[before.to_adjust(choice)].adjusted(adjustment) else return []
    change = if adjustment is :lengthen { "lengthened" } else { "shortened" }
    return ["{spell.title()} is {change} by a round."]
  }

  :apply(cast) = step else return []
  casting = before.casting(cast)
  losses = before.losses(casting).map(((loser, name)) => "{loser} loses concentration on {name}.")
  [headline(casting)] + losses
}

fn expect_news(lines: [Announcement], step: Step, before: Model, after: Model) {
  opening = opening_lines(before, step)
  expect lines.first_items(opening.size).map(line => line.text) == opening
  announced =
    lines[opening.size..].filter(line => line.kind is not :round | :action).map(line => line.text)
  expect announced.sorted() == consequences(before, after).sorted()
  rounds = lines.filter(line => line.kind is :round).map(line => line.text)
  expect rounds == if after.round > before.round { ["Round {after.round}"] } else { [] }
}

// The chosen steps, with an advance for each press, in a fight that starts with four combatants.
pub fn whole_fight(chosen: [Step]) -> List<Step> {
  var steps: List<Step> = [:add(2), :add(1), :add(1), :add(0)]
  for step in chosen {
    steps.grow_by(if step is :advance(presses) { presses } else { 1 }, step)
  }

  // Two quiet rounds at the end let the effects that are left run out.
  steps.grow_by(16, :advance(1))
  steps
}

// Generated lists are short, so this draws fights that last for many rounds. Most steps are turns
// and spells, so that effects overlap and live to run out.
pub fn drawn_steps(seed: u64, count: Size) -> List<Step> {
  var rng = random.new(seed), steps = List<Step>(), caster: Place = 0, name: SpellName = 0
  for _ in 0..count {
    place = Place(rng.below(5))
    role = if rng.below(2) == 0 { effect.Role.caster } else { :target }
    durations: List<Lasts> = [:until_start(role), :until_end(role), :rounds(1 + rng.below(3))]
    lasts = durations.get(rng.below(7) / 2) else :until_ended

    // Casters often repeat themselves, so that some castings join others.
    if rng.below(3) == 0 { caster = Place(rng.below(4)) }
    if rng.below(4) == 0 { name = SpellName(rng.below(spell_names.size)) }
    cast = Cast { name, caster, selected: place, lasts, concentrates: rng.below(2) == 0 }
    steps.push(match rng.below(34) {
      0..=5 => :advance(1 + rng.below(3))
      6..=10 => :apply(cast)
      11 | 12 => :delay
      13..=15 => :step_in(place)
      16 => :ready
      17 => :trigger(place)
      18 | 19 => :move(place, if rng.below(2) == 0 { :up } else { :down })
      20 => :add(rng.below(3))
      21 => :remove(place)
      22 => :dismiss(place)
      23..=26 => :mark(place)
      27 => :clear_marks
      28 => :break_concentration(if rng.below(2) == 0 { caster } else { place })
      29..=32 => :adjust(place, if rng.below(3) == 0 { :lengthen } else { :shorten })
      else => :undo
    })
  }

  steps
}

// Follows a tracker with the model.
pub data Referee { model: Model = Model {}, earlier: List<Model> = [], logged: Size = 0 }

// Takes the step that `app` has just taken, and expects the same outcome.
pub fn Referee.follow(edit self, step: Step, name: Str, app: App) {
  before = @model
  if step is :undo {
    if @earlier.pop() is some(previous) { @model = Model { ..previous, marks: before.marks } }
    @model.marks = @model.marked()
  } else if step is :mark(_) | :clear_marks {
    expect @model.take_step(step, name) and app.log.size == @logged
  } else {
    is_accepted = @model.take_step(step, name)
    expect app.warning.is_empty() == is_accepted
    if is_accepted { @earlier.push(before) }
    expect_news(app.log.value[@logged..], step, before, @model)
  }

  @logged = app.log.size
  expect_same(app.fight, @model)
  expect app.marked.map(id => "{app.fight.name_of(id)}").sorted() == @model.marks.sorted()
}
