// A plain model of the tracker, which was written from SPEC.md and NOTES.md. The model counts no
// turns. It keeps a diary of them, and reads it to see whether an effect is over.
import ./app { App }
import ./effect { Lasts }
import ./encounter { Direction, Encounter }
import ./news { Announcement }

pub type Place = Int where 0 <= it < 5
pub type Initiative = Int where 0 <= it < 3
pub type Presses = Int where 1 <= it <= 5

pub type Step =
  | add(Initiative)
  | advance(Presses)
  | apply(caster: Place, target: Place, lasts: Lasts)
  | delay
  | step_in(Place)
  | ready
  | trigger(Place)
  | move(Place, Direction)
  | remove(Place)
  | dismiss(Place)
  | undo

pub type Entry = began(Text) | ended(Text)

pub data Seat {
  name: Text,
  initiative: Int,
  has_gone: Bool,
  is_delaying: Bool = false,
  has_readied: Bool = false,
}

pub data Spell { name: Text, caster: Text, target: Text, lasts: Lasts, diary: List<Entry> = [] }

pub data Model {
  seats: List<Seat> = [],
  spells: List<Spell> = [],
  round: Int = 0,
  acting: Text? = none,
}

fn Spell.is_over(self) -> Bool {
  caster_turns = @diary.count(entry => entry == :began(@caster))
  if caster_turns == 0 { return false }
  match @lasts {
    :until_start(role) => @diary.has(:began(@who(role)))
    :until_end(role) =>
      @diary.find(:began(@who(role))) is some(at) and @diary[at..].has(:ended(@who(role)))
    :rounds(rounds) => caster_turns >= rounds
    :until_ended => false
  }
}

fn Spell.who(self, role: effect.Role) -> Text {
  if role is :caster { @caster } else { @target }
}

fn Spell.title(self) -> Text { "{@caster}'s {@name} on {@target}" }

fn Model.note(edit self, entry: Entry) {
  for edit spell in @spells { spell.diary.push(entry) }
  @spells.retain(spell => not spell.is_over())
}

// Returns the place of whoever is up, after starting a new round if one is due.
fn Model.call_next(edit self) -> Int {
  if @seats.find_where(seat => not seat.has_gone) is some(place) { return place }
  for edit seat in @seats { seat.has_gone = false }
  @round += 1
  0
}

fn Model.begin(edit self, place: Int) {
  @seats[place] = Seat { ..@seats[place], has_gone: true, is_delaying: false, has_readied: false }
  @acting = @seats[place].name
  @note(:began(@seats[place].name))
}

fn Model.swap(edit self, from: Int, to: Int) {
  @seats[from].initiative = @seats[to].initiative
  @seats.swap(from, to)
}

// Returns false if the step is refused. `name` is for whatever the step creates.
fn Model.take_step(edit self, step: Step, name: Str) -> Bool {
  match step {
    :add(initiative) => {
      place = @seats.count(seat => seat.initiative >= initiative)
      has_gone = @round == 0 or (place < @seats.size and @seats[place].has_gone)
      @seats.insert(place, Seat { name, initiative, has_gone })
    }
    :advance(_) => if @acting.take() is some(actor) {
      @note(:ended(actor))
    } else {
      if @seats.is_empty() { return false }
      place = @call_next()
      @begin(place)
    }
    :apply(caster, target, lasts) =>
      @spells.push(Spell { name, caster: @seats[caster].name, target: @seats[target].name, lasts })
    :delay => {
      if @acting is not none or @seats.is_empty() { return false }
      place = @call_next()
      @seats[place] = Seat { ..@seats[place], has_gone: true, is_delaying: true }
    }
    :step_in(from) => {
      if @acting is not none or not @seats[from].is_delaying { return false }
      up = @seats.find_where(seat => not seat.has_gone) else @seats.size
      var place: Int = from
      while place < up - 1 {
        @swap(place, place + 1)
        place += 1
      }

      while place > up {
        @swap(place, place - 1)
        place -= 1
      }

      @begin(place)
    }
    :ready => {
      place = @seats.find_where(seat => @acting == seat.name) else return false
      if @seats[place].has_readied { return false }
      @seats[place].has_readied = true
    }
    :trigger(place) => {
      if not @seats[place].has_readied { return false }
      @seats[place].has_readied = false
    }
    :move(place, direction) => {
      to = if direction is :up { place - 1 } else { place + 1 }
      if not 0 <= to < @seats.size { return false }
      @swap(place, to)
    }
    :remove(place) => {
      leaver = @seats.remove(place).name
      @spells.retain(spell => spell.caster != leaver and spell.target != leaver)
      if @acting == leaver { @acting = none }
    }
    :dismiss(at) => _ = @spells.remove(at)
    :undo => panic("the test keeps the earlier models")
  }

  true
}

// The screen can only select what's there.
pub fn Model.can_select(self, step: Step) -> Bool {
  match step {
    :apply(caster, target, _) => max(caster, target) < @seats.size
    :step_in(place) | :trigger(place) | :move(place, _) | :remove(place) => place < @seats.size
    :dismiss(at) => at < @spells.size
    else => true
  }
}

fn expect_same(fight: Encounter, model: Model) {
  seats = fight.order.map(id => {
    combatant = fight.combatants.at(id)
    Seat {
      name: combatant.name,
      initiative: combatant.initiative,
      has_gone: fight.has_gone(id),
      is_delaying: combatant.is_delaying,
      has_readied: combatant.has_readied,
    }
  })

  expect seats == model.seats and fight.round == model.round
  expect fight.acting.map(id => "{fight.name_of(id)}") == model.acting
  titles = fight.effects.values.map(effect => news.title(fight, effect))
  expect titles.sorted() == model.spells.map(spell => spell.title()).sorted()
}

fn expect_endings(lines: [Announcement], before: Model, after: Model) {
  announced = lines.filter(line => line.kind is :ending(_))
  gone = before.spells.filter(spell => not after.spells.any(kept => kept.name == spell.name))
  expect announced.map(line => line.text).sorted()
    == gone.map(spell => "{spell.title()} ends.").sorted()
}

// The chosen steps, with an advance for each press, in a fight that starts with four combatants.
pub fn whole_fight(chosen: [Step]) -> List<Step> {
  var steps: List<Step> = [:add(2), :add(1), :add(1), :add(0)]
  for step in chosen {
    steps.grow_by(if step is :advance(presses) { presses } else { 1 }, step)
  }

  // Two quiet rounds at the end let the effects that are left run out.
  steps.grow_by(16, :advance(1))
  steps
}

// Follows a tracker with the model.
pub data Referee { model: Model = Model {}, earlier: List<Model> = [], logged: Size = 0 }

// Takes the step that `app` has just taken, and expects the same outcome.
pub fn Referee.follow(edit self, step: Step, name: Str, app: App) {
  before = @model
  if step is :undo {
    if @earlier.pop() is some(previous) { @model = copy previous }
  } else {
    is_accepted = @model.take_step(step, name)
    expect app.warning.is_empty() == is_accepted
    if is_accepted { @earlier.push(before) }
    expect_endings(app.log.value[@logged..], before, @model)
  }

  @logged = app.log.size
  expect_same(app.fight, @model)
}
