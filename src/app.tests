// Compares the tracker with a plain model, which was written from SPEC.md and NOTES.md. The model
// counts no turns. It keeps a diary of them, and reads it to see whether an effect is over.

type Place = Int where 0 <= it < 5
type Initiative = Int where 0 <= it < 3
type Presses = Int where 1 <= it <= 5

type Step =
  | add(Initiative)
  | advance(Presses)
  | apply(caster: Place, target: Place, lasts: Lasts)
  | delay
  | step_in(Place)
  | ready
  | trigger(Place)
  | move(Place, Direction)
  | remove(Place)
  | dismiss(Place)
  | undo

type Entry = began(Text) | ended(Text)

data Seat {
  name: Text,
  initiative: Int,
  has_gone: Bool,
  is_delaying: Bool = false,
  has_readied: Bool = false,
}

data Spell { name: Text, caster: Text, target: Text, lasts: Lasts, diary: List<Entry> = [] }

data Model {
  seats: List<Seat> = [],
  spells: List<Spell> = [],
  round: Int = 0,
  acting: Text? = none,
}

fn Spell.is_over(self) -> Bool {
  caster_turns = @diary.count(entry => entry == :began(@caster))
  if caster_turns == 0 { return false }
  match @lasts {
    :until_start(role) => @diary.has(:began(@who(role)))
    :until_end(role) =>
      @diary.find(:began(@who(role))) is some(at) and @diary[at..].has(:ended(@who(role)))
    :rounds(rounds) => caster_turns >= rounds
    :until_ended => false
  }
}

fn Spell.who(self, role: effect.Role) -> Text {
  if role is :caster { @caster } else { @target }
}

fn Spell.title(self) -> Text { "{@caster}'s {@name} on {@target}" }

fn Model.note(edit self, entry: Entry) {
  for edit spell in @spells { spell.diary.push(entry) }
  @spells.retain(spell => not spell.is_over())
}

// Returns the place of whoever is up, after starting a new round if one is due.
fn Model.call_next(edit self) -> Int {
  if @seats.find_where(seat => not seat.has_gone) is some(place) { return place }
  for edit seat in @seats { seat.has_gone = false }
  @round += 1
  0
}

fn Model.begin(edit self, place: Int) {
  @seats[place] = Seat { ..@seats[place], has_gone: true, is_delaying: false, has_readied: false }
  @acting = @seats[place].name
  @note(:began(@seats[place].name))
}

fn Model.swap(edit self, from: Int, to: Int) {
  @seats[from].initiative = @seats[to].initiative
  @seats.swap(from, to)
}

// Returns false if the step is refused. `name` is for whatever the step creates.
fn Model.take_step(edit self, step: Step, name: Str) -> Bool {
  match step {
    :add(initiative) => {
      place = @seats.count(seat => seat.initiative >= initiative)
      has_gone = @round == 0 or (place < @seats.size and @seats[place].has_gone)
      @seats.insert(place, Seat { name, initiative, has_gone })
    }
    :advance(_) => if @acting.take() is some(actor) {
      @note(:ended(actor))
    } else {
      if @seats.is_empty() { return false }
      place = @call_next()
      @begin(place)
    }
    :apply(caster, target, lasts) =>
      @spells.push(Spell { name, caster: @seats[caster].name, target: @seats[target].name, lasts })
    :delay => {
      if @acting is not none or @seats.is_empty() { return false }
      place = @call_next()
      @seats[place] = Seat { ..@seats[place], has_gone: true, is_delaying: true }
    }
    :step_in(from) => {
      if @acting is not none or not @seats[from].is_delaying { return false }
      up = @seats.find_where(seat => not seat.has_gone) else @seats.size
      var place: Int = from
      while place < up - 1 {
        @swap(place, place + 1)
        place += 1
      }

      while place > up {
        @swap(place, place - 1)
        place -= 1
      }

      @begin(place)
    }
    :ready => {
      place = @seats.find_where(seat => @acting == seat.name) else return false
      if @seats[place].has_readied { return false }
      @seats[place].has_readied = true
    }
    :trigger(place) => {
      if not @seats[place].has_readied { return false }
      @seats[place].has_readied = false
    }
    :move(place, direction) => {
      to = if direction is :up { place - 1 } else { place + 1 }
      if not 0 <= to < @seats.size { return false }
      @swap(place, to)
    }
    :remove(place) => {
      leaver = @seats.remove(place).name
      @spells.retain(spell => spell.caster != leaver and spell.target != leaver)
      if @acting == leaver { @acting = none }
    }
    :dismiss(at) => _ = @spells.remove(at)
    :undo => panic("the test keeps the earlier models")
  }

  true
}

// The screen can only select what's there.
fn Model.can_select(self, step: Step) -> Bool {
  match step {
    :apply(caster, target, _) => max(caster, target) < @seats.size
    :step_in(place) | :trigger(place) | :move(place, _) | :remove(place) => place < @seats.size
    :dismiss(at) => at < @spells.size
    else => true
  }
}

fn App.take_step(edit self, step: Step, name: Str, model: Model) {
  order = @fight.order
  match step {
    :add(initiative) => {
      @typed = "{name} {initiative}"
      @add_typed()
    }
    :advance(_) => @advance()
    :apply(caster, target, lasts) =>
      @apply(Draft { name, caster: order[caster], target: order[target], lasts })
    :delay => @delay()
    :step_in(place) => @step_in(order[place])
    :ready => @ready()
    :trigger(place) => @trigger(order[place])
    :move(place, direction) => @move(order[place], direction)
    :remove(place) => @remove(order[place])
    :dismiss(at) => {
      found = @fight.effects.values.find_where(effect => effect.name == model.spells[at].name)
      @dismiss(@fight.effects.id_at(found else panic("the tracker has the model's effects")))
    }
    :undo => @undo()
  }
}

fn expect_same(fight: Encounter, model: Model) {
  seats = fight.order.map(id => {
    combatant = fight.combatants.at(id)
    Seat {
      name: combatant.name,
      initiative: combatant.initiative,
      has_gone: fight.has_gone(id),
      is_delaying: combatant.is_delaying,
      has_readied: combatant.has_readied,
    }
  })

  expect seats == model.seats and fight.round == model.round
  expect fight.acting.map(id => "{fight.name_of(id)}") == model.acting
  titles = fight.effects.values.map(effect => news.title(fight, effect))
  expect titles.sorted() == model.spells.map(spell => spell.title()).sorted()
}

fn expect_endings(lines: [Announcement], before: Model, after: Model) {
  announced = lines.filter(line => line.kind is :ending(_))
  gone = before.spells.filter(spell => not after.spells.any(kept => kept.name == spell.name))
  expect announced.map(line => line.text).sorted()
    == gone.map(spell => "{spell.title()} ends.").sorted()
}

test "the tracker agrees with the model, and announces each ending once" (chosen: List<Step>) {
  var steps: List<Step> = [:add(2), :add(1), :add(1), :add(0)]
  for step in chosen {
    steps.grow_by(if step is :advance(presses) { presses } else { 1 }, step)
  }

  // Two quiet rounds at the end let the effects that are left run out.
  steps.grow_by(16, :advance(1))

  var app = App {}, model = Model {}, earlier = List<Model>()
  for number, step in steps {
    if not model.can_select(step) { continue }
    before = model
    logged = app.log.size
    app.warning.clear()
    app.take_step(step, "N{number}", model)
    if step is :undo {
      if earlier.pop() is some(previous) { model = copy previous }
    } else {
      is_accepted = model.take_step(step, "N{number}")
      expect app.warning.is_empty() == is_accepted
      if is_accepted { earlier.push(before) }
      expect_endings(app.log.value[logged..], before, model)
    }

    expect_same(app.fight, model)
  }
}
