// Compares the tracker with the plain model, on random fights.
import ./model { Model, Referee, Spell, Step, description, drawn_steps, spell_names, whole_fight }

fn App.effect_like(self, spell: Spell) -> Id<Effect> {
  found =
    @fight.effects.values.find_where(effect => description(@fight, effect) == spell.description())
  @fight.effects.id_at(found else panic("the tracker has the model's effects"))
}

fn App.take_step(edit self, step: Step, name: Str, model: Model) {
  order = @fight.order
  match step {
    :add(initiative) => {
      @typed = "{name} {initiative}"
      @add_typed()
    }
    :advance(_) => @advance()
    :apply(cast) => @apply(Casting {
      name: spell_names[cast.name],
      caster: order[cast.caster],
      targets: @targets(order[cast.selected]),
      lasts: cast.lasts,
      concentrates: cast.concentrates,
    })
    :delay => @delay()
    :step_in(place) => @step_in(order[place])
    :ready => @ready()
    :trigger(place) => @trigger(order[place])
    :move(place, direction) => @move(order[place], direction)
    :remove(place) => @remove(order[place])
    :dismiss(at) => @dismiss(@effect_like(model.spells[at]))
    :adjust(choice, adjustment) =>
      @adjust(@effect_like(model.spells[model.to_adjust(choice)]), adjustment)
    :break_concentration(place) => @break_concentration(order[place])
    :mark(place) => @toggle_mark(order[place])
    :clear_marks => @clear_marks()
    :undo => @undo()
  }
}

// What an effect is said to have left tells when it will end. So if it's the same for two of a
// caster's effects, it stays the same until they run out together. Losing concentration isn't
// running out.
fn expect_alike_to_stay_alike(
  before: Encounter,
  after: Encounter,
  ends_concentration: Bool = false,
) {
  var fates = Map<(Id<Combatant>, Text), Text?>()
  for id in before.effects.ids() {
    effect = before.effects.at(id)
    if ends_concentration and effect.concentration is not none and not after.effects.has(id) {
      continue
    }

    fate = after.effects.get(id).map(kept => news.time_left(after, kept))
    expect fates.get_or_insert((effect.caster, news.time_left(before, effect)), fate) == fate
  }
}

fn play(chosen: [Step]) {
  var app = App.new(), referee = Referee {}
  for number, step in whole_fight(chosen) {
    if not referee.model.can_select(step) { continue }
    app.warning.clear()
    before = app.fight
    app.take_step(step, "N{number}", referee.model)
    referee.follow(step, "N{number}", app)
    if step is not :remove(_) | :dismiss(_) | :adjust(_, _) | :undo {
      expect_alike_to_stay_alike(
        before,
        app.fight,
        ends_concentration: step is :apply(_) | :break_concentration(_),
      )
    }
  }
}

test "the tracker agrees with the model, and announces each ending once" (chosen: List<Step>) {
  play(chosen)
}

test "the tracker agrees with the model through a long fight" (seed: u64) {
  play(drawn_steps(seed, 150))
}
