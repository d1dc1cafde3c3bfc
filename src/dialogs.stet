// The questions that open over the main screen.
import idmap { Id }
import extra/term_ui as ui
import ./app { App }
import ./catalog
import ./duration
import ./effect { Adjustment, Casting, Effect }
import ./encounter { Combatant, Encounter }
import ./news
import ./picker { Choice, Stakes, pick }
import ./roster
import ./search
import ./widgets { hints, warning }

pub fn show(edit app: App) {
  dialog = app.dialog else return
  match dialog {
    :adding => add_combatants(edit app)
    :choosing_effect(selected) => choose_effect(edit app, selected)
    :choosing_caster(draft) => choose_caster(edit app, draft)
    :choosing_duration(draft) => choose_duration(edit app, draft)
    :dismissing(combatant) => choose_dismissal(edit app, combatant)
    :adjusting(combatant, adjustment) => choose_to_adjust(edit app, combatant, adjustment)
    :quitting => confirm_quit(edit app)
  }
}

fn add_combatants(edit app: App) {
  // The input would join a paste's lines into one, so it only gets those that have a single line.
  ui.intercept_keys(event => {
    :paste(text) = event else return false
    lines = roster.lines_of(text) else return false
    add_roster(edit app, lines)
    true
  })

  ui.dialog("add", "New combatant", () => {
    if ui.text_input("line", edit app.typed, placeholder: "name and initiative, as in Goblin 12") {
      app.add_typed()
    }

    if ui.is_pressed(:escape) { app.close_dialog() }
    if not app.warning.is_empty() { warning(app) }
    ui.styled_text(hints([("Enter", "add"), ("Esc", "done")]))
  })
}

fn add_roster(edit app: App, lines: [Str]) {
  // It adds a combatant for each line, each as a change of its own, or else it changes nothing.
  claim if lines.all(
    line => roster.parse_line(line) is not none and not roster.has_early_number(line)
  ) {
    app.fight.order.size == old app.fight.order.size + lines.size
      and app.history.size == old app.history.size + lines.size
  } else {
    identical(app.fight, old app.fight) and identical(app.log, old app.log)
  }

  claim app.typed == old app.typed and app.dialog == old app.dialog

  newcomers = roster.parse(lines) catch bad_line { return app.warning.add(bad_line.warning()) }
  for (name, initiative) in newcomers { app.add(name, initiative) }
}

fn confirm_quit(edit app: App) {
  ui.dialog("quit", "Quit?", () => {
    ui.text("The encounter isn't saved.")
    if ui.is_pressed(:char('y')) { ui.quit() }
    if ui.is_pressed(:char('n')) or ui.is_pressed(:escape) { app.close_dialog() }
    ui.styled_text(hints([("y", "quit"), ("Esc", "stay")]))
  })
}

fn targets_in_title(app: App, targets: [Id<Combatant>]) -> Text {
  if targets is [only] { "{app.fight.name_of(only)}" } else { "{targets.size} targets" }
}

// This picker and the four below each claim to act on what the chosen row says, and to act just if
// a row was chosen.
fn choose_effect(edit app: App, selected: Id<Combatant>) {
  claim App.open.calls.size == Int(pick returned some(_))
  claim before App.open(_, next) {
    last pick(_, _, _, rows) returned some(row)
      and next is :choosing_caster(chosen)
      and chosen.name == rows[row].name
      and news.suggested_duration(chosen.lasts, chosen.targets.size) == rows[row].detail
      and chosen.targets == (old app).targets(selected)
      and chosen.caster == ((old app.fight).acting else selected)
      and chosen.concentrates == catalog.suggests_concentration(chosen.name)
  }

  targets = app.targets(selected)
  entries = catalog.entries_matching(app.typed)
  choices = entries.map(entry => Choice {
    name: entry.name,
    detail: news.suggested_duration(entry.lasts, targets.size),
  })

  title = "Apply to {targets_in_title(app, targets)}"
  at = pick(edit app, title, "a few letters of a condition or a spell", choices) else return
  caster = app.fight.acting else selected
  app.open(:choosing_caster(Casting {
    name: entries[at].name,
    caster,
    targets,
    lasts: entries[at].lasts,
    concentrates: catalog.suggests_concentration(entries[at].name),
  }))
}

fn choose_caster(edit app: App, draft: Casting) {
  claim App.open.calls.size == Int(pick returned some(_))
  claim before App.open(_, next) {
    last pick(_, _, _, rows) returned some(row)
      and next is :choosing_duration(chosen)
      and (old app.fight).name_of(chosen.caster) == rows[row].name
      and chosen == Casting { ..draft, caster: chosen.caster }
  }

  // A combatant whose whole name was typed is offered first.
  claim before pick(_, _, _, rows) {
    every id in (old app.fight).order {
      if search.is_same_name((old app.fight).name_of(id), old app.typed) {
        rows.first() is some(row) and search.is_same_name(row.name, old app.typed)
      }
    }
  }

  var casters = app.fight.order.filter(id => id != draft.caster)
  casters.insert(0, draft.caster)
  names = casters.map(id => "{app.fight.name_of(id)}")
  found = search.matches(app.typed, names)
  choices = found.map(at => Choice { name: names[at] })
  title = "Who casts {draft.name} on {targets_in_title(app, draft.targets)}?"
  at = pick(edit app, title, "a few letters of a name", choices) else return
  app.open(:choosing_duration(Casting { ..draft, caster: casters[found[at]] }))
}

// Each claim here is a rule that users rely on, and none is there just to help a proof.
fn choose_duration(edit app: App, draft: Casting) {
  claim App.apply.calls.size == Int(pick returned some(_))
  claim before App.apply(_, chosen) {
    last pick(_, _, _, rows) returned some(row)
      and duration.wording(old app.fight, draft, chosen.lasts) == rows[row].name
      and chosen == Casting { ..draft, lasts: chosen.lasts }
  }

  // The question gave this casting's concentration, and named what it ends.
  claim before App.apply(applied_to, chosen) {
    last pick(_, _, _, _, _, shown) returned some(_)
      and shown is some(stakes)
      and stakes.concentrates == chosen.concentrates
      and stakes.losses == news.forecast(applied_to.fight, chosen)
  }

  // Once a digit is typed, no number of rounds is applied but the one that was typed.
  claim before App.apply(_, chosen) { duration.has_no_other_rounds(old app.typed, chosen.lasts) }

  // A duration that begins with a number lasts exactly that many rounds, or isn't applied.
  claim before App.apply(_, chosen) {
    if duration.read(old app.typed) is :count(_) | :other_number {
      chosen.lasts is :rounds(rounds) and duration.has_only_number((old app.typed).bytes, rounds)
    }
  }

  // A duration that's searched for is applied only if each typed word begins one of its words.
  claim before App.apply(_, chosen) {
    if duration.read(old app.typed) is not :count(_) {
      duration.begins_words(old app.typed, duration.wording(old app.fight, draft, chosen.lasts))
    }
  }

  // This leaves what was typed and the highlight as they are.
  ui.intercept_keys(event => {
    if event is not :key(:tab, :plain) { return false }
    app.dialog = :choosing_duration(Casting { ..draft, concentrates: not draft.concentrates })
    true
  })

  durations = duration.offers(app.typed, app.fight, draft)
  choices = durations.map(lasts => Choice { name: duration.wording(app.fight, draft, lasts) })
  title = "How long does {draft.name} last?"
  stakes = Stakes { concentrates: draft.concentrates, losses: news.forecast(app.fight, draft) }
  placeholder = "a few letters, or a number of rounds"
  at = pick(edit app, title, placeholder, choices, duration.hint, stakes) else return
  app.apply(Casting { ..draft, lasts: durations[at] })
}

fn choose_dismissal(edit app: App, combatant: Id<Combatant>) {
  claim App.dismiss.calls.size == Int(pick returned some(_))
  claim before App.dismiss(_, id) {
    last pick(_, _, _, rows) returned some(row)
      and (old app.fight).effects.get(id) is some(effect)
      and (effect.caster == combatant or effect.target == combatant)
      and news.title(old app.fight, effect) == rows[row].name
      and effect_detail(old app.fight, effect) == rows[row].detail
  }

  title = "End an effect on or from {app.fight.name_of(combatant)}"
  id = pick_active_effect(edit app, title, app.fight.effects_on_or_from(combatant)) else return
  app.dismiss(id)
}

fn choose_to_adjust(edit app: App, combatant: Id<Combatant>, adjustment: Adjustment) {
  claim App.adjust.calls.size == Int(pick returned some(_))
  claim before App.adjust(_, id, chosen) {
    last pick(_, _, _, rows) returned some(row)
      and (old app.fight).effects.get(id) is some(effect)
      and (effect.caster == combatant or effect.target == combatant)
      and effect.lasts is :rounds(_)
      and news.title(old app.fight, effect) == rows[row].name
      and effect_detail(old app.fight, effect) == rows[row].detail
      and chosen == adjustment
  }

  title = "{adjustment.verb} an effect on or from {app.fight.name_of(combatant)}"
  id = pick_active_effect(edit app, title, app.fight.adjustable_effects(combatant)) else return
  app.adjust(id, adjustment)
}

// Lists these effects, each with its time left. Returns the highlighted one at Enter.
fn pick_active_effect(edit app: App, title: Str, ids: [Id<Effect>]) -> Id<Effect>? {
  // A whole name puts a row with that name first, unless a row was itself typed in full.
  claim before pick(_, _, _, rows) {
    if ids.any(id => has_name(old app.fight, id, old app.typed)) {
      rows.first() is some(row)
        and (search.is_same_name(row.name, old app.typed) or any id in ids {
          has_name(old app.fight, id, old app.typed)
            and row.name == news.title(old app.fight, (old app.fight).effects.at(id))
        })
    }
  }

  titles = ids.map(id => news.title(app.fight, app.fight.effects.at(id)))
  names = List.filled_by(ids.size, at => whole_names(app.fight, ids[at], titles[at]))
  found = search.matches(app.typed, titles, names)
  choices = found.map(at => Choice {
    name: titles[at],
    detail: effect_detail(app.fight, app.fight.effects.at(ids[at])),
  })

  at = try pick(edit app, title, "a few letters of an effect", choices)
  ids[found[at]]
}

// What can be typed in full to put an effect's row ahead. Its title is here too, since several rows
// can have the same one.
fn whole_names(fight: Encounter, id: Id<Effect>, title: Str) -> List<Str> {
  effect = fight.effects.at(id)
  [title, effect.name, fight.name_of(effect.caster), fight.name_of(effect.target)]
}

fn effect_detail(fight: Encounter, effect: Effect) -> Text {
  left = news.time_left(fight, effect)
  if effect.concentration is none { left } else { "{left} (concentration)" }
}

// Whether this is the whole name of the effect, of its caster or of its target.
spec fn has_name(fight: Encounter, id: Id<Effect>, name: Str) -> Bool {
  fight.effects.get(id) is some(effect)
    and (search.is_same_name(effect.name, name)
      or fight.combatants.get(effect.caster) is some(caster)
        and search.is_same_name(caster.name, name)
      or fight.combatants.get(effect.target) is some(target)
        and search.is_same_name(target.name, name))
}
