// The questions that open over the main screen.
import idmap { Id }
import unicode
import extra/term_ui as ui
import ./app { App }
import ./catalog
import ./effect { Adjustment, Casting, Effect, Lasts, Rounds }
import ./encounter { Combatant, Encounter }
import ./news
import ./picker { Choice, Stakes, pick }
import ./roster
import ./search
import ./widgets { hints, warning }

const count_hint = "Type a number of rounds, as in 2 or 2 rounds."

const common_durations: List<Lasts> = [
  :until_start(:caster),
  :until_end(:caster),
  :until_start(:target),
  :until_end(:target),
  :rounds(10),
  :until_ended,
]

pub fn show(edit app: App) {
  dialog = app.dialog else return
  match dialog {
    :adding => add_combatants(edit app)
    :choosing_effect(selected) => choose_effect(edit app, selected)
    :choosing_caster(draft) => choose_caster(edit app, draft)
    :choosing_duration(draft) => choose_duration(edit app, draft)
    :dismissing(combatant) => choose_dismissal(edit app, combatant)
    :adjusting(combatant, adjustment) => choose_to_adjust(edit app, combatant, adjustment)
    :quitting => confirm_quit(edit app)
  }
}

fn add_combatants(edit app: App) {
  // The input would join a paste's lines into one, so it only gets those that have a single line.
  ui.intercept_keys(event => {
    :paste(text) = event else return false
    lines = roster.lines_of(text) else return false
    add_roster(edit app, lines)
    true
  })

  ui.dialog("add", "New combatant", () => {
    if ui.text_input("line", edit app.typed, placeholder: "name and initiative, as in Goblin 12") {
      app.add_typed()
    }

    if ui.is_pressed(:escape) { app.close_dialog() }
    if not app.warning.is_empty() { warning(app) }
    ui.styled_text(hints([("Enter", "add"), ("Esc", "done")]))
  })
}

fn add_roster(edit app: App, lines: [Str]) {
  // It adds a combatant for each line, each as a change of its own, or else it changes nothing.
  claim if lines.all(
    line => roster.parse_line(line) is not none and not roster.has_early_number(line)
  ) {
    app.fight.order.size == old app.fight.order.size + lines.size
      and app.history.size == old app.history.size + lines.size
  } else {
    identical(app.fight, old app.fight) and identical(app.log, old app.log)
  }

  claim app.typed == old app.typed and app.dialog == old app.dialog

  newcomers = roster.parse(lines) catch bad_line { return app.warning.add(bad_line.warning()) }
  for (name, initiative) in newcomers { app.add(name, initiative) }
}

fn confirm_quit(edit app: App) {
  ui.dialog("quit", "Quit?", () => {
    ui.text("The encounter isn't saved.")
    if ui.is_pressed(:char('y')) { ui.quit() }
    if ui.is_pressed(:char('n')) or ui.is_pressed(:escape) { app.close_dialog() }
    ui.styled_text(hints([("y", "quit"), ("Esc", "stay")]))
  })
}

fn targets_in_title(app: App, targets: [Id<Combatant>]) -> Text {
  if targets is [only] { "{app.fight.name_of(only)}" } else { "{targets.size} targets" }
}

// This picker and the four below each claim to act on what the chosen row says, and to act just if
// a row was chosen.
fn choose_effect(edit app: App, selected: Id<Combatant>) {
  claim App.open.calls.size == Int(pick returned some(_))
  claim before App.open(_, next) {
    last pick(_, _, _, rows) returned some(row)
      and next is :choosing_caster(chosen)
      and chosen.name == rows[row].name
      and news.suggested_duration(chosen.lasts, chosen.targets.size) == rows[row].detail
      and chosen.targets == (old app).targets(selected)
      and chosen.caster == ((old app.fight).acting else selected)
      and chosen.concentrates == catalog.suggests_concentration(chosen.name)
  }

  targets = app.targets(selected)
  entries = catalog.entries_matching(app.typed)
  choices = entries.map(entry => Choice {
    name: entry.name,
    detail: news.suggested_duration(entry.lasts, targets.size),
  })

  title = "Apply to {targets_in_title(app, targets)}"
  at = pick(edit app, title, "a few letters of a condition or a spell", choices) else return
  caster = app.fight.acting else selected
  app.open(:choosing_caster(Casting {
    name: entries[at].name,
    caster,
    targets,
    lasts: entries[at].lasts,
    concentrates: catalog.suggests_concentration(entries[at].name),
  }))
}

fn choose_caster(edit app: App, draft: Casting) {
  claim App.open.calls.size == Int(pick returned some(_))
  claim before App.open(_, next) {
    last pick(_, _, _, rows) returned some(row)
      and next is :choosing_duration(chosen)
      and (old app.fight).name_of(chosen.caster) == rows[row].name
      and chosen == Casting { ..draft, caster: chosen.caster }
  }

  // A combatant whose whole name was typed is offered first.
  claim before pick(_, _, _, rows) {
    every id in (old app.fight).order {
      if search.is_same_name((old app.fight).name_of(id), old app.typed) {
        rows.first() is some(row) and search.is_same_name(row.name, old app.typed)
      }
    }
  }

  var casters = app.fight.order.filter(id => id != draft.caster)
  casters.insert(0, draft.caster)
  names = casters.map(id => "{app.fight.name_of(id)}")
  found = search.matches(app.typed, names)
  choices = found.map(at => Choice { name: names[at] })
  title = "Who casts {draft.name} on {targets_in_title(app, draft.targets)}?"
  at = pick(edit app, title, "a few letters of a name", choices) else return
  app.open(:choosing_duration(Casting { ..draft, caster: casters[found[at]] }))
}

fn choose_duration(edit app: App, draft: Casting) {
  claim App.apply.calls.size == Int(pick returned some(_))
  claim before App.apply(_, chosen) {
    last pick(_, _, _, rows) returned some(row)
      and wording(old app, draft, chosen.lasts) == rows[row].name
      and chosen == Casting { ..draft, lasts: chosen.lasts }
  }

  // The question gave this casting's concentration, and named what it ends.
  claim before App.apply(applied_to, chosen) {
    last pick(_, _, _, _, _, shown) returned some(_)
      and shown is some(stakes)
      and stakes.concentrates == chosen.concentrates
      and stakes.losses == news.forecast(applied_to.fight, chosen)
  }

  // Once a digit is typed, no number of rounds is applied but the one that was typed.
  claim before App.apply(_, chosen) {
    if chosen.lasts is :rounds(rounds) and (old app.typed).bytes.any(c => c.is_digit()) {
      has_only_number((old app.typed).bytes, rounds)
    }
  }

  // A duration that begins with a number lasts exactly that many rounds, or isn't applied.
  claim before App.apply(_, chosen) {
    if begins_with_number(old app.typed) {
      chosen.lasts is :rounds(rounds) and has_only_number((old app.typed).bytes, rounds)
    }
  }

  // A duration that's searched for is applied only if each typed word begins one of its words.
  claim before App.apply(_, chosen) {
    if number_of_count(old app.typed) is none {
      begins_words(old app.typed, wording(old app, draft, chosen.lasts))
    }
  }

  // This leaves what was typed and the highlight as they are.
  ui.intercept_keys(event => {
    if event is not :key(:tab, :plain) { return false }
    app.dialog = :choosing_duration(Casting { ..draft, concentrates: not draft.concentrates })
    true
  })

  durations = durations_matching(app, draft)
  choices = durations.map(lasts => Choice { name: wording(app, draft, lasts) })
  title = "How long does {draft.name} last?"
  stakes = Stakes { concentrates: draft.concentrates, losses: news.forecast(app.fight, draft) }
  at = pick(edit app, title, "a few letters, or a number of rounds", choices, count_hint, stakes)
    else return
  app.apply(Casting { ..draft, lasts: durations[at] })
}

// Whether the text has this number, with its sign, and no other digit.
spec fn has_only_number(text: [u8], number: Int) -> Bool {
  any start in 0..text.size {
    any end in start..=text.size {
      parsed_int(text[start..end]) == number
        and not text[..start].any(c => c.is_digit() or c == '-')
        and not text[end..].any(c => c.is_digit())
    }
  }
}

fn durations_matching(app: App, draft: Casting) -> List<Lasts> {
  // Once a digit is typed, no number of rounds is offered but the one that was typed.
  claim every lasts in result {
    if lasts is :rounds(rounds) and app.typed.bytes.any(c => c.is_digit()) {
      has_only_number(app.typed.bytes, rounds)
    }
  }

  // What's read as a count offers that many rounds, if it can, and no other kind of duration.
  claim if number_of_count(app.typed) is some(written) {
    if parsed_int(written) is some(number) and 1 <= number <= Int.max_value() {
      result is [:rounds(rounds)] and rounds == number
    } else {
      result.is_empty()
    }
  }

  claim if number_of_count(app.typed) is none {
    every lasts in result { begins_words(app.typed, wording(app, draft, lasts)) }
  }

  if number_of_count(app.typed) is some(written) {
    number = written.to_int() else return []
    return if Rounds.of(number) is some(rounds) { [:rounds(rounds)] } else { [] }
  }

  // The search would find "2 end" in "until the end of Bandit 2's next turn".
  if begins_with_number(app.typed) { return [] }

  var durations = common_durations.filter(lasts => lasts != draft.lasts)
  durations.insert(0, draft.lasts)

  // For an effect on its own caster, two durations can read the same, and then they are the same.
  var wordings = List<Text>(), distinct = List<Lasts>()
  for lasts in durations {
    if wordings.has(wording(app, draft, lasts)) { continue }
    wordings.push(wording(app, draft, lasts))
    distinct.push(lasts)
  }

  // The search ranks them, but alone it would find "ten" in "until the end of Orc's next turn".
  found = search.matches(app.typed, wordings)
    .map(at => distinct[at])
    .filter(lasts => begins_words(app.typed, wording(app, draft, lasts)))

  // The search takes digits as letters, so it would find "round 1" in "for 10 rounds".
  has_digit = app.typed.bytes.any(c => c.is_digit())
  if has_digit { found.filter(lasts => lasts is not :rounds(_)) } else { found }
}

// Whether each typed word begins one of the text's words, ignoring case.
fn begins_words(typed: Str, text: Str) -> Bool {
  claim result == every beginning in unicode.words(typed) {
    any word in unicode.words(text) {
      unicode.name_key(word).starts_with(unicode.name_key(beginning))
    }
  }

  keys = unicode.words(text).map(word => unicode.name_key(word))
  unicode.words(typed).all(word => keys.any(key => key.starts_with(unicode.name_key(word))))
}

// Whether a digit comes first, after any "for", signs and spaces.
fn begins_with_number(typed: Str) -> Bool {
  (opening, rest) = unicode.split_prefix_where(typed, c => not unicode.is_digit(c))
  word = unicode.trim_where(opening, c => c.is_space() or c is '+' | '-')
  not rest.is_empty() and word.lower_ascii() is "" | "for"
}

// Returns the number in a count such as "3", "2r" or "for 2 rounds", or none for any other text.
// It's returned as it was written, since one that's too large for an Int is still a count.
fn number_of_count(typed: Str) -> Str? {
  claim if result is some(written) and parsed_int(written) is some(number) {
    has_only_number(typed.bytes, number)
  }

  first = try typed.bytes.find_where(c => c.is_digit())
  last = try typed.bytes.find_last_where(c => c.is_digit())
  if not typed.bytes[first..=last].all(c => c.is_digit()) { return none }
  start = if typed.get(first - 1) is some('+' | '-') { first - 1 } else { first }
  opening = unicode.trim(typed[..start]).lower_ascii()
  unit = unicode.trim(typed[last + 1..]).lower_ascii()
  if opening is not "" | "for" or not "rounds".starts_with(unit) { return none }
  prove not typed.bytes[..start].any(c => c == '-')
  typed[start..last + 1]
}

fn wording(app: App, draft: Casting, lasts: Lasts) -> Text {
  news.duration_of(app.fight, Casting { ..draft, lasts })
}

fn choose_dismissal(edit app: App, combatant: Id<Combatant>) {
  claim App.dismiss.calls.size == Int(pick returned some(_))
  claim before App.dismiss(_, id) {
    last pick(_, _, _, rows) returned some(row)
      and (old app.fight).effects.get(id) is some(effect)
      and (effect.caster == combatant or effect.target == combatant)
      and news.title(old app.fight, effect) == rows[row].name
      and effect_detail(old app.fight, effect) == rows[row].detail
  }

  title = "End an effect on or from {app.fight.name_of(combatant)}"
  id = pick_active_effect(edit app, title, app.fight.effects_on_or_from(combatant)) else return
  app.dismiss(id)
}

fn choose_to_adjust(edit app: App, combatant: Id<Combatant>, adjustment: Adjustment) {
  claim App.adjust.calls.size == Int(pick returned some(_))
  claim before App.adjust(_, id, chosen) {
    last pick(_, _, _, rows) returned some(row)
      and (old app.fight).effects.get(id) is some(effect)
      and (effect.caster == combatant or effect.target == combatant)
      and effect.lasts is :rounds(_)
      and news.title(old app.fight, effect) == rows[row].name
      and effect_detail(old app.fight, effect) == rows[row].detail
      and chosen == adjustment
  }

  title = "{adjustment.verb} an effect on or from {app.fight.name_of(combatant)}"
  id = pick_active_effect(edit app, title, app.fight.adjustable_effects(combatant)) else return
  app.adjust(id, adjustment)
}

// Lists these effects, each with its time left. Returns the highlighted one at Enter.
fn pick_active_effect(edit app: App, title: Str, ids: [Id<Effect>]) -> Id<Effect>? {
  // A whole name puts a row with that name first, unless a row was itself typed in full.
  claim before pick(_, _, _, rows) {
    if ids.any(id => has_name(old app.fight, id, old app.typed)) {
      rows.first() is some(row)
        and (search.is_same_name(row.name, old app.typed) or any id in ids {
          has_name(old app.fight, id, old app.typed)
            and row.name == news.title(old app.fight, (old app.fight).effects.at(id))
        })
    }
  }

  titles = ids.map(id => news.title(app.fight, app.fight.effects.at(id)))
  names = List.filled_by(ids.size, at => whole_names(app.fight, ids[at], titles[at]))
  found = search.matches(app.typed, titles, names)
  choices = found.map(at => Choice {
    name: titles[at],
    detail: effect_detail(app.fight, app.fight.effects.at(ids[at])),
  })

  at = try pick(edit app, title, "a few letters of an effect", choices)
  ids[found[at]]
}

// What can be typed in full to put an effect's row ahead. Its title is here too, since several rows
// can have the same one.
fn whole_names(fight: Encounter, id: Id<Effect>, title: Str) -> List<Str> {
  effect = fight.effects.at(id)
  [title, effect.name, fight.name_of(effect.caster), fight.name_of(effect.target)]
}

fn effect_detail(fight: Encounter, effect: Effect) -> Text {
  left = news.time_left(fight, effect)
  if effect.concentration is none { left } else { "{left} (concentration)" }
}

// Whether this is the whole name of the effect, of its caster or of its target.
spec fn has_name(fight: Encounter, id: Id<Effect>, name: Str) -> Bool {
  fight.effects.get(id) is some(effect)
    and (search.is_same_name(effect.name, name)
      or fight.combatants.get(effect.caster) is some(caster)
        and search.is_same_name(caster.name, name)
      or fight.combatants.get(effect.target) is some(target)
        and search.is_same_name(target.name, name))
}
