// What the screen shows, and what each key does.
import idmap { Id }
import extra/term_ui as ui
import extra/tui { Run, Style }
import ./app { App }
import ./dialogs
import ./effect { Effect }
import ./encounter { Combatant, Encounter }
import ./news
import ./widgets

const dim = Style { dim: true }
const effect_style = Style { color: :yellow }
const sustaining_style = Style { color: :cyan }
const waiting_style = Style { color: :magenta }
const usual_log_rows = 4

// The status line, one row of the order, and the borders of that and of the log. The key help is
// what gives way on a short screen.
const rows_around_log = 6

// This runs again after every key, so it changes the state only inside handlers.
pub fn show(edit app: App) {
  // A warning lasts until the next key.
  ui.intercept_keys(_ => {
    app.warning.clear()
    false
  })

  ui.with_size((columns, rows) => {
    status_line(app)
    ui.row(height: :fill, () => {
      order_panel(edit app)
      details_panel(app)
    })

    log_panel(app, columns, rows)
    key_help(app)
  })

  handle_keys(edit app)
  dialogs.show(edit app)
}

fn handle_keys(edit app: App) {
  if ui.is_pressed(:char(' ')) { app.advance() }
  if ui.is_pressed(:char('d')) { app.delay() }
  if ui.is_pressed(:char('r')) { app.ready() }
  if ui.is_pressed(:char('n')) { app.open(:adding) }
  if ui.is_pressed(:char('u')) { app.undo() }
  if ui.is_pressed(:char('+')) { app.ask_to_adjust(:lengthen) }
  if ui.is_pressed(:char('-')) { app.ask_to_adjust(:shorten) }
  if ui.is_pressed(:escape) { app.clear_marks() }
  if ui.is_pressed(:char('q')) {
    if app.fight.order.is_empty() { ui.quit() } else { app.open(:quitting) }
  }

  // This works in any question, and takes its place. A Ctrl-C that's passed on ends the program.
  ui.intercept_keys(event => {
    if event is not :key(:char('c'), :ctrl) { return false }
    if app.fight.order.is_empty() or app.dialog is some(:quitting) { return false }
    app.open(:quitting)
    true
  })

  selected = app.selected_combatant() else return
  if ui.is_pressed(:char('m')) { app.toggle_mark(selected) }
  if ui.is_pressed(:char('a')) { app.open(:choosing_effect(selected)) }
  if ui.is_pressed(:char('e')) { app.open(:dismissing(selected)) }
  if ui.is_pressed(:char('c')) { app.break_concentration(selected) }
  if ui.is_pressed(:char('x')) { app.remove(selected) }
  if ui.is_pressed(:char('s')) { app.step_in(selected) }
  if ui.is_pressed(:char('t')) { app.trigger(selected) }
  if ui.is_pressed(:char('<')) { app.move(selected, :up) }
  if ui.is_pressed(:char('>')) { app.move(selected, :down) }
}

fn key_help(app: App) {
  advance = if app.fight.acting is none { "begin turn" } else { "end turn" }
  ui.styled_text(widgets.hints([
    ("Space", advance),
    ("a", "apply"),
    ("m", "mark"),
    ("Esc", "clear marks"),
    ("e", "end effect"),
    ("+", "lengthen"),
    ("-", "shorten"),
    ("c", "lose concentration"),
    ("d", "delay"),
    ("s", "step in"),
    ("r", "ready"),
    ("t", "trigger"),
    ("< >", "move"),
    ("n", "new"),
    ("x", "remove"),
    ("u", "undo"),
    ("[ ]", "log"),
    ("q", "quit"),
  ]))
}

fn status_line(app: App) {
  if not app.warning.is_empty() and app.dialog is none { return widgets.warning(app) }
  ui.label(" {status(app.fight)}", style: Style { bold: true })
}

fn status(fight: Encounter) -> Text {
  if fight.acting is some(id) { return "Round {fight.round} · {fight.name_of(id)}'s turn" }
  id = fight.up_next() else return "Encounter Condition Tracker"
  name = fight.name_of(id)
  if fight.is_round_over() { return "{name} is up, to open round {fight.round + 1}" }
  "Round {fight.round} · {name} is up"
}

fn order_panel(edit app: App) {
  ui.panel("Initiative", width: :fill, height: :fill, () => {
    if app.fight.order.is_empty() { return ui.text("Press n to add combatants.", style: dim) }
    selected = ui.list("order", app.fight.order.size, app.selected, place => {
      id = app.fight.order[place]
      combatant_row(app.fight, id, app.marked.has(id))
    })

    app.select(selected)
  })
}

fn combatant_row(fight: Encounter, id: Id<Combatant>, is_marked: Bool) {
  combatant = fight.combatants.at(id)
  (mark, style) = turn_mark(fight, id)
  initiative = "{combatant.initiative}".pad_start(2)
  effects = fight.effects_on(id).map(effect => fight.effects.at(effect).name)
  var runs: List<Run> = [Run { text: "{if is_marked { "*" } else { "" }}{combatant.name}", style }]
  if fight.concentration_of(id) is not none {
    runs.push(Run { text: "  concentrating", style: sustaining_style })
  }

  if combatant.is_delaying { runs.push(Run { text: "  delaying", style: waiting_style }) }
  if combatant.has_readied { runs.push(Run { text: "  readied", style: waiting_style }) }
  runs.push(Run { text: "  {effects.join(", ")}", style: effect_style })
  ui.row(gap: 1, () => {
    ui.label("{mark} {initiative}", style: style)
    ui.styled_text(runs, width: :fill)
  })
}

fn turn_mark(fight: Encounter, id: Id<Combatant>) -> (Char, Style) {
  if fight.acting == id { return ('▶', Style { color: :green, bold: true }) }
  if fight.acting is none and fight.up_next() == id { return ('▷', Style { color: :green }) }
  (' ', if fight.round > 0 and fight.has_gone(id) { dim } else { Style {} })
}

// The effects on the selected combatant, and those that it sustains on others.
fn details_panel(app: App) {
  fight = app.fight
  selected = app.selected_combatant() else return
  suffered = fight.effects_on(selected)
  sustained = fight.effects_on_others(selected)
  ui.panel(
    fight.name_of(selected),
    width: :percent(50),
    height: :fill,
    () => ui.scroll("details {selected.number()}", () => {
      if fight.concentration_of(selected) is some(name) {
        ui.text("Concentrating on {name}", style: sustaining_style)
      }

      if suffered.is_empty() and sustained.is_empty() { ui.text("No effects.", style: dim) }
      for id in suffered {
        effect = fight.effects.at(id)
        effect_details(fight, effect, "from {fight.name_of(effect.caster)}", effect_style)
      }

      for id in sustained {
        effect = fight.effects.at(id)
        effect_details(fight, effect, "on {fight.name_of(effect.target)}", sustaining_style)
      }
    }),
  )
}

fn effect_details(fight: Encounter, effect: Effect, link: Str, style: Style) {
  ui.styled_text([Run { text: effect.name, style }, Run { text: " {link}" }])
  ui.text(news.time_left(fight, effect), style: dim)
}

// The panel grows, up to half of the screen, to show all that the latest change announced.
fn log_panel(app: App, screen_columns: Size, screen_rows: Size) {
  width = max(screen_columns - 3, 1)  // The borders and the scrollbar take the rest.
  fresh_rows = app.log.value.last_items(app.fresh_lines)
    .sum(line => tui.wrap([Run { text: line.text }], width).size)
  wanted_rows = max(usual_log_rows, min(fresh_rows, screen_rows / 2))
  rows = min(wanted_rows, max(screen_rows - rows_around_log, 1))
  title = if fresh_rows > rows {
    "{app.fresh_lines.with_noun("new announcement", "new announcements")}. Press [ for the rest"
  } else {
    "Announcements"
  }

  ui.panel(title, () => {
    ui.scroll_list(
      "log",
      app.log.size,
      follows_end: true,
      takes_focus: false,
      height: :fixed(rows),
      at => {
        line = app.log.value[at]
        is_fresh = at >= app.log.size - app.fresh_lines
        ui.text(line.text, style: Style { color: color_of(line.kind), dim: not is_fresh })
      },
    )
  })

  if ui.is_pressed(:char('[')) { ui.scroll_by("log", -rows) }
  if ui.is_pressed(:char(']')) { ui.scroll_by("log", rows) }
  if ui.has_changed("log size", "{app.log.size}") { ui.scroll_to("log", app.log.size) }
}

table color_of(kind: news.Kind) -> tui.Color {
  :round     => :cyan
  :action    => :usual
  :ending(_) => :yellow
  :losing    => :yellow
  :holding   => :magenta
  :undoing   => :red
}
