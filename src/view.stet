// What the screen shows, and what each key does.
import idmap { Id }
import extra/term_ui as ui
import extra/tui { Run, Style }
import ./app { App }
import ./dialogs
import ./encounter { Combatant, Encounter }
import ./news

const dim = Style { dim: true }
const usual_log_rows = 4

// This runs again after every key, so it changes the state only inside handlers.
pub fn show(edit app: App) {
  // A warning lasts until the next key.
  ui.intercept_keys(_ => {
    app.warning.clear()
    false
  })

  ui.with_size((_, rows) => {
    status_line(app)
    order_panel(edit app)
    log_panel(app, rows)
    key_help(app)
  })

  handle_keys(edit app)
  dialogs.show(edit app)
}

fn handle_keys(edit app: App) {
  if ui.is_pressed(:char(' ')) { app.advance() }
  if ui.is_pressed(:char('n')) { app.open(:adding) }
  if ui.is_pressed(:char('q')) { ui.quit() }

  selected = app.selected_combatant() else return
  if ui.is_pressed(:char('a')) { app.open(:choosing_effect(selected)) }
}

fn key_help(app: App) {
  advance = if app.fight.acting is none { "begin turn" } else { "end turn" }
  ui.styled_text(dialogs.hints([
    ("Space", advance),
    ("a", "apply"),
    ("n", "new"),
    ("[ ]", "scroll"),
    ("q", "quit"),
  ]))
}

fn status_line(app: App) {
  if not app.warning.is_empty() and app.dialog is none { return dialogs.warning(app) }
  ui.label(" {status(app.fight)}", style: Style { bold: true })
}

fn status(fight: Encounter) -> Text {
  if fight.acting is some(id) { return "Round {fight.round} · {fight.name_of(id)}'s turn" }
  id = fight.up_next() else return "Encounter Condition Tracker"
  name = fight.name_of(id)
  if fight.is_round_over() { return "{name} is up, to open round {fight.round + 1}" }
  "Round {fight.round} · {name} is up"
}

fn order_panel(edit app: App) {
  ui.panel("Initiative", height: :fill, () => {
    if app.fight.order.is_empty() { return ui.text("Press n to add combatants.", style: dim) }
    app.selected = ui.list("order", app.fight.order.size, app.selected, place => {
      combatant_row(app.fight, app.fight.order[place])
    })
  })
}

fn combatant_row(fight: Encounter, id: Id<Combatant>) {
  combatant = fight.combatants.at(id)
  (mark, style) = turn_mark(fight, id)
  initiative = "{combatant.initiative}".pad_start(2)
  ui.styled_text([Run { text: "{mark} {initiative} {combatant.name}", style }])
}

fn turn_mark(fight: Encounter, id: Id<Combatant>) -> (Char, Style) {
  if fight.acting == id { return ('▶', Style { color: :green, bold: true }) }
  if fight.acting is none and fight.up_next() == id { return ('▷', Style { color: :green }) }
  (' ', if fight.round > 0 and fight.has_gone(id) { dim } else { Style {} })
}

// The panel grows, up to half of the screen, to show all that the latest change announced.
fn log_panel(app: App, screen_rows: Size) {
  rows = max(usual_log_rows, min(app.fresh_lines, screen_rows / 2))
  ui.panel("Announcements", () => {
    ui.scroll_list(
      "log",
      app.log.size,
      follows_end: true,
      takes_focus: false,
      height: :fixed(rows),
      at => {
        line = app.log.value[at]
        is_fresh = at >= app.log.size - app.fresh_lines
        ui.text(line.text, style: Style { color: color_of(line.kind), dim: not is_fresh })
      },
    )
  })

  if ui.is_pressed(:char('[')) { ui.scroll_by("log", -rows) }
  if ui.is_pressed(:char(']')) { ui.scroll_by("log", rows) }
  if ui.has_changed("log size", "{app.log.size}") { ui.scroll_to("log", app.log.size) }
}

table color_of(kind: news.Kind) -> tui.Color {
  :round   => :cyan
  :action  => :usual
  :ending  => :yellow
  :holding => :magenta
}
