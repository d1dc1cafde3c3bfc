// The questions that open over the main screen.
import extra/term_ui as ui
import extra/tui { Run, Style }
import ./app { App }

pub fn show(edit app: App) {
  dialog = app.dialog else return
  match dialog {
    :adding => add_combatants(edit app)
  }
}

// Lists keys, each with what it does.
pub fn hints(keys: [(Str, Str)]) -> List<Run> {
  keys.flat_map(((key, action)) => [
    Run { text: key, style: Style { color: :cyan, bold: true } },
    Run { text: " {action}  " },
  ])
}

pub fn warning(app: App) {
  ui.text(app.warning, style: Style { color: :red, bold: true })
}

fn add_combatants(edit app: App) {
  ui.dialog("add", "New combatant", () => {
    if ui.text_input("line", edit app.typed, placeholder: "name and initiative, as in Goblin 12") {
      app.add_typed()
    }

    if ui.is_pressed(:escape) { app.close_dialog() }
    if not app.warning.is_empty() { warning(app) }
    ui.styled_text(hints([("Enter", "add"), ("Esc", "done")]))
  })
}
