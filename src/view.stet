// What the screen shows, and what each key does.
import idmap { Id }
import extra/term_ui as ui
import extra/tui { Run, Style }
import ./app { App }
import ./dialogs
import ./encounter { Combatant, Encounter }

const dim = Style { dim: true }

// This runs again after every key, so it changes the state only inside handlers.
pub fn show(edit app: App) {
  // A warning lasts until the next key.
  ui.intercept_keys(_ => {
    app.warning.clear()
    false
  })

  order_panel(edit app)
  handle_keys(edit app)
  key_help(app)
  dialogs.show(edit app)
}

fn handle_keys(edit app: App) {
  if ui.is_pressed(:char('n')) { app.open(:adding) }
  if ui.is_pressed(:char('q')) { ui.quit() }
}

fn key_help(_app: App) { ui.styled_text(dialogs.hints([("n", "new"), ("q", "quit")])) }

fn order_panel(edit app: App) {
  ui.panel("Initiative", height: :fill, () => {
    if app.fight.order.is_empty() { return ui.text("Press n to add combatants.", style: dim) }
    app.selected = ui.list("order", app.fight.order.size, app.selected, place => {
      combatant_row(app.fight, app.fight.order[place])
    })
  })
}

fn combatant_row(fight: Encounter, id: Id<Combatant>) {
  combatant = fight.combatants.at(id)
  ui.styled_text([Run { text: "{"{combatant.initiative}".pad_start(2)} {combatant.name}" }])
}
