// The layout of a question that's answered by choosing a row.
import unicode
import extra/term_ui as ui
import extra/tui { Run, Style }
import ./app { App }
import ./widgets { hints, warning_style }

// A row of a picker.
pub data Choice { name: Text, detail: Text = "" }

// Whether a casting's concentration is on, and a sentence for each concentration that it would end.
pub data Stakes { concentrates: Bool, losses: List<Text> }

// The concentration setting, the separator, and a highlighted row, which may wrap.
const rows_around_losses = 4

// An input above a list of what matches it. Returns the highlighted row's position at Enter.
// `if_empty` is shown while nothing matches.
pub fn pick(
  edit app: App,
  title: Str,
  placeholder: Str,
  choices: [Choice],
  if_empty: Str = "",
  stakes: Stakes? = none,
) -> Size? {
  claim if result is some(at) { at == app.choice and at < choices.size }
  claim identical(app.fight, old app.fight)

  var picked: Size? = none
  losses = stakes?.losses.size else 0
  ui.dialog(title, title, width: :fixed(76), height: :fixed(13 + losses), () => {
    is_submitted = ui.text_input("search", edit app.typed, placeholder: placeholder)
    if ui.has_changed("typed", app.typed) { app.choice = 0 }
    if choices.is_empty() and not if_empty.is_empty() { ui.text(if_empty, style: warning_style) }
    ui.with_size((columns, rows) => {
      if stakes is some(shown) { show_stakes(shown, columns, rows) }
      if losses == 0 or rows > rows_around_losses { ui.separator() }
      app.choice = ui.list(
        "choices",
        choices.size,
        app.choice,
        takes_focus: false,
        at => choice_row(choices[at]),
      )
    })

    if is_submitted and app.choice < choices.size { picked = app.choice }
    if ui.is_pressed(:escape) { app.close_dialog() }
    ui.styled_text(hints([("↑↓", "highlight"), ("Enter", "choose"), ("Esc", "cancel")]))
  })

  picked
}

// Each loss has a row to itself if there's room. If not they run together, and then they scroll.
fn show_stakes(stakes: Stakes, columns: Size, rows: Size) {
  setting = Run { text: "Concentration: {if stakes.concentrates { "on" } else { "off" }}  " }
  ui.styled_text([setting] + hints([("Tab", "switch")]))
  if stakes.losses.is_empty() { return }

  room = max(rows - rows_around_losses, 1)
  for gap in ["\n", " "] {
    text = stakes.losses.join(gap)
    if tui.wrap([Run { text }], max(columns, 1)).size <= room {
      return ui.text(text, style: warning_style)
    }
  }

  ui.scroll("losses", takes_focus: false, height: :fixed(max(room - 1, 1)), () => {
    ui.text(stakes.losses.join(" "), style: warning_style)
  })

  ui.label("{stakes.losses.size.with_commas()} would end. Press Page Down for the rest")
}

// A row that's too long wraps, since any part of it may be what tells it from another.
fn choice_row(choice: Choice) {
  gap = 2
  ui.with_size(height: :fit, (columns, _) => {
    if unicode.display_width(choice.name) + gap + unicode.display_width(choice.detail) <= columns {
      ui.row(gap: gap, () => choice_parts(choice))
    } else {
      choice_parts(choice)
    }
  })
}

fn choice_parts(choice: Choice) {
  ui.text(choice.name)
  if not choice.detail.is_empty() {
    ui.text(choice.detail, style: Style { dim: true }, align: :right, width: :fill)
  }
}
