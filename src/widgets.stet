// What the main screen and the questions both show.
import extra/term_ui as ui
import extra/tui { Run, Style }
import ./app { App }

pub const warning_style = Style { color: :red, bold: true }

const no_break_space = "\u{a0}"
const word_joiner = "\u{2060}"

// Lists keys, each with what it does. No-break spaces keep each pair on one row. After a hyphen,
// that takes a word joiner too.
pub fn hints(keys: [(Str, Str)]) -> List<Run> {
  keys.flat_map(((key, action)) => [
    Run {
      text: key.replace(" ", no_break_space).replace("-", "-{word_joiner}"),
      style: Style { color: :cyan, bold: true },
    },
    Run { text: " {action}".replace(" ", no_break_space) + "  " },
  ])
}

pub fn warning(app: App) { ui.text(app.warning, style: warning_style) }
