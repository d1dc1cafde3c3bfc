// Reading a combatant's line, such as "Goblin 12", and a pasted roster of such lines.
import unicode

pub data BadLine { line: Text, fault: Text }

const line_endings = ascii_set("\r\n")

pub fn BadLine.warning(self) -> Text {
  "\"{with_plain_spaces(unicode.trim(@line))}\" {@fault}, so nobody was added."
}

// Returns the name and the initiative.
pub fn parse_line(line: Str) -> (Text, Int)? {
  spaced = with_plain_spaces(line)
  (name, number) = unicode.trim(spaced).cut_last(' ')
  ("{unicode.trim(name)}", try (try number).to_int())
}

// A tab or a no-break space of any width counts as a space.
fn with_plain_spaces(line: Str) -> Text {
  unicode.split_where(line, c => c is '\t' | '\u{a0}' | '\u{2007}' | '\u{202f}').join(" ")
}

// Returns the lines that aren't blank, or none if there are too few to be a roster.
pub fn lines_of(paste: Str) -> List<Str>? {
  lines = paste.split_in(line_endings).filter(line => not unicode.trim(line).is_empty())
  if lines.size < 2 { none } else { lines }
}

// Returns each line's name and initiative, or fails with the first line that's bad.
pub fn parse(lines: [Str]) -> List<(Text, Int)> {
  var newcomers = List<(Text, Int)>()
  for line in lines {
    newcomer = parse_line(line) else fail BadLine { line, fault: "isn't a name and a whole number" }
    if has_early_number(line) {
      fail BadLine { line, fault: "has a number before its last column" }
    }

    newcomers.push(newcomer)
  }

  newcomers
}

// Whether a column before the last is a whole number, of any size. Blank columns don't count.
pub fn has_early_number(line: Str) -> Bool {
  columns = unicode.trim(line).split('\t').list()
  columns[..columns.size - 1].any(column => is_whole_number(unicode.trim(column)))
}

fn is_whole_number(text: Str) -> Bool {
  digits = text.strip_prefix("+") else text.strip_prefix("-") else text
  not digits.is_empty() and digits.bytes.all(c => c.is_digit())
}
