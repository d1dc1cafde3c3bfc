// Types into the built program, PROGRAM, on a terminal of its own, and checks what it draws.
// It plays a far longer fight than any table would, with a dozen combatants and a spell every turn.
import exec
import net
import settings
import tasks
import extra/tui

const combatants = 12
const rounds = 100
const roster_lines = 1000
const batch = 100
const home = "\x1b[H"  // selects the first goblin
const down = "\x1b[B"

// Plays the program's output on `screen`, which is a terminal emulator, until that shows `text`.
fn wait_for(terminal: net.Conn, edit screen: tui.Pane, text: Str) {
  while not screen.frame(0).text().contains(text) {
    output = tasks.limit_waits(10s, () => terminal.next()) catch _ { none }
    _ = screen.push(output else panic("it didn't show {text}, but {screen.frame(0).text()}"))
  }
}

// Goes down the goblins and then the orcs, in batches that fit the terminal's buffer.
fn press_on_everyone(terminal: net.Conn, edit screen: tui.Pane, keys: Str) {
  terminal.add("{home}{keys}{"{down}{keys}".repeat(combatants - 1)}".bytes)
  for orcs in batch..=roster_lines by batch {
    terminal.add("{down}{keys}".repeat(batch).bytes)
    wait_for(terminal, edit screen, "╭ Orc {orcs} ─")
  }
}

fn main() {
  program = settings.program("PROGRAM") else panic("PROGRAM isn't set")
  options = exec.Start {
    input: :terminal,
    output: :terminal,
    rows: 24,
    columns: 80,
    input_permit: exec.any_input(),
  }

  :started(child) = exec.start(program, options) else panic("it didn't start")
  terminal = Exec.stream(child, :input) else panic("it has no terminal")
  var screen = tui.Pane.new(80, 24, 0)
  wait_for(terminal, edit screen, "Press n")
  terminal.add("n{"Goblin 10\r".repeat(combatants)}\r".bytes)
  wait_for(terminal, edit screen, "Goblin is up, to open round 1")

  for round in 1..=rounds {
    terminal.add(" {home}arof\r\r\r ".repeat(combatants).bytes)
    wait_for(terminal, edit screen, "Goblin is up, to open round {round + 1}")
  }

  // The first goblin delays, so its spell outlasts the second goblin's.
  terminal.add("d ".bytes)
  wait_for(terminal, edit screen, "Goblin delays.")
  wait_for(terminal, edit screen, "Goblin 2's Ray of Frost on Goblin ends.")
  terminal.add(" {home}s".bytes)
  wait_for(terminal, edit screen, "Goblin's Ray of Frost on Goblin ends.")

  // A far longer roster than any table has is pasted, as from a spreadsheet. At first, its last
  // line has hit points too.
  roster = "Orc\t3\r\n".repeat(roster_lines)
  terminal.add("n\x1b[200~{roster}Ogre\t3\t59\x1b[201~".bytes)
  wait_for(terminal, edit screen, "\"Ogre 3 59\" has a number")
  terminal.add("\x1b[200~{roster}\x1b[201~".bytes)
  wait_for(terminal, edit screen, "Orc {roster_lines} joins at initiative 3.")

  // Everyone concentrates on a spell, and then one casting on all of them ends each of those.
  everyone = combatants + roster_lines
  terminal.add("\r ".bytes)
  press_on_everyone(terminal, edit screen, "ablur\r\r\r")
  press_on_everyone(terminal, edit screen, "m")
  terminal.add("asleep\r\r".bytes)
  wait_for(terminal, edit screen, "{everyone.with_commas()} would end.")
  terminal.add("\r".bytes)
  wait_for(terminal, edit screen, "{(1 + 2 * everyone).with_commas()} new announcements.")

  // The last orc cast that, so its lists have an effect for everyone.
  terminal.add("+\r".bytes)
  wait_for(terminal, edit screen, "Sleep on Orc {roster_lines} is lengthened by a round.")
  terminal.add("-goblin {combatants}\r".bytes)
  wait_for(terminal, edit screen, "Sleep on Goblin {combatants} is shortened by a round.")

  // Every row has that orc's whole name, and Ctrl-C asks before it throws all of this away.
  terminal.add("eorc {roster_lines}\r".bytes)
  wait_for(terminal, edit screen, "Sleep is dismissed.")
  terminal.add("e\x03".bytes)
  wait_for(terminal, edit screen, "Quit?")
  terminal.add("nuuuqy".bytes)

  // Read to the end, since it can't end while the terminal's buffer is full.
  while tasks.limit_waits(10s, () => terminal.next()) is not none {}
  if not exec.wait_for_end(child) is :exited(0) { panic("it didn't end cleanly") }
}
