// A fight is only thrown away after "Quit?" has been asked.
import random
import extra/tui
import ./harness { after, any_keys, ctrl_c, down, escape, first_turn, one_of, party }

test "q asks before it throws an encounter away" {
  expect after("q").session.has_quit() and after("{party}qy").session.has_quit()
  expect not after("{party}q{each("", "n", escape)}").session.has_quit()
}

test "Ctrl-C cancels the open question, and asks before it throws an encounter away" {
  var table = after(first_turn)
  table.mark(["Orc"])
  log = table.log()
  table.press("able{ctrl_c}")
  expect not table.session.has_quit() and table.screen.contains("Quit?")
  table.press(escape)
  expect table.app.dialog is none and not table.screen.contains("Quit?")
  expect table.starred() == ["Orc"] and table.log() == log
}

test "Ctrl-C and Esc leave the screen as Esc alone does, in any question" {
  question = each("nOgre 4", "nOgre\r", "able", "a\rwi", "a\r\r\t2", "e", "+", "-")
  opening = "{first_turn}abless\r\r\rm{question}"
  expect after("{opening}{ctrl_c}").screen == after("{opening}{escape}q").screen
  expect after("{opening}{ctrl_c}{escape}{down}").screen == after("{opening}{escape}{down}").screen
}

test "Ctrl-C quits at Quit?, and at once if there are no combatants" {
  opening = each("", "nOrc", "nOrc 1\r\rx", "{first_turn}q", "{first_turn}{ctrl_c}")
  expect after("{opening}{ctrl_c}").session.has_quit()
}

const named_keys: List<tui.Key> = [
  :enter,
  :tab,
  :backspace,
  :escape,
  :up,
  :down,
  :left,
  :right,
  :home,
  :end,
  :page_up,
  :page_down,
  :insert,
  :delete,
]

// This includes the keys that the view doesn't listen for, since term_ui may act on those itself.
test "in a fight, no key with any modifiers quits from the main screen or another question" {
  set_time_limit(120s)
  opening = each("", "\t", "n", "nOrc\r", "a", "a\r", "a\r\r", "e", "+", "-", "q{escape}")
  start = after("nOrc 12\r\rabless\r\r\r{opening}")
  keys = named_keys
    + List.filled_by(12, at => tui.Key.function(at + 1))
    + List.filled_by(95, at => tui.Key.char(Char(u8(' ' + at))))
  for key in keys {
    for mods in tui.Mods.all {
      var table = copy start
      table.session.send_event(:key(key, mods))
      table.press("")
      expect not table.session.has_quit()
    }
  }
}

test "whatever came before, a fight is only quit while Quit? is showing" (seed: u64) {
  var rng = random.new(seed), table = after(party)
  table.session.resize((50 + rng.below(50), 7 + rng.below(20)))
  for _ in 0..40 {
    may_quit = table.app.fight.order.is_empty() or table.screen.contains("Quit?")
    table.press(one_of(if rng.below(4) == 0 { [ctrl_c, "q", "y"][..] } else { any_keys }, edit rng))
    if table.session.has_quit() {
      expect may_quit
      return
    }
  }
}
