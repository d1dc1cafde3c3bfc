// The state of the interface, and what the game master can do to it.
import idmap { Id }
import unicode
import ./encounter { Combatant, Encounter }

// The question that's on the screen.
pub type Dialog = adding

pub data App {
  fight: Encounter = Encounter.new(),
  // The highlighted place in the order.
  selected: Size = 0,
  dialog: Dialog? = none,
  // What has been typed in the dialog.
  typed: Text = "",
  // Why the last key did nothing.
  warning: Text = "",
}

pub fn App.selected_combatant(self) -> Id<Combatant>? { @fight.order.get(@selected) }

pub fn App.open(edit self, take dialog: Dialog) {
  @dialog = dialog
  @typed.clear()
}

pub fn App.close_dialog(edit self) { @dialog = none }

// Adds the combatant that was typed, as in "Goblin 12". The dialog stays open for the next one,
// until an empty line closes it.
pub fn App.add_typed(edit self) {
  if unicode.trim(@typed).is_empty() { return @close_dialog() }
  (name, initiative) = parse_combatant(@typed)
    else return @warning.add("Type a name and then a whole number, as in Goblin 12.")

  newcomer = @fight.add(unused_name(@fight, name), initiative)
  @selected = @fight.place_of(newcomer)
  @typed.clear()
}

fn parse_combatant(line: Str) -> (Text, Int)? {
  (name, number) = unicode.trim(line).cut_last(' ')
  ("{unicode.trim(name)}", try (try number).to_int())
}

// A name that's taken gets a number, so that an announcement can only mean one combatant.
fn unused_name(fight: Encounter, wanted: Str) -> Text {
  taken = Set.of(fight.combatants.values.map(combatant => unicode.name_key(combatant.name)))
  var name = "{wanted}", number = 1
  while taken.has(unicode.name_key(name)) {
    number += 1
    name = "{wanted} {number}"
  }

  name
}
