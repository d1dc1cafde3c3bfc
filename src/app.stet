// The state of the interface, and what the game master can do to it.
import idmap { Id }
import unicode
import ./effect { Adjustment, Casting, Effect }
import ./encounter { Combatant, Direction, Encounter, Refusal }
import ./news { Announcement }
import ./roster

// The question that's on the screen. A casting's caster, duration and concentration are
// suggestions until they're chosen.
pub type Dialog =
  | adding
  | choosing_effect(selected: Id<Combatant>)
  | choosing_caster(Casting)
  | choosing_duration(Casting)
  | dismissing(Id<Combatant>)
  | adjusting(Id<Combatant>, Adjustment)
  | quitting

// A change that can be undone.
pub data Change { before: Encounter, headline: Text }

// The fight and the log are read-only to the screen, so it can't change one without the other.
pub type App {
  pub readonly fight: Encounter = Encounter.new(),
  // These two get long, and are frozen because the whole App is copied for each key.
  pub readonly history: Frozen<List<Frozen<Change>>> = Frozen.of([]),
  pub readonly log: Frozen<List<Announcement>> = Frozen.of([]),
  // How many lines at the end of the log came from the latest change.
  pub readonly fresh_lines: Size = 0,
  // The highlighted place in the order.
  pub readonly selected: Size = 0,
  // These aren't part of the fight, so that undo brings none back.
  pub readonly marked: Set<Id<Combatant>> = Set(),
  pub dialog: Dialog? = none,
  // What has been typed in the dialog.
  pub typed: Text = "",
  // The highlighted row of the dialog's list.
  pub choice: Size = 0,
  // Why the last key did nothing.
  pub warning: Text = "",
}
  // No announcement is ever erased, and those of the latest change are the ones marked as fresh.
  claim every pub method { (old @log).value.is_prefix_of(@log.value) }
  claim every pub method {
    added = @log.size - old @log.size
    @fresh_lines == if added > 0 { added } else { old @fresh_lines }
  }

  // Undoing the change that applied an effect takes it away, but that isn't an ending.
  claim every pub method except [undo] {
    news.announces_each_ending_once(@log.value[old @log.size..], old @fight, @fight)
  }

  // Whatever changes the fight leaves one step to undo, which holds the fight as it was.
  claim every pub method except [undo] {
    if @history.size == old @history.size {
      identical(@history, old @history) and identical(@fight, old @fight)
    } else {
      @history.value.last() is some(latest)
        and identical(latest.before, old @fight)
        and identical(@history.value[..@history.size - 1], (old @history).value)
    }
  }

  // After a turn begins, ends or is delayed, whoever is acting or up is selected.
  claim every pub method except [undo, remove] {
    if moves_the_turn_on(old @fight, @fight) {
      @fight.order.get(@selected) == (@fight.acting else @fight.up_next())
    }
  }

  // An action that's refused leaves the selection where it was.
  claim every pub method except [select] {
    if @history.size == old @history.size { @selected == old @selected }
  }

  // Only those who are present are marked, and a mark stays for as long as its combatant does.
  claim every id: Id<Combatant> {
    if @marked.has(id) { @fight.combatants.has(id) }
  }
  claim every pub method except [toggle_mark, clear_marks, apply] {
    every id: Id<Combatant> {
      @marked.has(id) == ((old @marked).has(id) and @fight.combatants.has(id))
    }
  }

// Whether a turn began or ended, or somebody used up its chance to act, as a delay does.
spec fn moves_the_turn_on(before: Encounter, after: Encounter) -> Bool {
  after.acting != before.acting or any id in before.order {
    after.combatants.get(id) is some(now) and now.last_round != before.combatants.at(id).last_round
  }
}

pub fn App.new() -> App { App {} }

pub fn App.selected_combatant(self) -> Id<Combatant>? { @fight.order.get(@selected) }

pub fn App.select(edit self, place: Size) { @selected = place }

pub fn App.toggle_mark(edit self, id: Id<Combatant>) {
  require @fight.combatants.has(id)
  claim every other: Id<Combatant> {
    @marked.has(other) == ((old @marked).has(other) != (other == id))
  }

  if @marked.has(id) { _ = @marked.swap_remove(id) } else { @marked.add(id) }
}

pub fn App.clear_marks(edit self) {
  claim @marked.is_empty()

  @marked.clear()
}

// Whoever is marked, in initiative order, or else the selected combatant.
pub fn App.targets(self, selected: Id<Combatant>) -> List<Id<Combatant>> {
  claim every id: Id<Combatant> {
    result.has(id) == if @marked.is_empty() { id == selected } else { @marked.has(id) }
  }

  if @marked.is_empty() { [selected] } else { @fight.order.filter(id => @marked.has(id)) }
}

pub fn App.open(edit self, take dialog: Dialog) {
  claim @dialog == old dialog and @choice == 0 and @typed.is_empty()

  @dialog = dialog
  @choice = 0
  @typed.clear()
}

pub fn App.close_dialog(edit self) { @dialog = none }

// Every change to the fight goes through here. `change` makes it, and returns what to announce.
// With `selects_turn`, a change that isn't refused then selects whoever is acting or up.
// `losers` are announced as losing concentration.
fn App.perform(
  edit self,
  selects_turn: Bool = false,
  losers: [Id<Combatant>] = [],
  change: fn(edit Encounter) -> Text fails Refusal,
) {
  var fight = copy @fight
  headline = change(edit fight) catch refusal { return @warning.add(refusal.message) }

  @announce(news.of_change(@fight, fight, headline, losers))
  undoable = Frozen.of(Change { before: @fight, headline })
  @history.edit_value(history => history.push(undoable))
  @replace_fight(fight)
  if selects_turn and (@fight.acting else @fight.up_next()) is some(id) {
    @selected = @fight.place_of(id)
  }
}

// Puts the fight back as it was before the latest change, with any effects that the change ended.
pub fn App.undo(edit self) {
  claim if (old @history).value.last() is some(undone) {
    identical(@fight, undone.before)
      and identical(@history.value, (old @history).value[..old @history.size - 1])
  } else {
    identical(@fight, old @fight)
  }

  latest = @history.value.last() else return @warning.add("There's nothing to undo.")
  @announce([Announcement { kind: :undoing, text: "Undone: {latest.headline}" }])
  @replace_fight(latest.before)
  @history.edit_value(history => { _ = history.pop() })
}

fn App.announce(edit self, lines: [Announcement]) {
  @fresh_lines = lines.size
  @log.edit_value(log => log.extend(lines))
}

// The highlight stays on the same combatant if that's still here, or else near where it was.
fn App.replace_fight(edit self, take fight: Encounter) {
  @selected = if @selected_combatant() is some(id) and fight.combatants.has(id) {
    fight.place_of(id)
  } else {
    max(min(@selected, fight.order.size - 1), 0)
  }

  @marked.retain(id => fight.combatants.has(id))
  @fight = fight
}

// Ends the turn that's under way, or else begins the next. These are two steps so that the order
// can still change, and whoever is up can delay, before anything ends at the start of a turn.
pub fn App.advance(edit self) {
  @perform(selects_turn: true, (edit fight) => {
    if fight.acting is some(id) {
      fight.end_turn()
      "{fight.name_of(id)}'s turn ends."
    } else {
      fight.begin_turn()
      "{acting_name(fight)}'s turn begins."
    }
  })
}

pub fn App.delay(edit self) {
  @perform(selects_turn: true, (edit fight) => {
    id = fight.delay()
    "{fight.name_of(id)} delays."
  })
}

pub fn App.step_in(edit self, id: Id<Combatant>) {
  @perform(selects_turn: true, (edit fight) => {
    fight.step_in(id)
    "{fight.name_of(id)} steps in, and the delayed turn begins."
  })
}

pub fn App.ready(edit self) {
  @perform((edit fight) => {
    fight.ready()
    "{acting_name(fight)} readies an action."
  })
}

pub fn App.trigger(edit self, id: Id<Combatant>) {
  @perform((edit fight) => {
    fight.trigger(id)
    "{fight.name_of(id)} takes the readied action."
  })
}

pub fn App.move(edit self, id: Id<Combatant>, direction: Direction) {
  @perform((edit fight) => {
    fight.move(id, direction)
    "{fight.name_of(id)} moves {direction.name} to place {fight.place_of(id) + 1}."
  })
}

fn acting_name(fight: Encounter) -> Str {
  fight.name_of(fight.acting else panic("a turn is under way"))
}

pub fn App.apply(edit self, casting: Casting) {
  claim encounter.goes_on_each_target_once(old @fight, @fight, casting)
  claim encounter.ends_just_concentrations_of((old @fight).broken_by(casting), old @fight, @fight)
  claim @history.size == old @history.size + 1 and @marked.is_empty()

  @close_dialog()
  @clear_marks()
  @perform(losers: @fight.broken_by(casting), (edit fight) => {
    fight.apply(casting)  // allow(slow-guard): it checks each target once, and only at Enter
    news.of_casting(fight, casting)
  })
}

pub fn App.break_concentration(edit self, id: Id<Combatant>) {
  claim encounter.ends_just_concentrations_of([id], old @fight, @fight)

  @perform((edit fight) => {
    before = fight
    fight.break_concentration(id)
    news.of_loss(before, id)
  })
}

pub fn App.dismiss(edit self, id: Id<Effect>) {
  claim every other: Id<Effect> {
    @fight.effects.has(other) == ((old @fight).effects.has(other) and other != id)
  }

  @close_dialog()
  @perform((edit fight) => {
    headline = "{fight.effects.at(id).name} is dismissed."
    fight.dismiss(id)
    headline
  })
}

// Asks which of the selected combatant's effects to adjust, if there's any to choose.
pub fn App.ask_to_adjust(edit self, adjustment: Adjustment) {
  if @selected_combatant() is some(id) and not @fight.adjustable_effects(id).is_empty() {
    @open(:adjusting(id, adjustment))
  } else {
    @warning.add("Select a combatant with an effect that's counted in rounds.")
  }
}

pub fn App.adjust(edit self, id: Id<Effect>, adjustment: Adjustment) {
  claim if encounter.may_adjust(old @fight, id, adjustment) {
    encounter.moves_by_a_round(old @fight, @fight, id, adjustment)
      and @history.size == old @history.size + 1
  } else {
    identical(@fight, old @fight) and identical(@log, old @log) and not @warning.is_empty()
  }

  claim encounter.changes_no_other_effect(old @fight, @fight, id)

  @close_dialog()
  @perform((edit fight) => {
    headline = "{news.title(fight, fight.effects.at(id))} is {adjustment.participle} by a round."
    fight.adjust(id, adjustment)
    headline
  })
}

pub fn App.remove(edit self, id: Id<Combatant>) {
  @perform((edit fight) => {
    headline = "{fight.name_of(id)} leaves the encounter."
    fight.remove(id)
    headline
  })
}

// Adds the combatant that was typed, as in "Goblin 12". The dialog stays open for the next one,
// until an empty line closes it.
pub fn App.add_typed(edit self) {
  if unicode.trim(@typed).is_empty() { return @close_dialog() }
  (name, initiative) = roster.parse_line(@typed)
    else return @warning.add("Type a name and then a whole number, as in Goblin 12.")

  @add(name, initiative)
  @typed.clear()
}

pub fn App.add(edit self, name: Str, initiative: Int) {
  claim @fight.order.size == old @fight.order.size + 1
  claim @history.size == old @history.size + 1

  @perform((edit fight) => {
    newcomer = fight.add(unused_name(fight, name), initiative)
    "{fight.name_of(newcomer)} joins at initiative {initiative}."
  })
}

// A name that's taken gets a number, so that an announcement can only mean one combatant.
fn unused_name(fight: Encounter, wanted: Str) -> Text {
  taken = Set.of(fight.combatants.values.map(combatant => unicode.name_key(combatant.name)))
  var name = "{wanted}", number = 1
  while taken.has(unicode.name_key(name)) {
    number += 1
    name = "{wanted} {number}"
  }

  name
}
