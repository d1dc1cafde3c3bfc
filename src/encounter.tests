import ./effect { Lasts }

fn Encounter.names(self) -> Text { @order.map(id => "{@name_of(id)}").join(" ") }

// Al, Bo and Cy, in that order, before the first turn.
fn trio() -> (Encounter, Id<Combatant>, Id<Combatant>, Id<Combatant>) {
  var fight = Encounter.new()
  al = fight.add("Al", 30)
  bo = fight.add("Bo", 20)
  cy = fight.add("Cy", 10)
  (fight, al, bo, cy)
}

// Plays whole turns, and returns who took each and in which round, as in "Al1 Bo1".
fn Encounter.play(edit self, turns: Int) -> Text {
  var taken = List<Text>()
  for _ in 0..turns {
    @begin_turn()
    taken.push("{@name_of(@acting else panic("a turn has begun"))}{@round}")
    @end_turn()
  }

  taken.join(" ")
}

// Casts on one target, and returns the new effect.
fn Encounter.put(
  edit self,
  name: Str,
  caster: Id<Combatant>,
  target: Id<Combatant>,
  lasts: Lasts,
) -> Id<Effect> {
  @apply(Casting { name, caster, targets: [target], lasts, concentrates: false })
  @effects.id_at(@effects.size() - 1)
}

test "the order goes by initiative, and a tie goes to whoever was added first" {
  var fight = Encounter.new()
  for (name, initiative) in [("Bo", 10), ("Di", -1), ("Al", 20), ("Cy", 10)] {
    _ = fight.add(name, initiative)
  }

  expect fight.names() == "Al Bo Cy Di"
}

test "turns go down the order, round after round" {
  var (fight, _, _, _) = trio()
  expect fight.play(7) == "Al1 Bo1 Cy1 Al2 Bo2 Cy2 Al3"
}

test "a newcomer acts in this round only if its place is still to come" {
  var (fight, _, _, _) = trio()
  _ = fight.play(2)
  _ = fight.add("Early", 25)
  _ = fight.add("Late", 15)
  expect fight.play(4) == "Late1 Cy1 Al2 Early2"
}

test "a turn needs a combatant, and can't begin or end twice" {
  var fight = Encounter.new()
  expect fight.begin_turn() fails :nobody_here
  _ = fight.add("Al", 1)
  expect fight.end_turn() fails :between_turns
  fight.begin_turn()
  expect fight.begin_turn() fails :turn_under_way
}

test "an effect ends as its caster's next turn begins, and not when the turn before it ends" {
  var (fight, al, bo, _) = trio()
  fight.begin_turn()
  frost = fight.put("Ray of Frost", al, bo, :until_start(:caster))
  fight.end_turn()
  expect fight.play(2) == "Bo1 Cy1" and fight.effects.has(frost)
  fight.begin_turn()
  expect not fight.effects.has(frost)
}

test "a reaction ends at its caster's next turn, even in the same round" {
  var (fight, _, bo, _) = trio()
  fight.begin_turn()
  shield = fight.put("Shield", bo, bo, :until_start(:caster))
  fight.end_turn()
  expect fight.effects.has(shield)
  fight.begin_turn()
  expect not fight.effects.has(shield)
}

test "the end of the next turn isn't the end of this one" {
  var (fight, al, bo, _) = trio()
  fight.begin_turn()
  bolt = fight.put("Guiding Bolt", al, bo, :until_end(:caster))
  fight.end_turn()
  _ = fight.play(2)
  fight.begin_turn()
  expect fight.effects.has(bolt)
  fight.end_turn()
  expect not fight.effects.has(bolt)
}

test "rounds are counted in the caster's turns" {
  var (fight, al, bo, _) = trio()
  _ = fight.play(1)
  bless = fight.put("Bless", al, bo, :rounds(2))
  forever = fight.put("Curse", al, bo, each(Lasts.until_ended, Lasts.rounds(Int.max_value())))
  expect fight.play(5) == "Bo1 Cy1 Al2 Bo2 Cy2" and fight.effects.has(bless)
  fight.begin_turn()
  expect not fight.effects.has(bless) and fight.effects.has(forever)
}

test "an effect that's timed by its target is held until its caster has begun a turn" {
  var (fight, al, bo, _) = trio()
  _ = fight.play(1)
  mockery = fight.put("Mockery", al, bo, each(Lasts.until_start(:target), Lasts.until_end(:target)))
  expect fight.play(2) == "Bo1 Cy1" and fight.effects.at(mockery).is_time_up(fight.combatants)
  fight.begin_turn()
  expect not fight.effects.has(mockery)
}

test "an effect that's timed by its target ends on time if its caster goes first" {
  var (fight, al, bo, _) = trio()
  grasp = fight.put("Grasp", al, bo, :until_start(:target))
  mockery = fight.put("Mockery", al, bo, :until_end(:target))
  expect fight.play(1) == "Al1" and fight.effects.size() == 2
  fight.begin_turn()
  expect not fight.effects.has(grasp) and fight.effects.has(mockery)
  fight.end_turn()
  expect not fight.effects.has(mockery)
}

test "a caster who delays keeps its effect until it steps in" {
  var (fight, al, bo, _) = trio()
  _ = fight.play(3)
  frost = fight.put("Ray of Frost", al, bo, :until_start(:caster))
  expect fight.delay() == al
  expect fight.play(1) == "Bo2" and fight.effects.has(frost)
  fight.step_in(al)
  expect not fight.effects.has(frost) and fight.names() == "Bo Al Cy"
  fight.end_turn()
  expect fight.play(4) == "Cy2 Bo3 Al3 Cy3"
}

test "a delay that's never taken up lasts until the combatant's place comes round" {
  var (fight, al, bo, _) = trio()
  frost = fight.put("Ray of Frost", al, bo, :until_start(:caster))
  _ = fight.delay()
  expect fight.play(2) == "Bo1 Cy1" and fight.effects.has(frost)
  expect fight.play(1) == "Al2" and not fight.effects.has(frost)
  expect fight.step_in(al) fails :not_delaying
}

test "stepping in after the last turn still belongs to that round" {
  var (fight, al, _, _) = trio()
  _ = fight.delay()
  _ = fight.play(2)
  fight.step_in(al)
  expect fight.round == 1
  fight.end_turn()
  expect fight.play(3) == "Bo2 Cy2 Al2"
}

test "stepping in early in the next round uses up that round's turn" {
  var (fight, _, _, cy) = trio()
  _ = fight.play(2)
  _ = fight.delay()
  expect fight.play(1) == "Al2"
  fight.step_in(cy)
  fight.end_turn()
  expect fight.play(4) == "Bo2 Al3 Cy3 Bo3"
}

test "everyone can delay at once" {
  var (fight, _, _, _) = trio()
  for _ in 0..3 { _ = fight.delay() }
  expect fight.play(3) == "Al2 Bo2 Cy2"
}

test "nobody delays or steps in during a turn" {
  var (fight, al, _, _) = trio()
  _ = fight.delay()
  fight.begin_turn()
  expect fight.delay() fails :too_late_to_delay
  expect fight.step_in(al) fails :turn_under_way
}

test "an effect follows its caster down the order" {
  var (fight, al, bo, _) = trio()
  fight.begin_turn()
  frost = fight.put("Ray of Frost", al, bo, :until_start(:caster))
  for _ in 0..2 { fight.move(al, :down) }
  fight.end_turn()
  expect fight.play(4) == "Bo1 Cy1 Bo2 Cy2" and fight.effects.has(frost)
  fight.begin_turn()
  expect fight.acting == al and not fight.effects.has(frost)
}

test "an effect follows its caster up the order, and the caster isn't passed over" {
  var (fight, _, _, cy) = trio()
  _ = fight.play(1)
  shield = fight.put("Shield", cy, cy, :until_start(:caster))
  for _ in 0..2 { fight.move(cy, :up) }
  expect fight.effects.has(shield)
  expect fight.play(1) == "Cy1" and not fight.effects.has(shield)
  expect fight.play(3) == "Bo1 Cy2 Al2"
}

test "a newcomer is placed by the order as it now stands" {
  var (fight, _, _, cy) = trio()
  for _ in 0..2 { fight.move(cy, :up) }
  _ = fight.add("Di", 25)
  expect fight.names() == "Cy Al Di Bo"
}

test "a newcomer isn't passed over for landing above someone who went and was moved down" {
  var (fight, al, _, cy) = trio()
  _ = fight.add("Di", 5)
  _ = fight.play(1)
  for _ in 0..2 { fight.move(al, :down) }
  fight.remove(cy)

  // Bo is either up or acting, so the round hasn't come down to 15.
  is_bo_acting = each(false, true)
  if is_bo_acting { fight.begin_turn() }
  _ = fight.add("New", 15)
  expect fight.names() == "Bo New Al Di"
  if not is_bo_acting { fight.begin_turn() }
  fight.end_turn()
  expect fight.play(3) == "New1 Di1 Bo2"
}

test "nobody moves off either end" {
  var (fight, al, _, cy) = trio()
  expect fight.move(al, :up) fails :nobody_to_pass
  expect fight.move(cy, :down) fails :nobody_to_pass
}

test "removing whoever is acting doesn't begin or skip the next turn" {
  var (fight, al, bo, _) = trio()
  fight.begin_turn()
  shield = fight.put("Shield", bo, bo, :until_start(:caster))
  fight.remove(al)
  expect fight.acting is none and fight.effects.has(shield)
  expect fight.play(3) == "Bo1 Cy1 Bo2"
}

test "a newcomer isn't taken for the combatant whose room it reuses" {
  var (fight, al, _, _) = trio()
  fight.remove(al)
  expect fight.add("Al", 30) != al and not fight.combatants.has(al)
}
