# Notes

## Open questions about the spec
1. **May an effect that's timed by its target's turn end before its caster's next turn?** The spec
   speaks of effects that last until "some creature's next turn", and also says that an effect never
   ends before its caster has begun a later turn. The target usually goes first, so the two clash.
   The "never" wins here: the tracker announces that the effect's time is up, and holds it until its
   caster begins a turn. The game master can end it by hand sooner.
2. **Does that "never" bind the game master too?** It's taken to be about effects running out by
   themselves. Removing the caster or the target ends an effect at once, as the spec's other rules
   need. So does ending it by hand, which the spec doesn't mention, but a saving throw needs.
3. **Has a combatant who delays begun a turn?** It's taken that they haven't, so their effects last
   until they step in. Some games end those effects at the moment of delaying.

## Rules that must always hold
1. An effect that lasts until the start of its caster's next turn ends at the moment that turn
   begins, wherever the caster now sits in the order.
2. No effect runs out before its caster has begun a later turn than the one in which it was applied.
3. When a combatant is removed, every effect that it cast ends.
4. Every active effect has one target and one caster, and both are in the encounter.
5. Every effect that ends is announced, once.
6. However the order shifts, nobody gets two turns in a round, and nobody is passed over unless they
   chose to delay.
