# Encounter Condition Tracker
A full-screen terminal program for running a tabletop fight. Type a few letters to put a condition
or a spell on a combatant. The tracker shows what's active and announces each effect as it ends, at
the right moment even when its caster delays or moves in the order. The encounter isn't saved.

    stet build
    tmp/main

## Keys
| Key | What it does |
|-|-|
| `n` | Adds combatants, one on each line, as in `Goblin 12`. An empty line or Esc finishes. |
| Up, Down | Select a combatant. The side panel shows what's on it and what it sustains. |
| Space | Begins the turn of whoever is up (▷), or ends the turn that's under way (▶). |
| `a` | Applies an effect to the selected combatant. Pick the effect, its caster and its duration. |
| `e` | Ends an effect on or from the selected combatant, as after a saving throw. |
| `d`, `s` | Between turns, whoever is up delays, or the selected combatant steps in from its delay. |
| `r`, `t` | Whoever is acting readies an action, or the selected combatant takes the one it readied. |
| `<`, `>` | Move the selected combatant up or down the order. |
| `x` | Removes the selected combatant. |
| `u` | Undoes the last change, as far back as you like. |
| `[`, `]` | Scroll the announcements. |
| Tab | Switches Up and Down between the order and the side panel. |
| `q` | Quits. |

In each list, type a few letters or use the arrows, and press Enter. An effect can have any name,
and its duration can be a number of rounds, typed as `3`, `3r` or `for 3 rounds`.

## Try it
1. Press `n`. Enter `Wizard 18`, `Orc 12` and an empty line.
2. Press Space to begin the wizard's turn, and Down to select the orc.
3. Press `a`, type `rof`, and press Enter three times. Ray of Frost is on the orc.
4. Press Space three times. The wizard is up for round 2.
5. Press `d` to delay, and Space twice for the orc's turn. The frost is still there.
6. Press Up and `s`. The wizard steps in, and "Wizard's Ray of Frost on Orc ends."

## What's proved
These hold for every change that can be made to an encounter (src/encounter.stet):
- An effect that lasts until the start of its caster's next turn ends exactly as that turn begins,
  and no effect ends before its caster has begun a later turn. The exceptions are the next two.
- Removing a combatant ends every effect that it cast or bore, and no other.
- Ending an effect by hand ends just that one.
- Every active effect has one caster and one target, and both are in the encounter.
- Nobody gets two turns in a round, and no new round starts while someone is still owed a turn,
  unless they chose to delay. Whether a newcomer is owed one in the round it joins is only tested.

And at the question of how long an effect lasts (src/dialogs.stet):
- Once a digit is typed, no number of rounds is offered but the one that was typed. That each way of
  writing a count is understood, and that Enter applies what's offered, are only tested.

## What's only tested
The exact moment at which the other durations end, places in the order, readied actions, undo, and
that each ending is announced once are compared with a plain model on random fights. The search,
the keys and the screen have example tests, and the screen also gets random keys. That the screen
only names combatants who are present is checked at run time.
