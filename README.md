# Encounter Condition Tracker
A full-screen terminal program for running a tabletop fight. Type a few letters to put a condition
or a spell on a combatant. The tracker shows what's active and announces each effect as it ends, at
the right moment even when its caster delays or moves in the order. The encounter isn't saved.

    stet build
    tmp/main

## Keys
| Key | What it does |
|-|-|
| `n` | Adds combatants, one on each line, as in `Goblin 12`, or a pasted roster of such lines. An empty line or Esc finishes. |
| Up, Down | Select a combatant. The side panel shows what's on it and what it sustains. |
| Space | Begins the turn of whoever is up (▷), or ends the turn that's under way (▶). |
| `m`, Esc | Mark or unmark the selected combatant (`*`), or clear all marks. |
| `a` | Applies an effect to whoever is marked, or else to the selected combatant. Pick the effect, its caster and its duration. |
| `e` | Ends an effect on or from the selected combatant, as after a saving throw. |
| `+`, `-` | Lengthen or shorten an effect on or from the selected combatant by a round, if it was given a number of rounds. |
| `c` | The selected combatant loses concentration, as after a failed save. |
| `d`, `s` | Between turns, whoever is up delays, or the selected combatant steps in from its delay. |
| `r`, `t` | Whoever is acting readies an action, or the selected combatant takes the one it readied. |
| `<`, `>` | Move the selected combatant up or down the order. |
| `x` | Removes the selected combatant. |
| `u` | Undoes the last change, as far back as you like. |
| `[`, `]` | Scroll the announcements. |
| Tab | Switches Up and Down between the order and the side panel. In the duration question, it switches concentration on or off. |
| `q` | Quits. |

Space, `d` and `s` select whoever is then acting or up, and the order scrolls to show them.

In each list, type a few letters or use the arrows, and press Enter. An effect can have any name,
and its duration can be a number of rounds, typed as `3`, `3r` or `for 3 rounds`.

One trip through `a` is a casting, which gives each target an effect of its own. A caster
concentrates on one casting at a time. It loses that at `c`, when it casts again with concentration
on, or when it's stunned, paralyzed or the like, and the duration question names what would end. To
add a forgotten target, cast the same spell again before the caster's next turn. NOTES.md has the
details.

`+` and `-` change one effect, and leave the rest of its casting alone. An effect whose last round is
taken off runs out. No effect may run out before its caster has begun a later turn, so until then
`-` refuses to take its last round, and `e` is the way to end it.

## Try it
1. Press `n`. Enter `Wizard 18`, `Orc 12` and an empty line.
2. Press Space to begin the wizard's turn, and Down to select the orc.
3. Press `a`, type `rof`, and press Enter three times. Ray of Frost is on the orc.
4. Press Space three times. The wizard is up for round 2.
5. Press `d` to delay, and Space twice for the orc's turn. The frost is still there.
6. Press Up and `s`. The wizard steps in, and "Wizard's Ray of Frost on Orc ends."

## What's proved
These hold for every change that can be made to an encounter (src/encounter.stet):
- An effect that lasts until the start or the end of its caster's next turn ends exactly then. One
  of N rounds ends as its caster begins the Nth turn after it was applied, or as its last round is
  taken off. One that lasts until it's ended by hand never runs out.
- An effect that's timed by its target's next turn ends exactly at that turn's start or end, or if
  its caster hasn't begun a turn by then, as the caster does.
- No effect ends before its caster has begun a later turn. The only exceptions to these three rules
  are the next three.
- Removing a combatant ends every effect that it cast or bore, and no other.
- Ending an effect by hand ends just that one.
- Losing concentration ends every effect of that casting, and no other. A casting ends its caster's
  concentration if it has concentration on, and a target's if it incapacitates, but never itself or
  the one that it joins. Which effects incapacitate is only tested.
- Lengthening or shortening changes the chosen effect's N by exactly one, or ends it if its last
  round is taken off, and changes nothing else. It's refused just if N wouldn't fit in 64 bits, or
  the effect would run out before its caster has begun a later turn.
- A combatant concentrates on one casting at most, counting any that joined it.
- A casting gives each of its targets one new effect, and gives nobody else any.
- Every active effect has one caster and one target, and both are in the encounter.
- The order lists everyone once, by initiative. A newcomer, a move and stepping in each put the
  combatant where NOTES.md says, and leave the others in order. Which initiative a combatant has
  after a move is only tested.
- Nobody gets two turns in a round, and no new round starts while someone is still owed a turn,
  unless they chose to delay. A newcomer is owed one unless everyone above it has finished or
  delayed, and whoever is just below it has gone too.
- A readied action lasts until it's taken, or its owner's next turn begins.

These hold for every action that the screen can take on the fight (src/app.stet). That it never
swaps in a whole new state instead is only tested.
- Each effect that ends gets exactly one line in the announcements, no other effect is said to end,
  and no line is erased. Undoing the change that applied an effect isn't counted as an ending. The
  words that name the effect, and that the line is drawn, are only tested.
- Every change can be undone, and undo puts the fight back exactly as it was.
- A casting is one change, with whatever it ends. Its line, and those that say who loses
  concentration, are only tested.
- Lengthening or shortening is one change, with any ending that it brings. If it's refused, it sets
  a warning and announces nothing. The wording of its line and its warnings is only tested.
- A mark stays until it's switched off or cleared, a casting is applied or its combatant leaves.
  Nothing but marking makes one, so undo brings none back. That it's drawn is only tested.
- After a turn begins, ends or is delayed, whoever is acting or up is selected, unless that came of
  an undo or a removal. An action that's refused leaves the selection alone. That the order scrolls
  to show the selection is only tested.

And in the lists that open over the screen (src/dialogs.stet):
- Choosing a row acts on the effect, the caster or the duration that the row names, and keeps what
  was chosen before it. Which rows are offered, their wording, that the highlight is drawn on the
  row that Enter chooses, and that no two combatants have one name are only tested.
- The lists at `+` and `-` adjust only an effect on or from their combatant that was given a number
  of rounds. Which key opens which, and that none opens with nothing to offer, are only tested.
- A casting's targets are whoever is marked, or else the selected combatant.
- The duration question has a sentence for each concentration that Enter ends, and for no other.
  That those are drawn, which spells start with concentration on, and Tab are only tested.
- A combatant whose whole name is typed as the caster is offered first.
- Once a digit is typed, no number of rounds is offered or applied but the one that was typed.
  What's read as a count offers just that many rounds, or nothing if it's out of range. That each
  way of writing a count is read as one is only tested.
- A duration that begins with a number lasts exactly that many rounds, or isn't applied. Telling
  which text begins with a number is only tested.
- A pasted roster adds as many combatants as it has lines, or nobody if any line can't be read.
  Splitting a paste into lines, and the name and initiative that each gives, are only tested.

The proofs don't rule out a panic, which cancels the key that caused it. That the screen only names
combatants and effects that are present is checked at run time.

## What's only tested
Random fights, short and long, are compared with a plain model (src/model.tests). They're played
directly, and also by keys alone, by a player who finds each row by reading the screen. That tests
what each key does to the fight, the time that an effect is said to have left, and the announcements
of castings, added or removed rounds, lost concentration, held effects, lost readied actions and new
rounds. It also tests that two of a caster's effects that are said to have the same time left run
out together, unless one is lengthened or shortened.

A list's highlighted row is tested to show in full on screens from 60 columns by 10 rows, with names
of up to 20 characters, and so is what a casting would end, if need be by Page Down. From 50 by 7,
every ending is tested to be readable in the log, and whoever is acting or up to be in view after
each turn. Random rosters are pasted, and compared with entering the same lines. The rest of the
search's ranking, the rest of the layout, scrolling and quitting have example tests, and the screen
also gets random keys at random sizes.
