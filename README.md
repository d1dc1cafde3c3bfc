# Encounter Condition Tracker
This is a full-screen terminal program for a game master who is running a tabletop fight. You type a
few letters to put a condition or a spell on a combatant. The tracker shows what's active, and it
announces each effect as it ends. It does so at the right moment even when the effect's caster
delays or moves in the order. The encounter isn't saved.

To build the program and start it, run these commands:

    stet build
    tmp/main

## Try it
In this fight, a wizard casts a spell that lasts until its next turn, and then delays that turn.

1. Press `n`. Type `Wizard 18` and Enter, then `Orc 12` and Enter, and then Enter again.
2. Press Space to begin the wizard's turn, and Down to select the orc.
3. Press `a`, type `rof`, and press Enter three times. Ray of Frost is on the orc.
4. Press Space three times. The wizard is up for round 2.
5. Press `d` to delay, and Space twice for the orc's turn. The frost is still there.
6. Press Up and `s`. The wizard steps in, and "Wizard's Ray of Frost on Orc ends."

## Running a fight
| Key | What it does |
|-|-|
| `n` | Adds combatants, one on each line, as in `Goblin 12`, or a pasted roster of such lines. An empty line or Esc finishes. |
| Up, Down | Select a combatant. The side panel shows what's on it and what it sustains, which is every effect that it cast. |
| Space | Begins the turn of whoever is up (▷), or ends the turn that's under way (▶). |
| `m`, Esc | Mark or unmark the selected combatant (`*`), or clear all marks. |
| `a` | Applies an effect to whoever is marked, or else to the selected combatant. Pick the effect, its caster and its duration. |
| `e` | Ends an effect on or from the selected combatant, as after a saving throw. |
| `+`, `-` | Lengthen or shorten an effect on or from the selected combatant by a round, if it was given a number of rounds. |
| `c` | The selected combatant loses concentration, as after a failed save. |
| `d`, `s` | Between turns, whoever is up delays, or the selected combatant steps in from its delay. |
| `r`, `t` | Whoever is acting readies an action, or the selected combatant takes the one it readied. |
| `<`, `>` | Move the selected combatant up or down the order. |
| `x` | Removes the selected combatant. |
| `u` | Undoes the last change, as far back as you like. |
| `[`, `]` | Scroll the announcements. |
| Tab | Switches Up and Down between the order and the side panel. In the duration question, it switches concentration on or off. |
| `q`, Ctrl-C | Quit. If there are combatants they ask first, and `y` or Ctrl-C confirms. |

In each list, type a few letters or use the arrows, and press Enter. Space, `d` and `s` select
whoever is then acting or up, and the order scrolls to show them.

The mouse works too. Click a combatant to select it, or a list's row to highlight it for Enter. The
wheel scrolls the announcements.

## Fine points
NOTES.md has the rules that this page leaves out.

**Castings and concentration.** One trip through `a` is a casting, which gives each target an effect
of its own. A caster concentrates on one casting at a time. It loses that at `c`, when it casts
again with concentration on, or when it's stunned, paralyzed or the like. The duration question
names what would end. To add a forgotten target, cast the same spell again before the caster's next
turn. At `e`, `+` and `-`, an effect that its caster is concentrating on says "(concentration)".

**Lengthening and shortening.** `+` and `-` change one effect, and leave the rest of its casting
alone. An effect whose last round is taken off runs out. No effect may run out before its caster has
begun a later turn, so until then `-` refuses to take its last round, and `e` is the way to end it.

**Effects' names.** An effect can have any name. At `a`, a name that the tracker doesn't know is the
last row, as it was typed. Such an effect, even `Paralysed` for Paralyzed, has none of a known
effect's rules. It doesn't get that effect's suggested duration or concentration, and it
incapacitates nobody.

**Searches.** A duration can be a number of rounds, typed as `3`, `3r` or `for 3 rounds`. Other
durations are found by the beginnings of their words, as in `end orc`. A count needs digits, so
`ten` isn't ten rounds, though it does find the turns of a combatant named Tenser. At `e`, `+` and
`-`, the whole name of an effect, a caster or a target puts its rows first.

**Rosters.** A roster from a spreadsheet has the initiative as its last column. If any other column
is a whole number, such as hit points, nobody is added. A roster needs a terminal that marks pastes,
as most do. In any other, its lines arrive as typed keys, so their columns aren't checked, a blank
line closes the question, and the lines after that run as commands.

## What's proved
The compiler proves these rules of the tracker's actions, for every fight. The proofs don't rule out
a panic, which cancels the key that caused it.

**When effects run out** (src/encounter.stet)
- An effect that lasts until the start or the end of its caster's next turn runs out exactly then.
- An effect of N rounds runs out as its caster begins the Nth turn after it was applied, or when `-`
  takes off its last round.
- An effect that's timed by its target's next turn runs out exactly at that turn's start or end. But
  if its caster hasn't begun a new turn by then, it's held until the caster does.
- An effect that lasts until it's ended by hand never runs out.
- No effect runs out until its caster has begun a new turn since applying it.
- Lengthening or shortening changes the chosen effect by exactly one round, and changes nothing
  else. It's refused only if the count wouldn't fit in 64 bits, or it would break the rule above.

**What else ends an effect** (src/encounter.stet). Apart from undoing its casting, only these do,
and they act at once.
- Removing a combatant ends every effect on it or from it, and no other.
- Ending an effect by hand ends just that one.
- Losing concentration ends every effect of that casting, and no other.

**Castings** (src/encounter.stet and src/app.stet)
- A casting's targets are whoever is marked, or else the selected combatant. Each gets one new
  effect, and nobody else gets any.
- Every active effect has one caster and one target, and both are in the encounter.
- A combatant concentrates on one casting at most. The same spell, cast again with concentration on
  before the caster's next turn, joins that casting and counts as part of it.
- A casting with concentration on ends its caster's earlier concentration, and one that
  incapacitates ends its targets'. It never ends itself, or a casting that it joins.

**Turns and the order** (src/encounter.stet)
- The order lists everyone once, by initiative. Joining, moving and stepping in each put the
  combatant where NOTES.md says, and leave the others in order.
- Nobody gets two turns in a round, and nobody misses one unless they chose to delay.
- A newcomer gets a turn in the current round, unless the round has passed its place. That's when
  everyone above it has finished or delayed, and whoever is just below it has gone too.
- A readied action lasts until it's taken, or its owner's next turn begins.

**Announcements, undo, marks and the selection** (src/app.stet)
- Each effect that ends is announced exactly once, no other is said to end, and no announcement is
  erased. Undoing a casting doesn't count as ending its effects.
- Every change to the fight can be undone, and undo puts the fight back exactly as it was. One undo
  takes back a whole casting, lengthening or shortening, with whatever it ended.
- If lengthening or shortening is refused, there's a warning and no announcement.
- A mark stays until it's switched off or cleared, a casting is applied or its combatant leaves.
  Undo brings no mark back.
- After a turn begins, ends or is delayed, whoever is acting or up is selected, unless that came of
  an undo or a removal. An action that's refused leaves the selection alone.

**Lists and typing** (src/dialogs.stet, src/duration.stet and src/search.stet)
- Choosing a row acts on the effect, the caster or the duration that the row names, and keeps what
  was chosen before it. If two rows read the same, the proof doesn't say which is acted on.
- The lists at `+` and `-` adjust only an effect on or from their combatant that was given a number
  of rounds.
- The duration question names each concentration that Enter would end, and no other.
- A combatant whose whole name is typed as the caster is offered first.
- At `e`, `+` and `-`, if the whole name of a row's effect, caster or target is typed, the first row
  has that name, or was itself typed in full.
- If a duration is typed with a digit in it, no number of rounds is offered or applied but the one
  that was typed.
- Text that's read as a count offers just that many rounds, or nothing if it's out of range. A
  duration that's read as beginning with a number lasts exactly that many rounds, or isn't applied.
- If what's typed isn't read as a count, a duration is offered or applied only if each typed word
  begins one of its words.
- A pasted roster adds one combatant for each of its lines, or nobody if any line can't be read or
  is found to have a number before its last column.

## What's only tested
These things are tested, and aren't proved:
- Each key calls for the right action, on the selected combatant, and does nothing else. The screen
  never bypasses the actions by replacing all of its state.
- Everything on the screen is worded and drawn as it should be, including the time that an effect is
  said to have left. That the screen only names combatants and effects that are present is also
  checked at run time.
- The announcements other than endings are right, such as those of castings, adjustments and lost
  concentration.
- The right effects incapacitate, the right ones start with concentration on, and Tab switches that.
- A combatant's initiative number is right after it has joined, and no two combatants have the same
  name.
- Beyond the proved rules, each list offers the right rows in the right order, and typing moves the
  highlight to the first.
- A count is recognized as one, and so is any other text that begins with a number. Every duration
  whose words were begun is offered, and there's a hint when none is.
- A paste is split into its lines that aren't blank, each name and initiative is read, and a number
  before the last column is found.
- No key quits a fight unless "Quit?" is showing.

Random fights, short and long, are compared with a plain model (src/model.tests). They're played
directly, and also by keys alone, by a player who finds each row by reading the screen
(src/player.tests). That tests what each key does to the fight, the time that an effect is said to
have left, which rows say "(concentration)", and the announcements of castings, added or removed
rounds, lost concentration, held effects, lost readied actions and new rounds. It also tests that
two of a caster's effects that are said to have the same time left run out together, unless one is
lengthened or shortened.

A list's highlighted row is tested to show in full on screens from 60 columns by 10 rows, with names
of up to 20 characters, and so is what a casting would end, if need be by Page Down. From 50 by 7,
every ending is tested to be readable in the log, and whoever is acting or up to be in view after
each turn. Random rosters are pasted, and compared with entering the same lines, and random columns
are tested to give the right warning.

Quitting is tested with each key of an English keyboard, with any modifiers and in every question,
and with random runs of keys. The mouse, the rest of the search's ranking, the rest of the layout
and scrolling have example tests, and the screen also gets random keys at random sizes.
