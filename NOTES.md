# Notes

## Open questions about the spec
- At `e`, `+` and `-`, which goes first if what's typed is one row in full, and also the whole name
  of another row's effect, caster or target? It takes a name such as "Cleric's Bless on Orc". The
  owner asks both that a whole name highlights its row and that a row typed in full "still leads".
  For now the row that's typed in full leads, and the other is next.

## Rules that must always hold
1. An effect that lasts until the start of its caster's next turn ends at the moment that turn
   begins, wherever the caster now sits in the order.
2. No effect runs out before its caster has begun a later turn than the one in which it was applied.
3. When a combatant is removed, every effect that it cast ends.
4. Every active effect has one target and one caster, and both are in the encounter.
5. Every effect that ends is announced, once.
6. However the order shifts, nobody gets two turns in a round, and nobody is passed over unless they
   chose to delay.
7. If a number of rounds is typed, the effect gets exactly that number, or isn't applied. That goes
   for any duration that begins with a number, after any `for`, sign and spaces.
8. A pasted roster adds everyone on it, or nobody. It adds nobody if any line has a whole number as
   a column before its last.
9. After Space, `d` or `s` begins, ends or delays a turn, whoever is acting or up is selected and on
   the screen.
10. A combatant concentrates on one casting at most. When it loses concentration, every effect of
    that casting ends, and no other.
11. Applying a casting ends just the concentrations that its question named.
12. A casting goes on each of its targets once, and one undo takes it all back, with whatever it
    ended.
13. Lengthening or shortening changes only the chosen effect, and never by more than one round. One
    undo takes that back, with any ending that it brought.
14. While there are combatants, no key quits unless "Quit?" is showing.
15. A name that's typed in full at `e`, `+` or `-` highlights a row with that effect, caster or
    target, if there is one. Only a row that's itself typed in full goes before it.
16. A duration that's searched for is applied only if each typed word begins one of its words.

## Other rules
- An effect that's timed by its target's turn is held until its caster has begun a later turn. If
  its time is up sooner, that's announced. While it may be held, its time left says so.
- Removing its caster or target, ending it by hand or losing concentration on it ends an effect at
  once, even a held one. That isn't running out, so rule 2 doesn't hold it.
- Delaying doesn't begin a turn, so effects that wait for that turn last until it does begin.
- A combatant sustains every effect that it cast, with concentration or without.
- A mark follows its combatant through turns and moves, and goes if that combatant leaves, even by
  an undo. Marking isn't announced or undone, and undo brings no mark back.
- One trip through `a` is a casting. Its targets are whoever is marked, or else the selected
  combatant. Applying it clears the marks, and cancelling keeps them.
- Each target gets its own effect, which is timed by that target and can be ended alone. One line
  announces the casting, with the targets in initiative order.
- With several targets, titles say "3 targets", and every list says "each target's next turn".
- Concentration starts on only for Bane, Banishment, Barkskin, Bless, Blur, Confusion, Entangle,
  Faerie Fire, Fear, Fly, Greater Invisibility, Haste, Heroism, Hex, Hideous Laughter, Hold Monster,
  Hold Person, Hunter's Mark, Hypnotic Pattern, Invisibility, Polymorph, Shield of Faith, Silence,
  Slow, Spirit Guardians, True Strike and Web.
- A caster is concentrating while any effect that it cast with concentration on is active. It loses
  concentration at `c`, when it casts again with concentration on, or when it's a target of
  Banishment, Hideous Laughter, Hold Monster, Hold Person, Hypnotic Pattern, Incapacitated,
  Paralyzed, Petrified, Sleep, Stunned, Stunning Strike or Unconscious. It may still cast later.
- A casting with concentration on joins the one that its caster is concentrating on, if it has the
  same name, ignoring case, and the caster hasn't begun a turn since. It keeps its own duration and
  its own undo, and the concentration keeps the first one's spelling.
- A casting never ends itself, or the one that it joins. With concentration off, it joins nothing.
- Each lost concentration is announced once, in initiative order, after any casting's line and
  before the endings. One that stops in any other way, as when its caster is removed, gets no line.
- If the screen is too small for every concentration that a casting would end, the question says
  how many there are, and Page Up and Page Down scroll them.
- An effect of N rounds ends as its caster begins the Nth turn after it was applied. `+` and `-`
  change N by one, and leave its caster, target and concentration as they are.
- `+` and `-` offer the effects on or from the selected combatant that were given a number of
  rounds, even those in their last. With none, they're refused. They work during a turn and between
  turns, and they neither use nor clear the marks.
- At `e`, `+` and `-`, an effect that its caster is concentrating on has "(concentration)" after its
  time left. The search ignores that word, and the side panel and the announcements don't add it.
- An effect whose last round is taken off runs out at once. Until its caster has begun a later turn,
  `-` refuses to take that round off, with a warning that points to `e`.
- Lengthening is refused if N, which includes the rounds that have passed, would go above
  9,223,372,036,854,775,807. Enter closes the list even if the change is refused.
- A count of rounds is a whole number, which may have `for` before it, and `rounds` or any beginning
  of that word after it. Case doesn't matter, nor do spaces around those parts.
- A count of 1 or more that fits in 64 bits offers only that many rounds. Any other text that begins
  with a number, such as `0` or `2 rnds`, offers nothing, even if the number is in a combatant's
  name.
- Any other text offers a duration only if each of its words begins one of the duration's, ignoring
  case but not accents. Only spaces separate words, so `orc` doesn't find Half-Orc. Text with a
  digit offers no duration in rounds, but still finds those that name a combatant such as Goblin 2.
- Whenever no duration is offered, the question says how to write a count, and Enter leaves it open.
- Applying an effect again adds a second one, with its own duration, even if its casting joins the
  first one's.
- In every list, a combatant or any other row whose whole name is what was typed comes first,
  ignoring case and the spaces around it. The offer of a new effect by that name stays last. At `e`,
  `+` and `-`, the rows whose effect, caster or target has that whole name come next, and then the
  rest. Each group stays as the search ranks it.
- The suggested caster is whoever is acting, or between turns the selected combatant. The suggested
  durations follow fifth-edition D&D where it gives one in turns or minutes.
- At `n`, a paste with two or more lines that aren't blank is a roster. Its lines are added at once
  and in order, each with its own announcement and its own undo. They end in LF, CR or both, and
  blank ones are skipped. The question stays open, with whatever was typed in it.
- Tabs separate a roster's columns. Blank columns don't count, nor do spaces around a column. A
  column is a whole number if it's digits after any one sign, even too many for an initiative.
- The warning quotes a roster's first line that isn't a name and an initiative, or that has a number
  before its last column. A line with both faults is said not to be a name and a whole number.
- A paste of one line waits for Enter, and its columns aren't checked.
- In reading a name and an initiative at `n`, a tab or a no-break space counts as a space, even
  inside the name. The Tab key types nothing.
- A tie in initiative goes to whoever was added first.
- A newcomer who lands just above someone who has gone in this round waits for the next round,
  unless someone higher up is acting or is still to go.
- A name that's taken, in any case, gets a number, as in Goblin 2.
- Moving a combatant doesn't change whether it has gone in this round. One that hasn't, and is moved
  above the turn that's under way, goes next.
- A combatant that moves or steps in takes the initiative of the last one that it passes.
- A turn that has begun can't be delayed, except by undoing its start.
- Stepping in puts a combatant just before whoever was up, for later rounds too. After a round's
  last turn it still counts as that round. In the next round it uses up that round's turn.
- A delayed turn is lost if the combatant's place comes round first, and it's then up as usual.
- A readied action isn't a turn, and doesn't move anyone. It's lost when its owner's next turn
  begins, so it outlasts a delay.
- Removing whoever is acting leaves the fight between turns.
- A key that's refused doesn't move the selection. After a change by any key but Space, `d` or `s`,
  undo included, it stays on the same combatant, or near its place if that one is gone.
- When the selection moves on with the turn, Up and Down go back from the side panel to the order.
- Undo adds a line to the announcements, and erases none. Taking back an effect that way isn't an
  ending, and one that undo brings back is announced again when it next ends.
- `q` and Ctrl-C ask "Quit?" if there are any combatants, and otherwise quit at once. Ctrl-C first
  cancels any other question, as Esc does, and at "Quit?" it quits. Quitting by Ctrl-C exits with
  status 130, and by `q` or `y` with 0.
