# Notes

## Rules that must always hold
1. An effect that lasts until the start of its caster's next turn ends at the moment that turn
   begins, wherever the caster now sits in the order. Delaying doesn't begin a turn.
2. No effect runs out before its caster has begun a later turn than the one in which it was applied.
   Removing its caster or target, ending it by hand or losing concentration on it isn't running out,
   and ends it at once.
3. When a combatant is removed, every effect that it cast ends, with concentration or without.
4. Every active effect has one target and one caster, and both are in the encounter.
5. Every effect that ends is announced, once.
6. However the order shifts, nobody gets two turns in a round, and nobody is passed over unless they
   chose to delay.
7. If a number of rounds is typed, the effect gets exactly that number, or isn't applied. A count is
   a whole number, which may have `for` before it and any beginning of `rounds` after it, in either
   case and with any spaces around those parts. Any other text that begins with a number, after any
   `for`, signs and spaces, offers nothing, even if the number is in a combatant's name. Nor does a
   count below 1 or beyond 64 bits.
8. A pasted roster adds everyone on it, or nobody. It adds nobody if any line has a whole number as
   a column before its last, even one that's signed or too large for an initiative.
9. After Space, `d` or `s` begins, ends or delays a turn, whoever is acting or up is selected and on
   the screen.
10. A combatant concentrates on one casting at most. When it loses concentration, every effect of
    that casting ends, and no other.
11. Applying a casting ends just the concentrations that its question named.
12. A casting goes on each of its targets once, and one undo takes it all back, with whatever it
    ended.
13. Lengthening or shortening changes only the chosen effect, and never by more than one round. One
    undo takes that back, with any ending that it brought.
14. While there are combatants, no key quits unless "Quit?" is showing.
15. A whole name comes first, ignoring case and the spaces around it. In every list, a row that's
    typed in full leads, unless it's the offer of a new effect. At `e`, `+` and `-`, the rows whose
    effect, caster or target is typed in full come next, and then the rest. Each group stays as the
    search ranks it, and the first row is highlighted.
16. A duration that's searched for is offered and applied only if each typed word begins one of its
    words, ignoring case but not accents. Only spaces separate words, so `orc` doesn't find
    Half-Orc. A search with a digit in it finds the turns of Goblin 2, but no duration in rounds.

## Other rules
### Combatants
- In a combatant's line, a tab or a no-break space counts as a space, even inside the name. The Tab
  key types nothing.
- A name that's taken, in any case, gets a number, as in Goblin 2.
- At `n`, a paste is a roster if two or more of its lines aren't blank. Any other waits for Enter,
  and its columns aren't checked. Lines end in LF, CR or both, and tabs separate columns. Blank
  columns don't count, nor do spaces around a column. The lines are added at once and in order, each
  with its own announcement and undo. If they're refused, the warning quotes the first bad line, and
  one with both faults is said not to be a name and a whole number. Either way the question stays
  open, with whatever was typed in it.

### Turns and the order
- A tie in initiative goes to whoever was added first.
- Moving a combatant doesn't change whether it has gone in this round. One that hasn't, and is moved
  above the turn that's under way, goes next.
- A combatant that moves or steps in takes the initiative of the last one that it passes.
- A turn that has begun can't be delayed, except by undoing its start. A delayed turn is lost if the
  combatant's place comes round first, and it's then up as usual.
- Stepping in puts a combatant just before whoever was up, for later rounds too. After a round's
  last turn it still counts as that round. In the next round it uses up that round's turn.
- A readied action isn't a turn, and doesn't move anyone.
- Removing whoever is acting leaves the fight between turns.

### Castings
- The suggested caster is whoever is acting, or between turns the selected combatant. The suggested
  durations follow fifth-edition D&D where it gives one in turns or minutes.
- Whenever no duration is offered, the question says how to write a count, and Enter leaves it open.
- One line announces a casting, with its targets in initiative order. With several targets, titles
  say "3 targets", and every list says "each target's next turn". Each effect is timed by its own
  target.
- Applying an effect again adds a second one, with its own duration.
- If an effect's time is up but it's held for its caster's turn, that's announced. While it may be
  held, its time left says so.

### Concentration
- Concentration starts on only for Bane, Banishment, Barkskin, Bless, Blur, Confusion, Entangle,
  Faerie Fire, Fear, Fly, Greater Invisibility, Haste, Heroism, Hex, Hideous Laughter, Hold Monster,
  Hold Person, Hunter's Mark, Hypnotic Pattern, Invisibility, Polymorph, Shield of Faith, Silence,
  Slow, Spirit Guardians, True Strike and Web.
- The effects that incapacitate are Banishment, Hideous Laughter, Hold Monster, Hold Person,
  Hypnotic Pattern, Incapacitated, Paralyzed, Petrified, Sleep, Stunned, Stunning Strike and
  Unconscious. Their targets lose concentration, but may still cast.
- A caster is concentrating while any effect that it cast with concentration on is active.
- A casting that joins another may spell its name in another case. It keeps its own effects,
  duration and undo, and the concentration keeps the first one's spelling.
- Each lost concentration is announced once, in initiative order, after any casting's line and
  before the endings. One that stops in any other way, as when its caster is removed, gets no line.
- If the screen is too small for every concentration that a casting would end, the question says
  how many there are, and Page Up and Page Down scroll them.
- The search at `e`, `+` and `-` ignores the word "(concentration)".

### Lengthening and shortening
- `+` and `-` work during a turn and between turns, and ignore the marks. They offer an effect even
  in its last round, and are refused if there's none to offer.
- The count that has to fit in 64 bits includes the rounds that have passed.
- Enter closes the list even if the change is refused. The warning for a last round points to `e`.

### The selection, undo and quitting
- After a change by any key but Space, `d` or `s`, undo included, the selection stays on the same
  combatant, or near its place if that one is gone.
- When the selection moves on with the turn, Up and Down go back from the side panel to the order.
- Marking isn't announced or undone. A mark goes if an undo takes its combatant away.
- Undo adds a line to the announcements. An effect that it brings back is announced again when it
  next ends.
- Ctrl-C cancels any question but "Quit?", as Esc does, before it asks. Quitting by Ctrl-C exits
  with status 130, and by `q` or `y` with 0.
