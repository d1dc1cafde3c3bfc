# Reviews

## 2027-01-07, of fc71f2a
**No bug found.** Everything below was tried on the built program, in a terminal.

- 24 random fights of up to 400 steps were played by keys, and the order, the side panel and the
  lines for endings and adjustments were compared with a separate model. They mixed turns, delays,
  moves, newcomers, removals, marks, concentration, `e`, `+`, `-` and undo. Nothing differed.
- `+` and `-` on an effect's last round, twice over, while its caster delays, at the largest count,
  from the side panel, with a search that matches nothing, and while the screen shrinks to 1 by 1.
- Odd counts and near misses of spells' names. Rosters with Chinese, Arabic, emoji, both spellings
  of an accent, control characters and the extreme initiatives. A paste with no question open.
- A casting on 1,000 combatants, then 200 adjustments (4.5 s in all, 120 MB), removing the caster,
  and undoing that.

### For the owner to decide
These follow SPEC.md or NOTES.md, or fall in a gap that README.md names, but could hurt a user.
Unless it says otherwise, each starts with `Cleric 20`, `Wizard 18`, `Orc 12` and Cleric's turn begun.

1. **A count in words can become another duration.** Choose Slow for Orc, type `ten` as its
   duration, and press Enter. It's put on "until the end of Orc's next turn", with no warning, and
   ends in round 2 and not round 11. `one`, `one turn` and `six` also find turn-based durations, as
   do `r2` and `rnd 2` on a target named Bandit 2. `two` and `ten rounds` find nothing. The
   highlighted row does show what Enter will do. Should rule 7 cover these?
2. **Two rows can read the same and act differently.** Put Bless on Orc twice, the second time with
   concentration off. `e` lists "Cleric's Bless on Orc, for 10 more rounds" twice, and just one of
   them stops the concentration. Or put Bless on Orc for 2 rounds with concentration off, and in
   Cleric's next turn for 1 round. `-` lists two equal rows, and ends one but refuses the other.
3. **`-` refuses a last round until the caster has begun a later turn.** This is the open question
   in NOTES.md. It can last beyond the round of the casting: put Bless on Orc for 1 round, and have
   Cleric delay in round 2. `-` is still refused. `e` does end it.
4. **Another spelling of a known effect has none of its rules.** Put Bless on Orc, and have Orc put
   `Paralysed` on Cleric. That's the only row offered, and Cleric keeps concentrating. `Tasha's
   Hideous Laughter`, and `hunter’s mark` with a curly apostrophe, are also offered only as new
   effects, whose suggested duration is until the start of the caster's next turn.
5. **A roster's last number is always the initiative.** In an empty encounter, paste rows from a
   spreadsheet that has a third column, such as `Goblin` TAB `12` TAB `7`. That adds "Goblin 12" at
   initiative 7. `Goblin 2`, with its initiative left out, adds "Goblin" at 2.
6. **Removing a caster ends conditions that need no upkeep.** Have Cleric put Prone on Orc, and
   remove Cleric. Prone ends, and that's announced.

## 2027-01-07, of 6aa2f42
**No bug found.** This one looked where the review above didn't, again on the built program.

- The mouse, which is on although README.md doesn't mention it: clicks and the wheel in each panel
  and in the questions of a casting. Tab, Shift-Tab, and where Up and Down go after a question, a
  removal or an undo.
- 30 runs of 1,200 random keys, clicks, drags, pastes and resizes. None crashed or reported a panic.
- Ctrl-Z in the middle of a casting, a resize and `fg`. Ctrl-C, no terminal, and a pipe into itself.
- About 90 searches among effects, durations and active effects. The catalog's durations were read
  against fifth-edition D&D, from memory.
- A roster that stalls for 3 s before its bad line, and ones with a header, a byte order mark,
  commas or fractions. A paste of 100 KB as an effect's name (0.6 s to apply and end it).
- Paging through 12 lost concentrations and their 25 announcements at 80 by 12, and resizing while
  the log is scrolled back.
- 400 rounds with a dozen combatants and a spell every turn. A whole turn took 4 ms at first and
  12 ms at the end, in 61 MB.

### For the owner to decide
None of these breaks SPEC.md or NOTES.md, but each could hurt a user. Unless it says otherwise, each
starts with `Cleric 20`, `Wizard 18`, `Orc 12` and Cleric's turn begun.

1. **A whole name at `e`, `+` or `-` can find somebody else first.** Start with `Cleric 20`,
   `Goblin 15` and `Goblin 14`. Have Cleric put Sanctuary on Goblin and Bless on Goblin 2. On Cleric,
   press `e`, type `Goblin` and press Enter. "Cleric's Bless on Goblin 2 ends.", and Sanctuary stays.
   NOTES.md puts a whole name first "in every list", but these rows are effects and not combatants,
   and the highlight shows what Enter will do. Should that rule cover them?
2. **One key can lose the fight for good.** Ctrl-C quits without asking, even in the middle of a
   question, and nothing is saved. It's also the key that many people use to copy. There's no redo
   either: holding `u` takes the fight back to an empty encounter, and `q` then doesn't ask.
3. **An effect's whole name can apply a different effect.** On Orc, press `a`, type `Aid`, and press
   Enter three times. That applies Restrained. `Dead` applies Deafened, and `Hide` applies Hideous
   Laughter. The name as typed is offered, but last, as NOTES.md says.
4. **A casting just after a turn has ended goes on the next combatant, from itself.** End Cleric's
   turn, press `a`, type `hold person`, and press Enter three times: "Wizard puts Hold Person on
   Wizard". Between turns the suggested caster is the selected combatant, which is also the target.
5. **"This turn" finds the next turn.** Choose Slow for Orc, type `end of this turn` as its duration,
   and press Enter. The only row is "until the end of Cleric's next turn", a round later. SPEC.md
   rules out what was typed, but nothing says so. `hour` gives "until the end of Orc's next turn".
6. **A roster can run as commands, if the terminal doesn't mark pastes.** At `n`, send `Imp 3`, a
   blank line and `Axe Beak 18` as plain keys. The blank line closes the question, and the `x`
   removes Cleric. That's announced. A terminal that marks pastes, as most do, isn't affected.
