# Reviews

## 2027-01-07, of fc71f2a
**No bug found.** Everything below was tried on the built program, in a terminal.

- 24 random fights of up to 400 steps were played by keys, and the order, the side panel and the
  lines for endings and adjustments were compared with a separate model. They mixed turns, delays,
  moves, newcomers, removals, marks, concentration, `e`, `+`, `-` and undo. Nothing differed.
- `+` and `-` on an effect's last round, twice over, while its caster delays, at the largest count,
  from the side panel, with a search that matches nothing, and while the screen shrinks to 1 by 1.
- Odd counts and near misses of spells' names. Rosters with Chinese, Arabic, emoji, both spellings
  of an accent, control characters and the extreme initiatives. A paste with no question open.
- A casting on 1,000 combatants, then 200 adjustments (4.5 s in all, 120 MB), removing the caster,
  and undoing that.

### For the owner to decide
These follow SPEC.md or NOTES.md, or fall in a gap that README.md names, but could hurt a user.
Unless it says otherwise, each starts with `Cleric 20`, `Wizard 18`, `Orc 12` and Cleric's turn begun.

1. **A count in words can become another duration.** Choose Slow for Orc, type `ten` as its
   duration, and press Enter. It's put on "until the end of Orc's next turn", with no warning, and
   ends in round 2 and not round 11. `one`, `one turn` and `six` also find turn-based durations, as
   do `r2` and `rnd 2` on a target named Bandit 2. `two` and `ten rounds` find nothing. The
   highlighted row does show what Enter will do. Should rule 7 cover these?
2. **Two rows can read the same and act differently.** Put Bless on Orc twice, the second time with
   concentration off. `e` lists "Cleric's Bless on Orc, for 10 more rounds" twice, and just one of
   them stops the concentration. Or put Bless on Orc for 2 rounds with concentration off, and in
   Cleric's next turn for 1 round. `-` lists two equal rows, and ends one but refuses the other.
3. **`-` refuses a last round until the caster has begun a later turn.** This is the open question
   in NOTES.md. It can last beyond the round of the casting: put Bless on Orc for 1 round, and have
   Cleric delay in round 2. `-` is still refused. `e` does end it.
4. **Another spelling of a known effect has none of its rules.** Put Bless on Orc, and have Orc put
   `Paralysed` on Cleric. That's the only row offered, and Cleric keeps concentrating. `Tasha's
   Hideous Laughter`, and `hunter’s mark` with a curly apostrophe, are also offered only as new
   effects, whose suggested duration is until the start of the caster's next turn.
5. **A roster's last number is always the initiative.** In an empty encounter, paste rows from a
   spreadsheet that has a third column, such as `Goblin` TAB `12` TAB `7`. That adds "Goblin 12" at
   initiative 7. `Goblin 2`, with its initiative left out, adds "Goblin" at 2.
6. **Removing a caster ends conditions that need no upkeep.** Have Cleric put Prone on Orc, and
   remove Cleric. Prone ends, and that's announced.
