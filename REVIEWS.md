# Reviews

## 2027-01-09, at 0cf7201 (after undo)

**No bug found.**

### What I tried
All of it was in the built program, on a pseudo-terminal.
- 126 random games, on three sizes of screen, against a separate model in exact arithmetic. About 30,000
  screens agreed with it on the table, cursor, pair on show, expected ranges, verdicts, standings,
  pages, odds, stars and score. The games had 13,000 undos, mixed with sowing, Tab, held and half-named
  pairs, open boxes and the request.
- 20,000 changes, all undone, at about 1 ms a key. The heaviest puzzle's standings and a page, at a few
  milliseconds. Eight rows of one cross, with standings as wide as `10^86× worse`.
- 300 new puzzles in a row by `n`. Each had a different number, and came at once.
- Function keys, arrows with modifiers, pasted text, mouse reports, control keys and broken UTF-8.
- Resizing in mid-game, from 1 by 1 to 500 by 200. SIGTERM, SIGHUP, no terminal, and odd `--puzzle` numbers.

### For the owner to decide
Each is as NOTES.md says. The keys are for puzzle 1, after the help is closed.
1. **Should `u` change the pair that `s` sows?** After `4`, `cds`, `u`, `s`, the second row is A×B,
   which I never named. Without the `u`, it's C×D. The ticket asks for the earlier pair to come back,
   and the garden says what `s` will sow, but `s` doesn't ask, and the row is gone for good.
2. **Should `u` bring back the earlier pair while a named one is held?** After `abs`, `cds`, `ab`, `4`,
   `cd`, `u`, C×D stays on show, though the ticket says A×B. So someone who named C×D just to look at it
   doesn't see the undo's effect. This is the open question in NOTES.md. Following the ticket would make
   the risk in 1 apply to named pairs too, so I'd keep it as it is.

### Gaps in the checks
The program is right in each case. I made these slips in a copy.
- If `App.start_another` deals `@game.number` again, so that `n` replays the puzzle whose answers were
  just shown, `stet prove` and `stet test` both pass. README.md said that the compiler rules this out.
- `stet prove` passes if `App.sow` also undoes a change, if `App.undo` also spends a page, or if
  `App.type_guess` stores 1 whatever was typed. The claims cover each of the game's moves, but not that
  a key makes just its own.
