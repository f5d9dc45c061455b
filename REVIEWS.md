# Reviews

## 2027-01-09, at 0cf7201 (after undo)

**No bug found.**

### What I tried
All of it was in the built program, on a pseudo-terminal.
- 126 random games, on three sizes of screen, against a separate model in exact arithmetic. About 30,000
  screens agreed with it on the table, cursor, pair on show, expected ranges, verdicts, standings,
  pages, odds, stars and score. The games had 13,000 undos, mixed with sowing, Tab, held and half-named
  pairs, open boxes and the request.
- 20,000 changes, all undone, at about 1 ms a key. The heaviest puzzle's standings and a page, at a few
  milliseconds. Eight rows of one cross, with standings as wide as `10^86× worse`.
- 300 new puzzles in a row by `n`. Each had a different number, and came at once.
- Function keys, arrows with modifiers, pasted text, mouse reports, control keys and broken UTF-8.
- Resizing in mid-game, from 1 by 1 to 500 by 200. SIGTERM, SIGHUP, no terminal, and odd `--puzzle` numbers.

### For the owner to decide
Each is as NOTES.md says. The keys are for puzzle 1, after the help is closed.
1. **Should `u` change the pair that `s` sows?** After `4`, `cds`, `u`, `s`, the second row is A×B,
   which I never named. Without the `u`, it's C×D. The ticket asks for the earlier pair to come back,
   and the garden says what `s` will sow, but `s` doesn't ask, and the row is gone for good.
2. **Should `u` bring back the earlier pair while a named one is held?** After `abs`, `cds`, `ab`, `4`,
   `cd`, `u`, C×D stays on show, though the ticket says A×B. So someone who named C×D just to look at it
   doesn't see the undo's effect. This is the open question in NOTES.md. Following the ticket would make
   the risk in 1 apply to named pairs too, so I'd keep it as it is.

### Gaps in the checks
The program is right in each case. I made these slips in a copy.
- If `App.start_another` deals `@game.number` again, so that `n` replays the puzzle whose answers were
  just shown, `stet prove` and `stet test` both pass. README.md said that the compiler rules this out.
- `stet prove` passes if `App.sow` also undoes a change, if `App.undo` also spends a page, or if
  `App.type_guess` stores 1 whatever was typed. The claims cover each of the game's moves, but not that
  a key makes just its own.

## 2027-01-09, at a1cf325 (a second look, where the first didn't)

**No bug found.**

### What I tried
All of it was in the built program, on a pseudo-terminal. The model is a new one, in whole numbers.
- **Dealing.** 4,000 puzzles, played to their answers. All differ, keep NOTES.md's rules for plants and
  requests, and start within 0.1 s. Each of the 15 pairs is the best about equally often.
- **Seedlings.** Their 576,000 seedlings, read from the garden's colors and symbols. None is impossible,
  and all 20 flowers come at the true odds. The true table has an unlikely cross in about 1 game in 12.
- **The status line, bars and each form's mark,** for 5,000 tables on full gardens. All agree with the
  model, including which seedlings are blamed, and all seven messages about a table or cross came up.
- **The widest standings,** up to `10^224× worse`, and with three digits for both traits. They're right,
  and fit.
- **Fast typing.** 100 games end on the same screen, with the same styles, whether their keys come one
  by one or all at once, and after Ctrl-L. No key gets past an open box by coming before the first
  screen, or with a resize.
- **The terminal.** Ctrl-Z, `bg` and `fg`, with boxes open and with a resize between. Closing the
  terminal, quitting on a small one, pipes, NO_COLOR, 16 colors, and the keys of rxvt and the Linux console.

### For the owner to decide
None breaks a written rule. The keys are for puzzle 1, after the help is closed.
1. **Should a pair that's reached by Tab stay on show once the request is open?** After `abs`, `r`, `y`,
   Enter, Shift-Tab, E×F is on show. Type `4` and Enter, and the question is "Choose A×B?". With `ef`
   in place of Shift-Tab, it's E×F. NOTES.md holds only named pairs, but by then Tab is a way to pick
   among all 15, and a hasty `y` ends the game on the wrong one. I'd hold it.
2. **Should yellow and orange differ on a 16-color terminal?** With TERM set to `xterm`, `screen` or
   `linux`, both are bright yellow, so the garden's rows don't tell them apart. The counts beside the
   garden are named and right, and README.md says that it looks best with 256 colors.
3. **Is `open` too hopeful when two crosses share a blank parent?** Sow A×B and A×C, and give B Ball 1
   and Curl 3, and C Ball 3 and Curl 1. Both rows are `open`, but each of the 25 ways to fill in A's Ball
   and Curl makes one of them unlikely or impossible. So a player may hunt in A for a mistake that's in
   B or C. NOTES.md says that each cross is judged alone, but the help doesn't.
4. **Should Alt-S sow?** It's read as Esc and then `s`, so it spends a row without asking. That's the
   price of letting Esc be followed at once by another key, and I'd keep it.
