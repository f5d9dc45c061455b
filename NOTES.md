# Notes

## Rules that must always hold
1. Every seedling gets exactly two of each parent's four copies of a gene, and any two are as likely
   as any other two.
2. My guess is marked impossible only if it couldn't have produced a seedling that I saw, however I
   fill in its blanks, so a right guess never is. One that could have, but only by rare luck, is
   labeled unlikely instead.
3. The seedlings that I'm told to expect are the ones that my guess really gives on average.
4. My final choice is scored on its true odds, and not on luck or on my table. I score 0 only if my
   pair can't give the requested flower, and 100 only if no pair is better. Some pair can always give
   it. The odds that I'm shown at the end are the true ones, and only the best pairs get a star.
5. I never get more garden than there is, and what I've grown never changes.
6. The hidden counts never change during a game. Until I've chosen, they stay hidden, and pages and
   standings depend only on what I've seen and typed.
7. However unlucky my seedlings were, the notebook never rules out a true count, and true counts never
   stand as `impossible` or `≠`.
8. Until I've chosen, I never see more than three plants' pages.
9. Neither typing in my table nor `u` ever changes a held pair. I hold a pair, sown or not, by naming
   it, or by tabbing to it once the request is open. It stays held until a row of it is sown, or I name
   another or press Tab or Shift-Tab. Nothing else holds or releases a pair.
10. Pressing `u` again and again brings back exactly the tables that I had before each change that's
    left, newest first, and ends at the blank one. Once I've chosen, my table is final.
11. On a terminal that shows color, no two flower colors are drawn alike.
12. `n` never deals the puzzle that I've just finished.

## Other rules
These are the ones that neither SPEC.md nor README.md gives.

- **Dealing.** One or two plants are crimson and one or two are pompons, and the six show at least
  three colors and three shapes. Only one table agrees with their flowers and the true odds of all 15
  crosses, though eight rows may not be enough to find it.
- **The request.** No parent already has its flower. The best pair gives it at least 15% of the time,
  and at most three pairs have more than half of those odds.
- **Puzzle numbers.** `n` draws one below a million at random. The same number and the same sowings, in
  order, give the same seedlings. A new puzzle has three pages again, and nothing to undo.
- **Rare luck.** A guess is unlikely if, for some color or shape, a count as high as the observed one,
  or as low, would come up less than once in 200 tries.
- **A plant's own flower** never makes a cross impossible. Verdicts and expected ranges don't use it to
  fill in blanks.
- **Expected counts** are a range while they depend on a blank, rounded outward to whole numbers, or to
  a tenth if it starts between 0 and 1. A count, a pair's odds or the start of a range is shown as 0
  only if it can't happen, and otherwise as at least "<0.1".
- **Weights** are worked out separately for colors and shapes. They go only by the plants' flowers and
  the garden, and not by my guesses, the request or the rules for dealing.
- **Standings** are on the board at every stage, and never say which cell to change. They're
  `unfinished` for a blank, `impossible` for a seedling and `≠` for a plant's own flower. The ratio is
  rounded to the nearest whole number, and an exact half may go either way. It shows as `best` if it's
  1, and from 1,000 it's then rounded down to a power of ten.
- **A count's chance** is its tables' share of all weight, to the nearest percent, and an exact half may
  go either way. It's `100%` only if every other count is ruled out, and otherwise stops at `>99%` and
  `<1%`. A count with no weight shows `≠` if the plant's own flower rules it out. Otherwise it names
  the first-sown cross whose seedlings, with its two parents' flowers, do, even if that took a later row.
- **Reading a page.** The question says how many are left, and saying no costs nothing. A page is always
  up to date, closes as the help does, and changes nothing else. After three, `w` on another plant only
  names those three. After the final choice, `w` opens A's page wherever the cursor was, and `k` and `j`
  turn pages as the arrows do.
- **Undo.** A change is a key that gives a cell a different count, or clears one that had a count. `u`
  never asks, and brings back the earlier pair even if I've sown since. It doesn't take back a row, a
  page, the opening of the request or a first letter that's waiting, and does nothing while a box is
  open. With no change left, it only says `Nothing to undo.`, until the next key.
- **With 16 colors,** white is the terminal's text color, yellow is bright yellow, pink is bright magenta,
  orange is dark yellow and crimson is bright red, wherever they're shown. So a flower's picture has
  gaps in place of shading, and a green eye.
- **The help** fits on 80 by 24. It says that each cross is judged alone, so two may need different
  counts, and that a right guess can be called unlikely.
- **On a smaller terminal** than 80 by 24, the game waits, and can only be quit.
- **Alt and a letter** are read as Esc and then that letter, so Alt-S sows.
