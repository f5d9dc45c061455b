# Notes

## Rules that must always hold
1. Every seedling gets exactly two of each parent's four copies of a gene, and any two are as likely
   as any other two.
2. My guess is marked impossible only if it couldn't have produced a seedling that I saw, however I
   fill in its blanks. So a right guess is never marked impossible.
3. A guess that could have produced my seedlings, but only by rare luck, is labeled unlikely instead.
4. The seedlings that I'm told to expect are the ones that my guess really gives on average.
5. My final choice is scored on its true odds, and not on luck or on my table. I score 0 only if my
   pair can't give the requested flower, and 100 only if no pair is better. Some pair can always give it.
6. I never get more garden than there is, and what I've grown never changes.
7. The hidden counts stay hidden until I've chosen, and they never change during a game.
8. Neither typing in my table nor `u` ever changes a pair that I've held and haven't since sown or
   left. I hold a pair by naming it, or by tabbing to it once the request is open.
9. The odds that I'm shown at the end are the true ones, and only the best pairs get a star.
10. However unlucky my seedlings were, the notebook never rules out a true count, and true counts never
    stand as `impossible` or `≠`.
11. Until I've chosen, pages and standings depend only on what I've seen and typed.
12. Until I've chosen, I never see more than three plants' pages.
13. Pressing `u` again and again brings back exactly the tables that I had before each change that's
    left, newest first, and ends at the blank one.
14. Once I've chosen, my table is final.
15. On a terminal that shows color, no two flower colors are drawn alike.
16. `n` never deals the puzzle that I've just finished.

## Other rules
- A plant can't be crossed with itself, and A×B is the same cross as B×A. Rows of one cross are pooled.
- The four genes are inherited independently of one another.
- A guess is unlikely if, for some color or shape, a count as high as the observed one, or as low,
  would come up less than once in 200 tries. A right guess now and then gets this label too, and the
  help says so.
- With 16 colors, white is the terminal's text color, yellow is bright yellow, pink is bright magenta,
  orange is dark yellow and crimson is bright red, wherever they're shown. So a flower's picture has
  gaps in place of shading, and a green eye.
- All of the help fits on 80 by 24.
- The six parents' own flowers are shown, as a first clue. A guess that contradicts one gets ≠, and
  that never makes it impossible. Verdicts and expected ranges don't use that flower to fill in blanks.
- Blanks get the benefit of the doubt. A cross is judged by the best way to fill them in, and is
  "open" if one would fit. Each cross is judged alone, so two may rely on different fillings, and the
  help says so.
- Expected counts are a range while they depend on a blank, rounded outward to whole numbers, or to a
  tenth if it starts between 0 and 1. An expected count or a pair's odds is shown as 0 only if it
  can't happen, and otherwise as at least "<0.1". So a range starts at 0 only if some filling rules
  that flower out.
- A full table's weight is the chance that it would give exactly the seedlings in my garden, and zero
  if any plant would bloom differently. My guesses, the request and the rules for dealing don't count.
  Colors and shapes are weighed separately.
- Colors and Shapes each have a standing, which is on the board at every stage. It's the first that
  applies of `unfinished`, `impossible` (for a seedling), `≠` (for a plant's own flower), and N: the
  greatest weight divided by mine, to the nearest whole number. N shows as `best` if it's 1, and from
  1,000 it's then rounded down to a power of ten. A standing never says which cell to change.
- A count's chance is its tables' share of all weight, to the nearest percent. It's `100%` only if
  every other count is ruled out, and otherwise stops at `>99%` and `<1%`. Exact halves, here and in N,
  may round either way.
- A count with no weight shows `≠` if the plant's own flower rules it out. Otherwise it names a cross
  whose seedlings, with its two parents' flowers, do. That's the first of them to have been sown, with
  all of its rows pooled, even if it took a later row to rule the count out.
- A new page asks first and says how many are left, and saying no costs nothing. One that I've read
  reopens without asking, up to date. After three, `w` on another plant only names those three. A new
  puzzle gives me three again.
- After the final choice, `w` opens A's page wherever the cursor was, and up and down (or `k` and `j`)
  turn through all six. A page has my guess in brackets, and by then a ✓ on each true count.
- A page closes as the help does, and reading one changes nothing else. It isn't work to lose, so
  quitting a game that has pages but no seedlings doesn't ask.
- A pair that's named by its two letters is held on show until a row of it is sown, another is named,
  or Tab or Shift-Tab is pressed. That's so whether or not it was sown before, and both before and
  after the request is opened. A first letter that's taken back, or an `s` that sows nothing, doesn't
  release it.
- Once the request is open, a pair that's reached by Tab or Shift-Tab is held in the same way. Before
  that, they hold nothing. Opening the request neither holds a pair nor releases one.
- While no pair is held, typing or clearing a guess turns to a sown cross of that plant, unless the
  pair on show includes it.
- A change is a key that gives a cell a different count, or clears one that had a count. `u` takes back
  the latest that's left, puts the cursor on its cell, and shows the pair that was on show just before
  it, even if I've sown since, unless a pair is held now. It never asks, isn't itself a change, and
  can't be redone.
- `u` doesn't hold or release a pair, so one that I've since sown or left comes back on show unheld.
  Nor does it take back a row, a page, the opening of the request or a first letter that's waiting.
- With no change left, `u` only says `Nothing to undo.`, until the next key. It does nothing while a box
  is open, or after the final choice. A new puzzle starts with nothing to undo.
- In every puzzle, one or two plants are crimson and one or two are pompons, and the six show at least
  three colors and three shapes. Only one table agrees with their flowers and the true odds of all 15
  crosses, though eight rows may not be enough to find it.
- The request stays sealed until sowing ends.
- No parent already has the requested flower. The best pair gives it at least 15% of the time, and at
  most three pairs have more than half of those odds.
- The table can be changed until the final choice, and doesn't count toward the score.
- Opening the request, the final choice, and quitting a game that has seedlings all ask first.
- Alt and a letter are read as Esc and then that letter, so Alt-S sows.
- Ctrl-C stops the program at once, without asking.
- `n` draws a number below a million at random, and draws again if that's the finished puzzle's.
- Nothing is saved. The same puzzle number and the same sowings, in order, give the same seedlings.
- On a terminal that's smaller than 80 by 24, the game waits, and can only be quit.
