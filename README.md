# What the Seedlings Reveal

A breeding puzzle for the terminal. You've inherited six unlabeled dahlias, each with 0 to 4 hidden
copies of four genes. Red and Yellow set the color, and Ball and Curl the petals' shape. Enough Red
masks Yellow, and enough Ball masks Curl.

Spend eight rows of garden on crosses, and type your guesses into the table. Each guess shows the
seedlings that it expects beside the ones that grew. Then open the request, and choose the parents
that are likeliest to give that flower.

```text
╭ Garden: 7 rows left ──────────────╮╭ A×B: 18 seedlings ──────────────────────╮
│A×B ●❉❉❉❉❉✶❉✶✶●●●❉✶✶✶❉ ? unlikely  ││             observed  expected          │
│    ··················             ││■ white             0  0                 │
│    ··················             ││■ yellow            0  0                 │
│    ··················             ││■ pink              0  3.4     ━╸        │
│    ··················             ││■ orange       ━━   4  10.1    ━━━━╸    ?│
│    ··················             ││■ crimson ╺━━━━━━  14  4.5     ━━       ?│
```

## Playing

It needs a UTF-8 terminal of at least 80 by 24, and looks best with 256 colors.

    stet build
    tmp/main                # a random puzzle
    tmp/main --puzzle 1     # the same plants and request each time

| Keys | What they do |
|-|-|
| two of `a` to `f`, then `s` | Pair two plants, and sow a row of 18 seeds |
| arrows or `h` `j` `k` `l` | Move around the table |
| `0` to `4`, Space or Backspace | Guess a count, or clear it |
| `u` | Take back the latest change to the table |
| Tab, Shift-Tab | Look at another cross |
| `w` | Read the notebook's page for the cursor's plant |
| `r` | Stop sowing, and open the request |
| Enter | Choose the pair on show for the request |
| `n`, `?`, `q` | New puzzle (at the end), help, quit |

A pair that you name stays on show until you sow it, name another or press Tab or Shift-Tab. At other
times, typing a guess turns to a sown cross of that plant, and `u` brings back the pair that was on
show before the change. Each `u` goes back one more change, as far as the blank table, and puts the
cursor on its cell. There's no redo.

## How sure you can be

A table's *weight* is the chance that it would give exactly your seedlings, or zero if a plant would
bloom differently. Under your table, Colors and Shapes each have a free standing: `unfinished`,
`impossible`, `≠` for a plant's own flower, `best`, or like `38× worse` if the best counts have 38
times the weight of yours. The true counts aren't always the best ones.

A page of the notebook gives the chance of each of one plant's counts, with your guess in brackets:

```text
copies    0       1       2       3       4
Red      100%     ≠       ≠       ≠       ≠
Yellow    ≠       ≠       4%    [96%]    ✗C×D
```

`≠` means that the plant's own flower rules a count out, and `✗C×D` that those seedlings do. You may
read three plants' pages in a game, and reopen them as often as you like. After the final choice, up
and down turn through all six, with a ✓ on the true counts.

## What's proved

The proofs are about the game's rules, and stop where the screen begins. They take as given which
counts make which flower, how large the odds of a color or a shape are, and which counts of seedlings
are rare. Those three are tested in every case, as the next section says.

- **Seedlings.** Every seedling in the garden is one that its two real parents can have, by passing
  on two of their four copies of each gene.
- **A parent's own flower** never contradicts a guess whose cells are each right or blank.
- **Impossible.** A cross is judged on the seedlings of all of its rows, and no others. It's
  impossible just if no way of filling in its parents' blanks could give them all. If each of their
  cells is right or blank, it's never impossible. An impossible cross always has a color or a shape
  that grew, and that no filling can give.
- **Unlikely.** Otherwise it's unlikely just if every filling that could give them needs a rare count
  of some color or shape. Any other cross is open while either parent has a blank, and then fits.
- **Expected seedlings.** The range for a color, a shape or a whole flower includes the odds of every
  filling, and each of its ends is the odds of some filling.
- **Standings.** A trait is unfinished just if one of its cells is blank. Otherwise it's impossible
  just if those counts couldn't give some seedling, and failing that `≠` just if some plant would
  bloom differently. True counts are never impossible or `≠`. How much worse a table is, and whether
  it's the best, is only tested.
- **Pages.** A count is ruled out just if no table that has it could give all the flowers and
  seedlings, so a true count never is. The reason is the plant's own flower if that's enough, and
  otherwise the first-sown cross that rules it out, as one always does. A count is certain just if the
  other four are ruled out. The percentages are only tested.
- **Three pages.** Until the final choice, the game only gives out the pages that were read, which
  are at most three, and stay read. Reading one changes nothing else in the game, and a new game has
  none read.
- **Only what you've seen is weighed.** Two games with the same flowers and garden have the same
  pages, and with the same table too, the same standings.
- **The score** is the chosen pair's true odds as a percentage of the best pair's, rounded down, but
  at least 1 if those odds are above zero. It's 0 just if the pair can't give the requested flower, and
  100 just if no pair has better odds. Some pair can always give that flower.
- **The odds at the end** that the game gives for each pair are those of its two real parents. They
  equal the best odds just if no pair is better. Rounding them and drawing the stars is only tested.
- **The garden** never has more than eight rows of 18. Sowing adds a row whenever there's room and the
  request is sealed.
- **A game only moves on.** It starts with an empty garden, a blank table and a sealed request. No
  move changes a grown row, the plants or the request. Nothing is sown once the request is open, and
  the choice and the table are final at the end. A guess changes its own cell and nothing else, and
  sowing, opening the request and choosing leave the table alone. The game gives out no request while
  it's sealed, and no outcome before the final choice.
- **Undo.** A guess counts as a change just if it alters the table. Until the final choice, each undo
  brings back exactly the table from before the latest change that's left, and with none left the
  table is blank. No other move loses an earlier table, and a new game has none. Undo gives back no
  row or page, and leaves a first letter waiting. It puts the cursor on the change's cell, and brings
  back the pair that was on show just before the change, unless one is held.
- **A named pair** is held once its second letter is given, and neither a guess nor an undo changes or
  releases a held pair. Sowing spends its row on the pair on show, and releases that just if a row was
  sown.
- **Dealing.** Every puzzle that's dealt keeps the rules for plants and requests in NOTES.md, including
  that only one table agrees with its flowers and true odds. The dealer checks those rules each time,
  and tries again until they hold. What's proved is that its check lets no bad puzzle through.

The compiler also checks who reads the hidden counts. Outside the module that deals them, they're
only read to show a parent's flower, to grow seedlings and for the outcome. Drawing the board can't
sow, open the request or choose, even in a copy of the game. Nor can it show a page. Nothing on the
screen can deal the same puzzle again from its number to look at that one's answers. The dialogs and
keys do have to make those three moves, and to read pages, so it's only tested that they don't look
ahead in a copy, or read a fourth page in one.

## What's only tested

- **The odds,** and which counts give which flower. Every possible cross is compared with a separate
  model that tries each draw. Samples check that seedlings turn up at those odds, independently.
- **Which counts are rare.** Every count that a garden can show, at all odds that a cross can have, is
  compared with exact arithmetic.
- **Weights, ratios and percentages.** Sample gardens, with fair luck and with the worst, are compared
  with a model that multiplies out every table in whole numbers. The program finds the best table and
  the percentages with floats, and then divides the two tables' weights exactly.
- **That the screen gives nothing away.** Before the final choice, games that differ only in hidden
  counts or in a sealed request have to draw the same text in the same styles, and answer keys alike.
  That's tried on sample games.
- **That the screen shows what the game says.** In sample games, the seedlings, counts, bars, marks,
  explanations, odds, standings, pages and answers are checked in place, many of them with their
  colors. So is rounding.
- **The keys,** including the questions that come first, and that no key replaces a game in progress.
  Tab and Shift-Tab release a held pair, and no key does unless it's one of those or sows a row.
  `u` undoes, but not while a box is open, and says so if there's nothing to undo. Random keys are
  compared with a model that keeps every earlier table.
- **That dealing finishes,** that its puzzles vary, and that a number always deals the same one.
