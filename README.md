# What the Seedlings Reveal

This is a breeding puzzle for the terminal, in which you work out hidden genes from a few seedlings.
You've inherited six unlabeled dahlias, A to F. Each has 0 to 4 copies of four genes, and a seedling
gets two of each parent's four, at random and separately for each gene. Red and Yellow set the color,
and Ball and Curl set the petals' shape. Enough Red masks Yellow, and enough Ball masks Curl.

You have eight rows of garden to spend on crosses, and a table for your guesses. When you've sown
enough, you open a neighbor's request, and choose the two parents that are likeliest to give that flower.

## A short game

You need a UTF-8 terminal of at least 80 by 24, and the game looks best with 256 colors. These commands
build it and start puzzle 1. If you leave out the option, you get a random puzzle.

    stet build
    tmp/main --puzzle 1

Press `Enter` to close the help, and `a` `b` `s` to pair A with B and sow a row of their seeds. Now
guess at their Red. Press `3` for A, `j` to move down, and `1` for B.

```text
 What the Seedlings Reveal  puzzle 1
╭ Your table: copies of each gene ──────────╮╭ Field guide ────────────────────╮
│  blooms            Red Yellow Ball Curl   ││         Yellow 0-1  Yellow 2-4  │
│A ✿ crimson flat     3     ·     ·    ·    ││Red 0    ■ white     ■ yellow    │
│B ✶ orange spiky    [1]    ·     ·    ·    ││Red 1-2  ■ pink      ■ orange    │
│C ● yellow pompon    ·     ·     ·    ·    ││Red 3-4  ■ crimson, masks Yellow │
│D ✶ white spiky      ·     ·     ·    ·    ││    Curl   0-1     2        3-4  │
│E ✿ orange flat      ·     ·     ·    ·    ││Ball 0-2 ✿ flat ❉ ruffled ✶ spiky│
│F ● crimson pompon   ·     ·     ·    ·    ││Ball 3-4 ● pompon, masks Curl    │
╰ Colors unfinished ── Shapes unfinished ───╯╰─────────────────────────────────╯
╭ Garden: 7 rows left ──────────────╮╭ A×B: 18 seedlings ──────────────────────╮
│A×B ●❉❉❉❉❉✶❉✶✶●●●❉✶✶✶❉ ? unlikely  ││             observed  expected          │
│    ··················             ││■ white             0  0                 │
│    ··················             ││■ yellow            0  0                 │
│    ··················             ││■ pink              0  0-14    ······    │
│    ··················             ││■ orange       ━━   4  0-14    ······    │
│    ··················             ││■ crimson ╺━━━━━━  14  4.5     ━━       ?│
│    ··················             ││✿ flat              0  0-18    ········  │
│    ··················             ││❉ ruffled    ━━━━   8  0-18    ········  │
│                                   ││✶ spiky       ━━━   6  0-18    ········  │
│s sows 18 seeds of A×B.            ││● pompon       ━━   4  0-18    ········  │
╰───────────────────────────────────╯╰─────────────────────────────────────────╯
 Unlikely, but possible: 14 crimson in 18 takes luck rarer than 1 in 200.
 ←↑↓→ move 0-4 guess a-f pair Tab next s sow r request w notebook ? help q quit
```

That guess expects 4.5 crimson seedlings, but 14 grew, so it's unlikely. Press `2` `k` `4` to give each
parent one more Red, which expects 15. Then press `d` `f` `s` to try another cross. Press `r` `y` to stop
sowing and open the request, and `Enter` to close the neighbor's note.

```text
 What the Seedlings Reveal  puzzle 1
╭ Your table: copies of each gene ──────────╮╭ Field guide ────────────────────╮
│  blooms            Red Yellow Ball Curl   ││         Yellow 0-1  Yellow 2-4  │
│A ✿ crimson flat    [4]    ·     ·    ·    ││Red 0    ■ white     ■ yellow    │
│B ✶ orange spiky     2     ·     ·    ·    ││Red 1-2  ■ pink      ■ orange    │
│C ● yellow pompon    ·     ·     ·    ·    ││Red 3-4  ■ crimson, masks Yellow │
│D ✶ white spiky      ·     ·     ·    ·    ││    Curl   0-1     2        3-4  │
│E ✿ orange flat      ·     ·     ·    ·    ││Ball 0-2 ✿ flat ❉ ruffled ✶ spiky│
│F ● crimson pompon   ·     ·     ·    ·    ││Ball 3-4 ● pompon, masks Curl    │
╰ Colors unfinished ── Shapes unfinished ───╯╰─────────────────────────────────╯
╭ Odds, going by your table ────────╮╭ D×F: 18 seedlings ──────────────────────╮
│ Wanted: ❉ pink ruffled            ││             observed  expected          │
│                                   ││■ white             0  0-18    ········  │
│ A×B    0-17% …   B×F    0-84%     ││■ yellow            0  0-18    ········  │
│ A×C   0-100%     C×D   0-100%     ││■ pink   ━━━━━━━━  18  0-18    ········  │
│ A×D   0-100%     C×E   0-100%     ││■ orange            0  0-18    ········  │
│ A×E   0-100%     C×F   0-100%     ││■ crimson           0  0-18    ········  │
│ A×F   0-100%     D×E   0-100%     ││✿ flat              0  0-18    ········  │
│ B×C    0-84%     D×F   0-100% …   ││❉ ruffled    ━━━━   9  0-18    ········  │
│ B×D    0-84%     E×F   0-100%     ││✶ spiky      ━━━━   9  0-18    ········  │
│ B×E    0-84%                      ││● pompon            0  0-18    ········  │
╰───────────────────────────────────╯╰─────────────────────────────────────────╯
 Fill in D and F until the expected seedlings are like the observed ones.
 ←↑↓→ move 0-4 guess a-f pair Tab next Enter choose w notebook ? help q quit
```

The neighbor wants a pink ruffled flower. The table is too empty to say much about the odds, but all of
D×F's seedlings are pink, and half are ruffled. That pair is on show, so press `Enter` `y` to choose it.

```text
 What the Seedlings Reveal  puzzle 1
╭ The answers (your guess→the truth) ───────╮╭ Field guide ────────────────────╮
│  blooms            Red Yellow Ball Curl   ││         Yellow 0-1  Yellow 2-4  │
│A ✿ crimson flat     4    ·→3   ·→2  ·→1   ││Red 0    ■ white     ■ yellow    │
│B ✶ orange spiky     2    ·→4   ·→1  ·→4   ││Red 1-2  ■ pink      ■ orange    │
│C ● yellow pompon   ·→0   ·→2   ·→3  ·→4   ││Red 3-4  ■ crimson, masks Yellow │
│D ✶ white spiky     ·→0   ·→0   ·→0  ·→4   ││    Curl   0-1     2        3-4  │
│E ✿ orange flat     ·→2   ·→2   ·→2  ·→1   ││Ball 0-2 ✿ flat ❉ ruffled ✶ spiky│
│F ● crimson pompon  ·→3   ·→1   ·→3  ·→1   ││Ball 3-4 ● pompon, masks Curl    │
╰ Colors unfinished ── Shapes unfinished ───╯╰─────────────────────────────────╯
╭ True odds (★ best) ───────────────╮╭ Result ─────────────────────────────────╮
│ Wanted: ❉ pink ruffled            ││      ▄  ▄█▄  ▄                          │
│                                   ││     ████▀▀▀████     Score: 100 of 100   │
│ A×B       0%     B×F       0%     ││  ▄██████▀█▀██████▄  Best in show!       │
│ A×C     2.1%     C×D       0%     ││   █▀█▀▀▀███▀▀▀█▀█                       │
│ A×D    25.0%     C×E     5.2%     ││ ▄██▀▀█████████▀▀██▄ Your odds: 50.0%    │
│ A×E     0.3%     C×F     6.3%     ││  ▀██▀███▀▀▀███▀██▀  Best odds: 50.0%    │
│ A×F       0%     D×E    34.7%     ││  ▄███████▀███████▄                      │
│ B×C       0%     D×F    50.0% ★   ││   ▀▀█▀▀▀▀█▀▀▀▀█▀▀   Table: 2 of 24      │
│ B×D       0%     E×F     3.1%     ││     ▀█▀▀███▀▀█▀                         │
│ B×E       0%                      ││          ▀                              │
╰───────────────────────────────────╯╰─────────────────────────────────────────╯
 Your score is your pair's true odds, as a share of the best pair's.
 n new puzzle w notebook ? help q quit
```

Your score is your pair's true odds as a percentage of the best pair's, rounded down, and it's at least
1 if your pair can give the flower at all. You can change the table until you choose, and it doesn't
count toward the score.

## How to play

| Keys | What they do |
|-|-|
| two of `a` to `f`, in either order | Name a pair of different plants. Esc takes back the first letter |
| `s` | Sow a row of 18 seeds from the pair on show |
| arrows or `h` `j` `k` `l` | Move around the table |
| `0` to `4`, Space or Backspace | Guess a count, or clear it |
| `u` | Take back the latest change to the table |
| Tab, Shift-Tab | Look at another sown cross, or at any pair once the request is open |
| `w` | Read the notebook's page for the cursor's plant |
| `r` | Stop sowing for good, and open the request |
| Enter | Choose the pair on show, once the request is open |
| `n` | Start a new puzzle, once this one is over |
| `?`, `q` | Open the help, or quit |

The game asks before you open the request, choose, read a new page, or quit an unfinished game that has
seedlings. Ctrl-C stops it without asking. Nothing is saved.

**The pair on show.** When you name a pair, or tab to it once the request is open, it's *held*: it stays
on show until you sow it, name another or press Tab or Shift-Tab. While no pair is held, a guess for a
plant outside the pair on show turns to one of that plant's sown crosses, if it has any.

**Undo.** Each `u` goes back one more change, as far as the blank table, and puts the cursor on its cell.
Unless a pair is held, it also brings back the pair that was on show before the change. There's no redo.

**Marks.** Each sown cross is judged alone, on all of its rows together, and by the best way to fill in
its parents' blanks. A `≠` beside a plant means that with your counts, it would bloom differently itself.

| Mark | What it means |
|-|-|
| `✓ fits` | Your counts explain the seedlings, though others may too. |
| `… open` | The blanks can still be filled in so that it fits. |
| `? unlikely` | It would take rare luck. A right guess now and then gets this mark too. |
| `✗ impossible` | Your counts couldn't give one of the seedlings that grew. |

**Standings.** A table's *weight* is the chance that it would give exactly your seedlings, or zero if a
plant would bloom differently. Under your table, Colors and Shapes each show the first of these that
applies: `unfinished`, `impossible`, `≠`, and then `best`, or a ratio such as `38× worse` if the best
counts have 38 times the weight of yours. The true counts aren't always the best ones.

**The notebook.** A page gives the chance of each of one plant's counts, with your guess in brackets. A
`≠` there means that the plant's own flower rules a count out, and `✗C×D` means that those seedlings do.
You may read three plants' pages in a game, and reopen them as often as you like. After the final
choice, up and down turn through all six, with a ✓ on the true counts.

NOTES.md has the finer rules.

## What's proved

The proofs are about the game's rules. It's only tested that the screen shows what the game says, and
that each key makes its own move and no other. The proofs also take three things as given, which are
tested in every case: which counts make which flower, the odds of each color and shape, and how many
seedlings it takes rare luck to get.

Below, a *filling* is a way to fill in the blanks in your guesses.

- **Seedlings.** Every seedling in the garden is one that its two real parents can have, by passing
  on two of their four copies of each gene.
- **A parent's own flower** never contradicts a guess whose cells are each right or blank.
- **Impossible.** A cross is judged on the seedlings of all of its rows, and no others. It's
  impossible exactly when no filling could give them all, and then some color or shape grew that no
  filling can give. It's never impossible if its parents' cells are each right or blank.
- **Unlikely.** A possible cross is unlikely exactly when every filling that could give its seedlings
  needs rare luck in some color or shape. Any other is open while a parent has a blank, and then fits.
- **Expected seedlings.** The range for a color, a shape or a whole flower includes the odds of every
  filling, and each of its ends is the odds of some filling.
- **Standings.** Colors and Shapes each show the first of these that applies: `unfinished` if a cell is
  blank, `impossible` if the counts couldn't give some seedling, and `≠` if some plant would bloom
  differently. They show none of these otherwise, so true counts are never `impossible` or `≠`.
  Whether a table is the best, or how much worse, is only tested.
- **Pages.** A count is ruled out exactly when no table that has it could give all the flowers and
  seedlings, so a true count never is. The page blames the plant's own flower if that's enough, and
  otherwise the first-sown cross that rules the count out. A count is certain exactly when the other
  four are ruled out. The percentages are only tested.
- **Three pages.** Until the final choice, the game gives out at most three plants' pages, and you can
  always reopen those. Reading one changes nothing else, and a new game has none read.
- **Only what you've seen is weighed.** Pages depend only on the six plants' flowers and the garden.
  Standings depend only on those and your table.
- **The score** is your pair's true odds as a percentage of the best pair's, rounded down. It's 0 if
  your pair can't give the requested flower, and otherwise at least 1. It's 100 exactly when no pair
  has better odds. Some pair can always give that flower.
- **The odds at the end** are those of each pair's two real parents, and the best odds are the highest
  of them. Rounding them and drawing the stars is only tested.
- **The garden** never has more than eight rows of 18. Sowing adds a row whenever there's room and the
  request is sealed.
- **A game only moves on.** It starts with an empty garden, a blank table and a sealed request. No
  move changes a grown row, the plants or the request. Nothing is sown once the request is open, and
  once you've chosen, your choice and your table are final. The game gives out no request while it's
  sealed, and no answers before the final choice.
- **Your table.** A guess changes its own cell and no other. Sowing, opening the request and choosing
  leave the table alone.
- **Undo.** Every guess that alters the table can be taken back, until the final choice. Undo brings
  back exactly your earlier tables, newest first, and ends at the blank one. It gives back no row or
  page. It puts the cursor on the changed cell, and shows the pair that was on show before the change,
  unless a held pair is staying on show. A half-named pair goes on waiting for its second letter.
- **A held pair** stays on show through any guess or undo. Naming a pair holds it, and tabbing to one
  does just if the request is open. Sowing spends its row on the pair on show, and ends that pair's
  stay only if a row was sown.
- **Dealing.** Every puzzle that's dealt keeps the rules for plants and requests in NOTES.md, including
  that only one table agrees with its flowers and true odds. The dealer checks those rules each time,
  and tries again until they hold. What's proved is that its check lets no bad puzzle through.
- **The next puzzle's number** is drawn at random from a million, and is never that of the one you've
  just finished. That it deals other plants, and the ones that go with that number, is only tested.

The compiler also checks what can get at the answers:

- Once they're dealt, the hidden counts are only read to show a parent's flower, to grow seedlings and
  for the final result.
- Drawing the board can't sow, open the request, choose or show a page, even in a copy of the game.
  The keys and boxes have to do those things, so it's only tested that they don't use a copy to look
  ahead, or to read a fourth page.
- The screen can only deal a puzzle by starting a new game, as `n` does.

## What's only tested

- **The odds,** and which counts give which flower. Every possible cross is compared with a separate
  model that tries each draw. Samples check that seedlings turn up at those odds, independently.
- **Which counts are rare.** Every count that a garden can show, at all odds that a cross can have, is
  compared with exact arithmetic.
- **Weights, ratios and percentages.** Sample gardens, with fair luck and with the worst, are compared
  with a model that multiplies out every table in whole numbers. The program finds the best table and
  the percentages with floats, and then divides the two tables' weights exactly.
- **That the screen gives nothing away.** Before the final choice, games that differ only in hidden
  counts or in a sealed request have to draw the same text in the same styles, and answer keys alike.
  That's tried on sample games.
- **That the screen shows what the game says.** In sample games, the seedlings, counts, bars, marks,
  explanations, odds, standings, pages and answers are checked in place, many of them with their
  colors. So is rounding.
- **That the five flower colors differ,** with 16 colors as with 256, and that with 16 each is the same
  wherever it's shown, pictures included. That's checked in what's sent to the terminal.
- **The keys,** including the questions that come first, and that no key replaces a game in progress.
  A held pair stays on show until a key sows it or names another, or Tab or Shift-Tab is pressed.
  `u` undoes, but not while a box is open, and says so if there's nothing to undo. Random keys are
  compared with a model that keeps every earlier table, and with one that follows the held pair.
- **That dealing finishes,** that its puzzles vary, and that a number always deals the same one.
