# What the Seedlings Reveal

This is a breeding puzzle for the terminal, in which you work out hidden genes from a few seedlings.
You've inherited six unlabeled dahlias, A to F. Each has 0 to 4 copies of four genes, and a seedling
gets two of each parent's four, at random and separately for each gene. Red and Yellow set the color,
and Ball and Curl set the petals' shape. Enough Red masks Yellow, and enough Ball masks Curl.

You have eight rows of garden to spend on crosses, and a table for your guesses. When you've sown
enough, you open a neighbor's request, and choose the two parents that are likeliest to give that flower.

## A short game

You need a UTF-8 terminal of at least 80 by 24, and the game looks best with 256 colors. These commands
build it and start puzzle 1. If you leave out the option, you get a random puzzle.

    stet build
    tmp/main --puzzle 1

Press `Enter` to close the help, and `a` `b` `s` to pair A with B and sow a row of their seeds. Now
guess at their Red. Press `3` for A, `j` to move down, and `1` for B.

```text
 What the Seedlings Reveal  puzzle 1
╭ Your table: copies of each gene ──────────╮╭ Field guide ────────────────────╮
│  blooms            Red Yellow Ball Curl   ││         Yellow 0-1  Yellow 2-4  │
│A ✿ crimson flat     3     ·     ·    ·    ││Red 0    ■ white     ■ yellow    │
│B ✶ orange spiky    [1]    ·     ·    ·    ││Red 1-2  ■ pink      ■ orange    │
│C ● yellow pompon    ·     ·     ·    ·    ││Red 3-4  ■ crimson, masks Yellow │
│D ✶ white spiky      ·     ·     ·    ·    ││    Curl   0-1     2        3-4  │
│E ✿ orange flat      ·     ·     ·    ·    ││Ball 0-2 ✿ flat ❉ ruffled ✶ spiky│
│F ● crimson pompon   ·     ·     ·    ·    ││Ball 3-4 ● pompon, masks Curl    │
╰ Colors unfinished ── Shapes unfinished ───╯╰─────────────────────────────────╯
╭ Garden: 7 rows left ──────────────╮╭ A×B: 18 seedlings ──────────────────────╮
│A×B ●❉❉❉❉❉✶❉✶✶●●●❉✶✶✶❉ ? unlikely  ││             observed  expected          │
│    ··················             ││■ white             0  0                 │
│    ··················             ││■ yellow            0  0                 │
│    ··················             ││■ pink              0  0-14    ······    │
│    ··················             ││■ orange       ━━   4  0-14    ······    │
│    ··················             ││■ crimson ╺━━━━━━  14  4.5     ━━       ?│
│    ··················             ││✿ flat              0  0-18    ········  │
│    ··················             ││❉ ruffled    ━━━━   8  0-18    ········  │
│                                   ││✶ spiky       ━━━   6  0-18    ········  │
│s sows 18 seeds of A×B.            ││● pompon       ━━   4  0-18    ········  │
╰───────────────────────────────────╯╰─────────────────────────────────────────╯
 Unlikely, but possible: 14 crimson in 18 takes luck rarer than 1 in 200.
 ←↑↓→ move 0-4 guess a-f pair Tab next s sow r request w notebook ? help q quit
```

That guess expects 4.5 crimson seedlings, but 14 grew, so it's unlikely. Press `2` `k` `4` to give each
parent one more Red, which expects 15. Then press `d` `f` `s` to try another cross. Press `r` `y` to stop
sowing and open the request, and `Enter` to close the neighbor's note.

```text
 What the Seedlings Reveal  puzzle 1
╭ Your table: copies of each gene ──────────╮╭ Field guide ────────────────────╮
│  blooms            Red Yellow Ball Curl   ││         Yellow 0-1  Yellow 2-4  │
│A ✿ crimson flat    [4]    ·     ·    ·    ││Red 0    ■ white     ■ yellow    │
│B ✶ orange spiky     2     ·     ·    ·    ││Red 1-2  ■ pink      ■ orange    │
│C ● yellow pompon    ·     ·     ·    ·    ││Red 3-4  ■ crimson, masks Yellow │
│D ✶ white spiky      ·     ·     ·    ·    ││    Curl   0-1     2        3-4  │
│E ✿ orange flat      ·     ·     ·    ·    ││Ball 0-2 ✿ flat ❉ ruffled ✶ spiky│
│F ● crimson pompon   ·     ·     ·    ·    ││Ball 3-4 ● pompon, masks Curl    │
╰ Colors unfinished ── Shapes unfinished ───╯╰─────────────────────────────────╯
╭ Odds, going by your table ────────╮╭ D×F: 18 seedlings ──────────────────────╮
│ Wanted: ❉ pink ruffled            ││             observed  expected          │
│                                   ││■ white             0  0-18    ········  │
│ A×B    0-17% …   B×F    0-84%     ││■ yellow            0  0-18    ········  │
│ A×C   0-100%     C×D   0-100%     ││■ pink   ━━━━━━━━  18  0-18    ········  │
│ A×D   0-100%     C×E   0-100%     ││■ orange            0  0-18    ········  │
│ A×E   0-100%     C×F   0-100%     ││■ crimson           0  0-18    ········  │
│ A×F   0-100%     D×E   0-100%     ││✿ flat              0  0-18    ········  │
│ B×C    0-84%     D×F   0-100% …   ││❉ ruffled    ━━━━   9  0-18    ········  │
│ B×D    0-84%     E×F   0-100%     ││✶ spiky      ━━━━   9  0-18    ········  │
│ B×E    0-84%                      ││● pompon            0  0-18    ········  │
╰───────────────────────────────────╯╰─────────────────────────────────────────╯
 Fill in D and F until the expected seedlings are like the observed ones.
 ←↑↓→ move 0-4 guess a-f pair Tab next Enter choose w notebook ? help q quit
```

The neighbor wants a pink ruffled flower. The table is too empty to say much about the odds, but all of
D×F's seedlings are pink, and half are ruffled. That pair is on show, so press `Enter` `y` to choose it.

```text
 What the Seedlings Reveal  puzzle 1
╭ The answers (your guess→the truth) ───────╮╭ Field guide ────────────────────╮
│  blooms            Red Yellow Ball Curl   ││         Yellow 0-1  Yellow 2-4  │
│A ✿ crimson flat     4    ·→3   ·→2  ·→1   ││Red 0    ■ white     ■ yellow    │
│B ✶ orange spiky     2    ·→4   ·→1  ·→4   ││Red 1-2  ■ pink      ■ orange    │
│C ● yellow pompon   ·→0   ·→2   ·→3  ·→4   ││Red 3-4  ■ crimson, masks Yellow │
│D ✶ white spiky     ·→0   ·→0   ·→0  ·→4   ││    Curl   0-1     2        3-4  │
│E ✿ orange flat     ·→2   ·→2   ·→2  ·→1   ││Ball 0-2 ✿ flat ❉ ruffled ✶ spiky│
│F ● crimson pompon  ·→3   ·→1   ·→3  ·→1   ││Ball 3-4 ● pompon, masks Curl    │
╰ Colors unfinished ── Shapes unfinished ───╯╰─────────────────────────────────╯
╭ True odds (★ best) ───────────────╮╭ Result ─────────────────────────────────╮
│ Wanted: ❉ pink ruffled            ││      ▄  ▄█▄  ▄                          │
│                                   ││     ████▀▀▀████     Score: 100 of 100   │
│ A×B       0%     B×F       0%     ││  ▄██████▀█▀██████▄  Best in show!       │
│ A×C     2.1%     C×D       0%     ││   █▀█▀▀▀███▀▀▀█▀█                       │
│ A×D    25.0%     C×E     5.2%     ││ ▄██▀▀█████████▀▀██▄ Your odds: 50.0%    │
│ A×E     0.3%     C×F     6.3%     ││  ▀██▀███▀▀▀███▀██▀  Best odds: 50.0%    │
│ A×F       0%     D×E    34.7%     ││  ▄███████▀███████▄                      │
│ B×C       0%     D×F    50.0% ★   ││   ▀▀█▀▀▀▀█▀▀▀▀█▀▀   Table: 2 of 24      │
│ B×D       0%     E×F     3.1%     ││     ▀█▀▀███▀▀█▀                         │
│ B×E       0%                      ││          ▀                              │
╰───────────────────────────────────╯╰─────────────────────────────────────────╯
 Your score is your pair's true odds, as a share of the best pair's.
 n new puzzle w notebook ? help q quit
```

Your score is your pair's true odds as a percentage of the best pair's, rounded down, and it's at least
1 if your pair can give the flower at all. You can change the table until you choose, and it doesn't
count toward the score.

## How to play

| Keys | What they do |
|-|-|
| two of `a` to `f`, in either order | Name a pair of different plants. Esc takes back the first letter |
| `s` | Sow a row of 18 seeds from the pair on show |
| arrows or `h` `j` `k` `l` | Move around the table |
| `0` to `4`, Space or Backspace | Guess a count, or clear it |
| `u` | Take back the latest change to the table |
| Tab, Shift-Tab | Look at another sown cross, or at any pair once the request is open |
| `w` | Read the notebook's page for the cursor's plant |
| `r` | Stop sowing for good, and open the request |
| Enter | Choose the pair on show, once the request is open |
| `n` | Start a new puzzle, once this one is over |
| `?`, `q` | Open the help, or quit |

The game asks before you open the request, choose, read a new page, or quit an unfinished game that has
seedlings. Ctrl-C stops it without asking. Nothing is saved.

**The pair on show.** When you name a pair, or tab to it once the request is open, it's *held*: it stays
on show until you sow it, name another or press Tab or Shift-Tab. While no pair is held, a guess for a
plant outside the pair on show turns to one of that plant's sown crosses, if it has any.

**Undo.** Each `u` goes back one more change, as far as the blank table, and puts the cursor on its cell.
Unless a pair is held, it also brings back the pair that was on show before the change. There's no redo.

**Marks.** Each sown cross is judged alone, on all of its rows together, and by the best way to fill in
its parents' blanks. A `≠` beside a plant means that with your counts, it would bloom differently itself.

| Mark | What it means |
|-|-|
| `✓ fits` | Your counts explain the seedlings, though others may too. |
| `… open` | The blanks can still be filled in so that it fits. |
| `? unlikely` | It would take rare luck. A right guess now and then gets this mark too. |
| `✗ impossible` | Your counts couldn't give one of the seedlings that grew. |

**Standings.** A table's *weight* is the chance that it would give exactly your seedlings, or zero if a
plant would bloom differently. Under your table, Colors and Shapes each show the first of these that
applies: `unfinished`, `impossible`, `≠`, and then `best`, or a ratio such as `38× worse` if the best
counts have 38 times the weight of yours. The true counts aren't always the best ones.

**The notebook.** A page gives the chance of each of one plant's counts, with your guess in brackets. A
`≠` there means that the plant's own flower rules a count out, and `✗C×D` means that those seedlings do.
You may read three plants' pages in a game, and reopen them as often as you like. After the final
choice, up and down turn through all six, with a ✓ on the true counts.

NOTES.md has the finer rules.

## What's proved and what's only tested

The proofs are about the game's rules. It's only tested that the screen shows what the game says, and
that the keys do what they should. `stet prove --list-claims` prints each claim in full.

| About | This is proved, for every game | This is only tested |
|-|-|-|
| Seedlings | Each is one that its real parents can have. | They turn up at the right odds. |
| Marks | A cross is impossible exactly when no way to fill in the blanks could give its seedlings, so a right guess never is. The other marks follow their rules too. | The test for rare luck is right. |
| Expected seedlings | A range runs from the lowest odds that your blanks allow to the highest. | It's rounded correctly. |
| Standings | `unfinished`, `impossible` and `≠` follow their rules, and true counts never get the last two. | `best` and the ratios are right. |
| Pages | A count is ruled out exactly when no table that has it could give what you've seen, so a true count never is. The game gives out at most three plants' pages before you choose. | The percentages are right. |
| The score | It comes from your pair's true odds. It's 100 exactly when no pair is better, and 0 exactly when yours can't give the flower. | The odds and stars are drawn correctly. |
| Moves | The garden never has more than eight rows. No move changes a grown row, the plants or the request, and your choice and table are final once you've chosen. | Each key makes just its own move, and asks first where it should. |
| Undo and held pairs | Undo brings back exactly your earlier tables. Neither a guess nor an undo changes a held pair. | No other key releases a pair that should stay held. |
| Secrets | The game gives out no request while it's sealed, and no answers before you choose. Pages and standings depend only on what you've seen and typed. | The screen gives nothing away, and no key looks ahead in a copy of the game. |
| Dealing | The dealer checks NOTES.md's rules for plants and requests on every deal, and its check lets no bad puzzle through. `n` never repeats the last puzzle's number. | Dealing finishes, puzzles vary, and a number always deals the same one. |

The proofs take three things as given: which counts make which flower, the odds of each color and
shape, and how many seedlings it takes rare luck to get. Tests compare those with a separate model, in
every case. Weights and percentages are compared with it on sample gardens. The screen is tested on
sample games and random keys, and its colors in what's sent to terminals with 16 colors, more or none.

To run the proofs and then the tests, use these commands.

    stet prove --thorough
    stet test --thorough --scripts
