# What the Seedlings Reveal

A breeding puzzle for the terminal. You've inherited six unlabeled dahlias, each with 0 to 4 hidden
copies of four genes. Red and Yellow set the color, and Ball and Curl the petals' shape. Enough Red
masks Yellow, and enough Ball masks Curl.

Spend eight rows of garden on crosses, and type your guesses into the table. Each guess shows the
seedlings that it expects beside the ones that grew. Then open the request, and choose the parents
that are likeliest to give that flower.

```text
╭ Garden: 7 rows left ──────────────╮╭ A×B: 18 seedlings ──────────────────────╮
│A×B ●❉❉❉❉❉✶❉✶✶●●●❉✶✶✶❉ ? unlikely  ││             observed  expected          │
│    ··················             ││■ white             0  0                 │
│    ··················             ││■ yellow            0  0                 │
│    ··················             ││■ pink              0  3.4     ━╸        │
│    ··················             ││■ orange       ━━   4  10.1    ━━━━╸    ?│
│    ··················             ││■ crimson ╺━━━━━━  14  4.5     ━━       ?│
```

## Playing

It needs a UTF-8 terminal of at least 80 by 24, and looks best with 256 colors.

    stet build
    tmp/main                # a random puzzle
    tmp/main --puzzle 1     # the same plants and request each time

| Keys | What they do |
|-|-|
| two of `a` to `f`, then `s` | Pair two plants, and sow a row of 18 seeds |
| arrows or `h` `j` `k` `l` | Move around the table |
| `0` to `4`, Space or Backspace | Guess a count, or clear it |
| Tab, Shift-Tab | Look at another cross |
| `r` | Stop sowing, and open the request |
| Enter | Choose the pair on show for the request |
| `n`, `?`, `q` | New puzzle (at the end), help, quit |

## What's proved

- Every seedling in the garden is one that its two real parents can have, by passing on two of their
  four copies of each gene.
- A cross is judged impossible only if no way of filling in its parents' blanks could give all of its
  seedlings. If each of their cells is right or blank, it's never judged impossible.
- The score is the chosen pair's odds as a percentage of the best pair's, rounded down. It's 100 just
  if no pair has better odds, and some pair can always give the requested flower.
- The garden never has more than eight rows of 18. Sowing adds a row whenever there's room and the
  request is sealed. Grown rows, the plants and the request never change during a game.

## What's only tested

- The odds themselves, and which counts give which flower. Every possible cross is compared with a
  separate model that tries each draw. Samples check that seedlings turn up at those odds.
- The expected counts, and the line between "fits" and "unlikely".
- That dealt puzzles can be told apart, and that their requests are worth asking.
- The screen and the keys, including that the request and the answers aren't shown early.
