# Notes

## Open questions
- **Does a parent's own flower count as evidence?** The spec says that a guess is impossible only if
  it couldn't produce an observed *seedling*. The six parents' flowers are shown, as a first clue. A
  guess that contradicts one is labeled "wrong bloom", and that never makes it impossible.
- **When is the requested flower named?** The spec doesn't say. It stays sealed until the player
  stops sowing. Otherwise they could count matching seedlings and ignore the table.

## Rules that must always hold
1. Every seedling gets exactly two of each parent's four copies of a gene, and any two are as likely
   as any other two.
2. My guess is marked impossible only if it couldn't have produced a seedling that I saw, however I
   fill in its blanks. So a right guess is never marked impossible.
3. A guess that could have produced my seedlings, but only by rare luck, is labeled unlikely instead.
4. The seedlings that I'm told to expect are the ones that my guess really gives on average.
5. My final choice is scored on its true odds, and not on luck or on my table. Only a best pair gets
   full marks, and some pair can always give the requested flower.
6. I never get more garden than there is, and what I've grown never changes.
7. The hidden counts stay hidden until I've chosen, and they never change during a game.
