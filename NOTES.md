# Notes

## Open questions
- SPEC.md only says that hard mazes force a revisit, but also that every route loops back. Here
  every level forces one, and the levels differ in how long the route is and how often it returns.
  Should an easy maze be allowed a way home with no revisit?

## Rules that must always hold
1. I can always get the die home, and the key never shows a move that the rules forbid.
2. There's no shorter way home than the key's.
3. I can't finish a hard maze without coming back to a square.
4. The die in the pictures is a real one: it turns as mine does, and never becomes its mirror image.
5. The sheet shows the very maze and die that the key solves, and gives away nothing of the route.
6. The same seed and options give me the same maze again, so I can reprint a lost key.

## Other rules
- The start is a free square in the bottom row's left half. Home is a numbered square in the top
  row's right half, and the game ends on entering it.
- A maze has one real solution: every way home goes through all of the key's steps, in order.
- The route has 3, 5 or 7 moves for each square along a side, by level, give or take a seventh. At
  least 15%, 25% or 33% of that target are revisits, rounded down, and no square has more than three
  visits.
- There's a false trail of two moves or more for about every five moves. A trail may leave the die
  with no legal move, and the player then starts again.
- At most a fifth of the squares are free, besides the start, and at most an eighth can never be
  entered.
- The other hand with the same seed gives a different maze, and not a mirror image.
- `--die-size` only scales the sheet. It isn't in the file's name, so the new sheet replaces the old.
- `--out` may lead through links. A link that has a page's own name is refused, and left as it is.
- The sheet is saved first, so a run that fails or is stopped may leave a sheet with no key.
- A seed that the program picks is below 1,000,000. One that's given may be up to 2^64 - 1.
