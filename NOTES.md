# Notes

## Rules that must always hold
1. I can always get the die home, and the key never shows a move that the rules forbid.
2. There's no shorter way home than the key's.
3. I can't finish a maze without coming back to a square, unless it's an easy one with a star.
4. The die in the pictures is a real one: it turns as mine does, and never becomes its mirror image.
5. The sheet shows the very maze and die that the key solves, and gives away nothing of the route.
6. The same seed and options give me the same maze again, so I can reprint a lost key.
7. A twin has the same route as its maze, square for square, and every rule of a maze holds for it
   with a real left-handed die.
8. If I set my die down as a hint shows, I can get home in exactly the key's remaining moves.
9. Maze k is the same maze in all three booklets and when I remake it alone, and the sheets booklet
   gives nothing of any route away.
10. A starred maze differs from the plain one in just the square that I named.
11. Saving a starred maze never replaces the plain maze's pages, or those with a star elsewhere.
12. No page tells me that I have to come back to a square when I needn't.
13. No two mazes of a pack have the same route, and the seed on each one remakes it alone.
14. Saving a sheet never replaces one for another size of die.

## Other rules
- The start is a free square in the bottom row's left half. Home is a numbered square in the top
  row's right half, and the game ends on entering it.
- A maze has one real solution: every way home goes through all of the key's steps, in order.
- The route has 3, 5 or 7 moves for each square along a side, by level, give or take a seventh. At
  least 15%, 25% or 33% of that target are revisits, rounded down, and no square has more than three
  visits.
- There's a false trail of two moves or more for about every five moves. A trail may leave the die
  with no legal move, and the player then starts again.
- At most a fifth of the squares are free, besides the start, and at most an eighth can never be
  entered.
- The single solution and those limits on the route, trails and squares are judged before `--star`
  adds its star. A starred maze's key is any one of its shortest routes.
- `--star` takes a square's name just as the sheet has it, in either case, so `C03` isn't one. It
  needs `--seed`, and can't be given with `--pack`. It's refused for a square that's off the board,
  is HOME or is already a star, as START is. A refusal prints only its reason, and makes no folder.
- A starred maze's pages end their subtitle with "star on C3", and have `star-C3-` before the hand
  in their names. With `--hand both`, the twin has its star on the same square.
- The key names a square that every way home comes back to. If a star leaves no one such square, it
  says only that every way comes back to some square. If some way never comes back, even a longer
  one, the key says nothing of coming back.
- Every starred easy sheet says "You may have to come back", whether or not its star opens a way
  with no revisit. All other sheets say "You'll have to come back".
- A square's spots run from its top left to its bottom right. The visits that come from above or
  from the left are first, and otherwise they're in the route's order. The spots and their arrows'
  heads are smaller on a square with three visits or more, so that they stay apart.
- Every subtitle fits on its page in a font as wide as DejaVu Sans. One of more than 100 characters
  is in smaller type.
- Every sheet has the key's column letters and row numbers.
- `--hand left` gives a different maze from `--hand right`, and not a mirror image. `--hand both`
  gives the right-handed maze and its twin, which has every 3 and 4 exchanged. Those pages name
  their die and `--hand both`, and each sheet sends a player with the mirror die to the other.
- `--pack E,M,H` makes 1 to 30 mazes, easiest first. The pack's seed S is at most 999,999,999, or is
  picked below 10,000. It can't be given with `--level`.
- Maze k takes the first of the seeds 100×S+k, 100×S+k+30 and 100×S+k+60 whose route is new to the
  pack. Routes are the same if they have the same squares in the same order, whatever the die. If
  all three repeat, or one that's tried gives no maze, maze k isn't found and the pack fails.
- A pack is three booklets for each die: sheets, hints and keys. They print on A4 or Letter with
  nothing split and no blank page. Each sheet, key and strip shows "Maze k" and how to remake it.
- A strip's hints come after a quarter, half and three quarters of the moves, rounded down. It shows
  no more of the route, and doesn't give its length.
- Whether the die is too large goes by the largest board that's really in the pack.
- Nothing is printed or saved until every maze has been found.
- `--die-size` only scales the sheets. For any size but 16, the name of a sheet or a sheets booklet
  ends with it, as in `-sheet-19mm.svg`. Keys and hints are the same for every size.
- `--out` may lead through links. A link that has a file's own name is refused, and left as it is.
- Files are saved in the order that they're printed, so a run that fails to save or is stopped may
  leave sheets with no keys.
- A single maze's seed is below 1,000,000 if the program picks it, and may be given up to 2^64 - 1.
