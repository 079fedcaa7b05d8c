# Notes

## Rules that must always hold
1. I can always get the die home, and the key never shows a move that the rules forbid.
2. There's no shorter way home than the key's.
3. I can't finish a maze without coming back to a square, unless it's an easy one with a star. No
   page tells me that I have to come back when I needn't.
4. The die in the pictures is a real one: it turns as mine does, and never becomes its mirror image.
5. A sheet shows the very maze and die that its key solves. Neither it nor the sheets booklet gives
   away anything of a route.
6. The same seed and options give me the same maze again, so I can reprint a lost key. Each maze of
   a pack is the same in all three booklets and when I remake it alone from the seed on it, and no
   two of them have the same route.
7. A twin has the same route as its maze, square for square, and every rule of a maze holds for it
   with a real left-handed die.
8. If I set my die down as a hint shows, I can get home in exactly the key's remaining moves.
9. A starred maze differs from the plain one in just the square that I named.
10. Files' names keep stars and dice apart. A starred maze's pages never replace the plain maze's or
    those with a star elsewhere, and a sheet never replaces one for another size of die.

## Other rules

### Mazes
- The game ends on entering HOME.
- The route has 3, 5 or 7 moves for each square along a side, by level, give or take a seventh. At
  least 15%, 25% or 33% of that target are revisits, rounded down.
- There's a false trail of two moves or more for about every five moves. A trail may leave the die
  with no legal move, and the player then starts again.
- At most an eighth of the squares can never be entered.
- Those limits are judged before `--star` adds its star. A starred maze's key is any one of its
  shortest routes.
- `--hand left` gives a different maze from `--hand right`, and not a mirror image.

### Pages
- The key names a square that every way home comes back to. If a star leaves no one such square, it
  says only that every way comes back to some square. If some way never comes back, even a longer
  one, the key says nothing of coming back.
- Every starred easy sheet says "You may have to come back", whether or not its star opens a way
  with no revisit. All other sheets say "You'll have to come back".
- A square's spots run from its top left to its bottom right. The visits that come from above or
  from the left are first, and otherwise they're in the route's order. The spots and their arrows'
  heads are smaller on a square with three visits or more, so that they stay apart.
- A starred maze's pages end their subtitle with "star on C3".
- The pages that `--hand both` makes name that option, and each sheet sends a player with the mirror
  die to the other.
- A subtitle of more than 100 characters is in smaller type.
- A hint strip doesn't give the route's length.

### Options and files
- `--star` takes a square's name just as the sheet has it, apart from its case, so `C03` isn't one.
  A name that isn't on the board is refused.
- Whether the die is too large for a pack goes by the largest board that's really in it.
- Two routes in a pack count as the same whatever their dice. If all three of a maze's seeds repeat
  a route, or one that's tried gives no maze, the pack fails.
- `--out` may lead through links. A link that has a file's own name is refused, and left as it is.
- Files are saved in the order that they're printed, so a run that fails to save or is stopped may
  leave sheets with no keys.
