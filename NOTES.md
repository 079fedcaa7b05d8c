# Notes

## Open questions
- SPEC.md only says that hard mazes force a revisit, but also that every route loops back. Here
  every level forces one, and the levels differ in how long the route is and how often it returns.
  Should an easy maze be allowed a way home with no revisit?

## Rules that must always hold
1. I can always get the die home, and the key never shows a move that the rules forbid.
2. There's no shorter way home than the key's.
3. I can't finish a hard maze without coming back to a square.
4. The die in the pictures is a real one: it turns as mine does, and never becomes its mirror image.
5. The sheet shows the very maze and die that the key solves, and gives away nothing of the route.
6. The same seed and options give me the same maze again, so I can reprint a lost key.
