# Roll the Die Home

A maker of mazes for a real die. You tip the die over one edge at a time, and it may enter a
numbered square only if that number is on top before the move. Stars are free. The way home loops
back through old squares, with the die turned differently.

Each run saves two SVG pages, which fit on A4 or Letter, and prints their names:

- **The sheet** has the board, the rules, how to set the die down, and which of the two mirror-image
  dice it needs. Printed at 100%, a square is as wide as the die.
- **The key** has a shortest route, with a separate spot for each visit to a square, and a picture
  of the die after every move.

## Running it

    stet build
    tmp/main                                        # a new medium maze, in this folder
    tmp/main --level hard --seed 7 --out mazes      # mazes/hard-7x7-7-right-sheet.svg and -key.svg
    tmp/main --level easy --hand left --die-size 19

| Option | Default | |
|-|-|-|
| `-l`, `--level` | `medium` | `easy`, `medium` or `hard`: about 15, 30 or 49 moves at the usual size |
| `--size` | 5, 6 or 7, by level | Squares along a side, from 5 to 10. A larger board has a longer route |
| `-s`, `--seed` | random | Both pages show the level, size, seed and hand, which make the same maze again |
| `--hand` | `right` | `right` if 1, 2 and 3 run counterclockwise around their corner, as on most Western dice, or else `left` |
| `--die-size` | 16 | The die's width in millimeters, from 5 to 32. The board can be up to 160 mm wide |
| `-o`, `--out` | `.` | The folder to save in, which is made if it's missing |

It exits with 2 for a wrong option, and with 1 if it can't find a maze or save a page.

## How sure it is

**Proved,** for every run that makes a maze:
- A tip turns the die as it would a solid cube, and never into its mirror image.
- A move is allowed exactly when the rule above allows it.
- One maze is made, from the options that you gave. Both pages are drawn from it, and every die
  that's to be pictured on them is of the hand that you asked for.
- The board has the size that you asked for. The start is a free square in the bottom row's left
  half, and home is a numbered one in the top row's right half.
- Two visits to one square never get the same visit number.
- Drawing the sheet never tips a die.
- The maze depends on nothing outside the program but its level, size, hand and seed. A seed that
  the program picks is below 1,000,000.

The proofs stop at what the drawing functions are given. They say nothing of where the ink goes or
of what's saved, and they don't show that a maze is ever found. src/rules.stet has the limits that
they judge a maze by.

**Checked on every run,** by checks that are proved to let no other maze through. A maze that fails
one is never saved: the program looks for another, or stops.
- The key's route is legal, and gets home.
- No way home is shorter.
- At every level, there's a square that every way home has to come back to.
- Every way home goes through all of the key's steps, in order.
- The route is within a seventh of its level's length, has its level's share of revisits, and is on
  no square more than three times.
- At most a fifth of the squares are free, besides the start.

**Only tested:**
- That the search finds a maze, and that it has enough false trails and few squares that can't be
  entered. A separate model of a player measures those, along with the maze's other rules.
- That a seed gives the maze that it always has. One seed is pinned for each level and size, in
  src/printed.tests, so a change that only affects rare seeds could get past.
- That the pages show the maze and the route that were checked, and that the key names the right
  square to come back to. The tests work out where each shape lands on the page, read the board,
  dice, spots, arrows and tiles from that, and play the key against its sheet by the model. They do
  so for the files that the command saves too.
- That the sheet gives nothing of the route away.
- That a square prints at the die's size, that everything is on the page, and that the board, tiles,
  dice and words don't overlap. The tests have no font, so they estimate how wide a text is.
- Reading the options, and saving the files, including in a linked folder, and that a full disk is
  reported.

Nothing has been tried on paper with a real die.
