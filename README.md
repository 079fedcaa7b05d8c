# Roll the Die Home

A maker of mazes for a real die. You tip the die over one edge at a time, and it may enter a
numbered square only if that number is on top before the move. Stars are free. The way home loops
back through old squares, with the die turned differently.

Each run saves two SVG pages, which fit on A4 or Letter, and prints their names:

- **The sheet** has the board, the rules, how to set the die down, and which of the two mirror-image
  dice it needs. Printed at 100%, a square is as wide as the die.
- **The key** has a shortest route, with a separate spot for each visit to a square, and a picture
  of the die after every move.

## Running it

    stet build
    tmp/main                                        # a new medium maze, in this folder
    tmp/main --level hard --seed 7 --out mazes      # mazes/hard-7x7-7-right-sheet.svg and -key.svg
    tmp/main --level easy --hand left --die-size 19

| Option | Default | |
|-|-|-|
| `-l`, `--level` | `medium` | `easy`, `medium` or `hard`: about 15, 30 or 49 moves at the usual size |
| `--size` | 5, 6 or 7, by level | Squares along a side, from 5 to 10. A larger board has a longer route |
| `-s`, `--seed` | random | Both pages show the level, size, seed and hand, which make the same maze again |
| `--hand` | `right` | `right` if 1, 2 and 3 run counterclockwise around their corner, as on most Western dice, or else `left` |
| `--die-size` | 16 | The die's width in millimeters, from 5 to 32. The board can be up to 160 mm wide |
| `-o`, `--out` | `.` | The folder to save in, which is made if it's missing |

It exits with 2 for a wrong option, and with 1 if it can't find a maze or save a page.

## How sure it is

**Proved:**
- A tip turns the die as it would a solid cube, and never into its mirror image.
- A move is allowed exactly when the rule above allows it.
- At every step of the route, the die is of the hand that you asked for.
- Two visits to one square never get the same visit number.

**Checked on every run,** by checks that are proved to let no other maze through:
- The key's route is legal, and gets home.
- No way home is shorter.
- Every way home comes back to the square that the key names, at every level.

**Only tested:**
- That the search finds a maze, that the levels get longer, and that a seed repeats its maze.
- That the pages show the maze and the route that were checked. The tests read the numbers, pips and
  arrows back from the SVG, and play them by a separate model of the rules.
- The options, and saving the files.
