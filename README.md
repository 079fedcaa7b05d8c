# Roll the Die Home

A maker of mazes for a real die. You tip the die over one edge at a time, and it may enter a
numbered square only if that number is on top before the move. Stars are free. The way home loops
back through old squares, with the die turned differently.

A single maze is saved as two SVG pages, which fit on A4 or Letter:

- **The sheet** has the board with its columns and rows named, the rules, how to set the die down,
  and which of the two mirror-image dice it needs. Printed at 100%, a square is as wide as the die.
- **The key** has a shortest route, with a separate spot for each visit to a square, and a picture
  of the die after every move. Lines may cross, but no arrow hides a square's number or star. Every
  arrow's head shows whole, unless the route is on some square more than three times, which only
  `--star` can cause.

A pack for a class or club is saved as three HTML booklets, to print from a browser at 100%:

- **Sheets** and **keys** are those same pages, marked "Maze 1", "Maze 2" and so on.
- **Hints** has a strip to cut out for each maze, four to a page. A strip shows where the die is,
  and how it sits, after a quarter, half and three quarters of the key's moves.

If your players' dice differ, `--hand both` saves a second set of files with each maze's left-handed
twin, which has every 3 and 4 exchanged and the same route.

If a maze is too much for one player, `--star C3` makes the same maze with that numbered square
turned into a star, and a new key. Its files have their own names, so the plain ones stay. A star
may shorten the route or open other ways home, or it may change nothing. On an easy maze, it may
let the die get home without coming back to any square, so the sheet says only that you may have to.
On a medium or hard maze, such a star is refused.

## Running it

    stet build
    tmp/main                                        # a new medium maze, in this folder
    tmp/main --level hard --seed 7 --out mazes      # mazes/hard-7x7-7-right-sheet.svg and -key.svg
    tmp/main --level easy --seed 5 --die-size 19    # easy-5x5-5-right-sheet-19mm.svg and -key.svg
    tmp/main --level easy --seed 701 --star C3      # easy-5x5-701-star-C3-right-sheet.svg and -key.svg
    tmp/main --pack 4,2,1 --seed 7                  # pack-4-2-1-7-right-sheets.html, -hints, -keys
    tmp/main --pack 4,2,1 --hand both --out club

| Option | Default | |
|-|-|-|
| `--pack` | | `E,M,H`: that many easy, medium and hard mazes, 1 to 30 in all. It can't be given with `--level` |
| `-l`, `--level` | `medium` | `easy`, `medium` or `hard`: about 15, 30 or 49 moves at the usual size |
| `--size` | 5, 6 or 7, by level | Squares along a side, from 5 to 10. A larger board has a longer route |
| `-s`, `--seed` | random | Every page and strip shows the level, size, seed and hand, which make the same maze again. A pack's seed S is at most 999,999,999, and its maze k takes the first of the seeds 100×S+k, 100×S+k+30 and 100×S+k+60 whose route isn't already in the pack |
| `--hand` | `right` | `right` if 1, 2 and 3 run counterclockwise around their corner, as on most Western dice, or else `left`, or `both` |
| `--star` | | A numbered square other than HOME, such as `C3` or `c3`, to turn into a star. It needs `--seed`, and can't be given with `--pack` |
| `--die-size` | 16 | The die's width in millimeters, from 5 to 32. The board can be up to 160 mm wide. For any size but 16, the name of a sheet or a sheets booklet ends with it, as in `-sheet-19mm.svg` |
| `-o`, `--out` | `.` | The folder to save in, which is made if it's missing |

It prints a line for each maze of a pack, or for a star a line like `star on C3: 10 moves, was 16`,
and then the files' names. It exits with 2 for a wrong option or a star that's refused, and with 1
if it can't find a maze, or a new route for a pack's maze, or can't save a file. Saving replaces a
file of the same name, without looking at what's in it.

## How sure it is

The proofs are about the mazes, routes and dice that are handed over to be drawn. That the saved
pages show them correctly is only tested, and so is that a maze is found at all.

**Proved:**
- A tip turns the die as it would a solid cube, and never into its mirror image.
- A move is allowed exactly when it's to a star next door, or to a square next door whose number is
  on top of the die.
- The board has the size that you asked for. START is a star in the bottom row's left half, and HOME
  is a numbered square in the top row's right half.
- A sheet and its key are for the same maze, made from the options that you gave. Every die on them
  is of the hand that they name.
- Nothing but the level, size, hand, seed and star decides which maze you get. A seed that the
  program picks is below 1,000,000, or 10,000 for a pack.
- When a route's visits to a square are numbered for the key, no two get the same number.
- A twin is its maze with every 3 and 4 exchanged, for a real left-handed die. It has the same
  route, square for square. Whatever is proved or checked here of a maze's board and route holds for
  its twin too.
- A pack's maze k has the level, size, hand and seed described above, and is the maze that those
  give alone. The three booklets are made from the same mazes, and each sheet, key and strip is for
  the maze that it names.
- Nothing of a pack is printed or saved unless all its mazes are found.
- The sheets booklet draws no key or hint strip, and drawing a sheet tries no moves.
- The hints come after a quarter, half and three quarters of the moves, rounded down. From each, the
  rest of the key gets your die home, and nothing gets it home in fewer moves.
- A starred maze differs from the plain one in just the square that you named, which had a number
  and now has a star. The same goes for its twin. That a name such as C3 means the square in the
  sheet's column C and row 3 is only tested.
- The check on a star refuses a square of the board only if it's HOME, is already a star, or, on a
  medium or hard maze, would open a way home that never comes back to a square. It always refuses
  those. That the command accepts every other square is only tested.
- When a star's square is refused, nothing is saved, no folder is made, and no result is printed.

**Checked on every run,** by checks that are proved to let no bad maze through. A maze that fails
one is never saved: the program looks for another, or stops.
- The key's route is legal, and gets home.
- No way home is shorter.
- Every way home comes back to some square, unless it's an easy maze with a star. For those, whether
  it does is worked out exactly.
- No two mazes of a pack go through the same squares in the same order.

These are checked in the same way, but before any star is added, so a starred maze may break them:
- There's a particular square that every way home has to come back to. After a star, the key names
  one only if that's still so.
- Every way home goes through all of the key's steps, in order.
- The route is within a seventh of its level's length, has its level's share of revisits, and is on
  no square more than three times. NOTES.md has the numbers.
- At most a fifth of the squares are stars, besides START.

**Only tested:**
- That the search finds a maze, and that it has enough false trails and few squares that can't be
  entered. A separate model of a player measures those, along with the maze's other rules, for
  twins too.
- That a seed gives the maze that it always has. One seed is pinned for each level and size, in
  src/pinned.tests, so a change that only affects rare seeds could get past.
- That the pages show the maze and the route that were checked, and that the key names the right
  square to come back to. The tests work out where each shape lands on the page, read the board,
  dice, spots, arrows and tiles from that, and play the key against its sheet by the model. They do
  so for the files that the command saves too.
- That nothing on a key's map hides a number, a star or a spot, or, with up to three visits to a
  square, an arrow's head.
- That a sheet or a key says that you have to come back to a square only when that's true.
- That a starred maze's files never have the name of the plain maze's, or of those with another
  star, and that the line about the star has the right lengths.
- That saving for one size of die changes no file that was saved for another.
- That a strip shows its hints, in pictures and words that agree with the key, and nothing more.
- That a pack doesn't give up on a maze before it has tried all three of its seeds.
- That a booklet has every maze once and in order, and that `--hand both` saves both sets of files.
- That a sheet, or the sheets booklet, gives nothing of a route away.
- That the booklets print at true size on A4 and Letter, with nothing split and no blank page. That's
  tried in Chromium, and in no other browser.
- That a square prints at the die's size, that everything is on the page, and that the board, tiles,
  dice and words don't overlap. The tests measure text in DejaVu Sans, which is wider than the
  Helvetica or Arial that the pages ask for.
- Reading the options, and refusing wrong ones, such as `--star` with `--pack` or without `--seed`.
  That a refusal gives the right reason and exit code.
- Saving the files, including in a linked folder, and that a full disk is reported.

The message for a maze that isn't found has no test, since no seed is known to cause it.
slow/largest_pack.sh runs the largest pack, and isn't part of `stet test`.

Nothing has been tried on paper with a real die.
