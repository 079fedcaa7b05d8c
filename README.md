# Roll the Die Home

This program makes mazes to print and play with a real die. You tip the die over one edge at a time,
from START to HOME. It may enter a numbered square only if that number is on top before the move,
and it may always enter a star. The way home loops back through old squares, with the die turned
differently.

## Make a maze and print it

Run `stet build` in this folder to build the program. Then ask it for a maze:

    $ tmp/main --level easy --seed 5 --out mazes
    mazes/easy-5x5-5-right-sheet.svg
    mazes/easy-5x5-5-right-key.svg

Open each file in a browser, and print it at 100% on A4 or Letter.

- **The sheet** is the page to play on. It has the board, with its columns and rows named as on the
  key. It gives the rules, and shows how to set the die down and which of the two mirror-image dice
  it needs. A square is as wide as a 16 mm die, unless you give another `--die-size`.
- **The key** is the answer. It has a shortest route, with a separate spot for each visit to a
  square, and a picture of the die after every move. Lines may cross, but no arrow hides a square's
  number or star. Every arrow's head shows whole, unless the route is on some square more than three
  times, which only `--star` can cause.

Leave out `--seed` to get a new maze each time. Every page shows its level, size, seed and hand, and
those make the same maze again.

Saving replaces a file of the same name, without looking at what's in it.

## Make a pack for a class or club

`--pack` takes the numbers of easy, medium and hard mazes, and makes them in that order.

    $ tmp/main --pack 2,1,1 --seed 7 --out mazes
    1: easy 5x5, seed 701, 16 moves
    2: easy 5x5, seed 702, 16 moves
    3: medium 6x6, seed 703, 30 moves
    4: hard 7x7, seed 704, 48 moves
    mazes/pack-2-1-1-7-right-sheets.html
    mazes/pack-2-1-1-7-right-hints.html
    mazes/pack-2-1-1-7-right-keys.html

Print these three booklets from a browser at 100%. The sheets and the keys are the usual pages. The
hints have a strip to cut out for each maze, four to a page. A strip shows where the die is, and how
it sits, after a quarter, half and three quarters of the key's moves. Each page and strip is marked
"Maze 1", "Maze 2" and so on, and shows how to make that maze alone.

If the pack's seed is S, maze k takes the first of the seeds 100×S+k, 100×S+k+30 and 100×S+k+60
whose route isn't already in the pack.

## Make twins for both kinds of dice

If your players' dice differ, add `--hand both` to a maze or a pack. It saves the right-handed maze,
and then a second set of files with its left-handed twin. A twin has every 3 and 4 exchanged, and
the same route.

    $ tmp/main --level easy --seed 5 --hand both --out mazes
    mazes/easy-5x5-5-both-right-sheet.svg
    mazes/easy-5x5-5-both-right-key.svg
    mazes/easy-5x5-5-both-left-sheet.svg
    mazes/easy-5x5-5-both-left-key.svg

## Make a maze gentler with a star

If a maze is too much for one player, `--star` makes the same maze with one numbered square turned
into a star, and a new key. Its files have their own names, so the plain ones stay.

    $ tmp/main --level easy --seed 5 --star C3 --out mazes
    star on C3: 7 moves, was 15
    mazes/easy-5x5-5-star-C3-right-sheet.svg
    mazes/easy-5x5-5-star-C3-right-key.svg

A star may shorten the route or open other ways home, or it may change nothing. On an easy maze, it
may let the die get home without coming back to any square, so the sheet says only that you may have
to. On a medium or hard maze, such a star is refused.

## Options

| Option | Default | What it does |
|-|-|-|
| `-l`, `--level` | `medium` | It's `easy`, `medium` or `hard`, which take about 15, 30 or 49 moves at the usual size. |
| `--size` | 5, 6 or 7, by level | The board has this many squares along a side, from 5 to 10. A larger board has a longer route. |
| `-s`, `--seed` | random | It chooses the maze. It can be up to 2^64 - 1 for a single maze, and 999,999,999 for a pack. |
| `--hand` | `right` | Give `right` if 1, 2 and 3 run counterclockwise around their corner, as on most Western dice, and `left` if they don't. Give `both` for twins. |
| `--die-size` | 16 | This is the die's width in millimeters, from 5 to 32. It only scales the sheets, whose board can be up to 160 mm wide. For any size but 16, the name of a sheet or a sheets booklet ends with it, as in `-sheet-19mm.svg`. |
| `--pack` | | `E,M,H` makes that many easy, medium and hard mazes, 1 to 30 in all. It can't be given with `--level`. |
| `--star` | | It names a numbered square other than HOME, such as `C3` or `c3`. It needs `--seed`, and can't be given with `--pack`. |
| `-o`, `--out` | `.` | The files are saved in this folder, which is made if it's missing. |

The program exits with 2 for a wrong option or a star that's refused. It exits with 1 if it can't
find a maze, can't find a new route for a pack's maze, or can't save a file.

## How sure it is

- **Proved** means that the compiler has shown it for every input.
- **Checked on every run** means that each maze has to pass a check, which is proved to let no bad
  maze through. A maze that fails is never saved: the program looks for another, or stops.
- **Only tested** means that it held for the cases that the tests try.

The proofs and checks are about the mazes, routes and dice that are handed over to be drawn. That
the saved pages show them correctly is only tested. Nothing has been tried on paper with a real die.

### Can I get home, and is the key right?

**Proved.** A tip turns the die as it would a solid cube, and never into its mirror image. A move is
allowed exactly when it's to a star next door, or to a square next door whose number is on top of
the die. When a route's visits to a square are numbered for the key, no two get the same number.

**Checked on every run.** The key's route is legal and gets home, and no way home is shorter.

### Is it a good maze?

**Proved.** The board has the size that you asked for. START is a star in the bottom row's left
half, and HOME is a numbered square in the top row's right half.

**Checked on every run.** Every way home comes back to some square, unless it's an easy maze with a
star. These are checked before any star is added, so a starred maze may break them:
- There's a particular square that every way home has to come back to.
- Every way home goes through all of the key's steps, in order.
- The route is within a seventh of its level's length, has its level's share of revisits, and is on
  no square more than three times. NOTES.md has the numbers.
- At most a fifth of the squares are stars, besides START.

**Only tested.** The search finds a maze, with enough false trails and few squares that can't be
entered. A separate model of a player measures those, along with the maze's other rules, for twins
too. The message for a maze that isn't found has no test, since no seed is known to cause it.

### Can I make the same maze again?

**Proved.** Nothing but the level, size, hand, seed and star decides which maze you get. A seed that
the program picks is below 1,000,000, or 10,000 for a pack.

**Only tested.** A seed gives the maze that it always has. One seed is pinned for each level and
size, in src/pinned.tests, so a change that only affects rare seeds could get past.

### Are the pages right, and will they print?

**Proved.** A sheet and its key are for the same maze, made from the options that you gave. Every
die on them is of the hand that they name. Drawing a sheet tries no moves, and the sheets booklet
draws no key or hint strip.

**Only tested.** The tests work out where each shape lands on a page, read the board, dice, spots,
arrows and tiles from that, and play the key against its sheet by the model. They do so for the
files that the command saves too.
- The pages show the maze and the route that were checked. They say that you have to come back only
  when that's true, and the key names the right square to come back to.
- A sheet, or the sheets booklet, gives nothing of a route away.
- Nothing on a key's map hides a number, a star or a spot, or, with up to three visits to a square,
  an arrow's head.
- A square prints at the die's size, everything is on the page, and the board, tiles, dice and words
  don't overlap. The tests measure text in DejaVu Sans, which is wider than the Helvetica or Arial
  that the pages ask for.
- The booklets print at true size on A4 and Letter, with nothing split and no blank page. That's
  tried in Chromium, and in no other browser.

### Can I rely on a pack and its hints?

**Proved.**
- Maze k has the level, size, hand and seed described above, and is the maze that those give alone.
- The three booklets are made from the same mazes, and each sheet, key and strip is for the maze
  that it names.
- The hints come after a quarter, half and three quarters of the moves, rounded down. From each, the
  rest of the key gets your die home, and nothing gets it home in fewer moves.
- Nothing is printed or saved unless all the mazes are found.

**Checked on every run.** No two mazes of a pack go through the same squares in the same order.

**Only tested.** A pack doesn't give up on a maze before it has tried all three of its seeds. A
booklet has every maze once and in order. A strip shows its hints, in pictures and words that agree
with the key, and nothing more.

### Is a twin the same puzzle?

**Proved.** A twin is its maze with every 3 and 4 exchanged, for a real left-handed die. It has the
same route, square for square. Whatever is proved or checked here of a maze's board and route holds
for its twin too.

**Only tested.** `--hand both` saves both sets of files.

### Does a star do just what I asked?

**Proved.**
- A starred maze differs from the plain one in just the square that you named, which had a number
  and now has a star. The same goes for its twin.
- The check on a star refuses a square of the board only if it's HOME, is already a star, or, on a
  medium or hard maze, would open a way home that never comes back to a square. It always refuses
  those.
- When a star's square is refused, nothing is saved, no folder is made, and no result is printed.

**Checked on every run.** Whether a starred maze can be finished without coming back is worked out
exactly. Its key names a square only if every way home still has to come back to that square.

**Only tested.** A name such as C3 means the square in the sheet's column C and row 3. The command
accepts every square that the check doesn't refuse, and its line about the star has the right
lengths.

### Are my options read, and my files kept?

**Only tested.**
- The options are read correctly, and a wrong one is refused with the right reason and exit code.
- The files are saved, even in a linked folder, and a full disk is reported.
- A starred maze's files never have the names of the plain maze's, or of those with another star.
- Saving for one size of die changes no file that was saved for another.

## Working on it

`stet prove --thorough` proves the claims, and `stet test --thorough --scripts` runs the tests.
slow/largest_pack.sh runs the largest pack, and isn't one of those. Start reading at src/main.stet.
NOTES.md has the rules that a change must keep.
