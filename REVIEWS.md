# Reviews

The owner has settled all four questions below, and NOTES.md has the rules that came of them.

## 2027-01-09, second review, at 6259a3d: no bug found

### For the owner to decide
The first review's three questions, below, are still open.
1. **A pack can have the same answer twice.** In `--pack 30,0,0 --seed 173`, mazes 6 and 18 have the
   same starting die, the same 16-move route and the same three hints, and 21 of their 25 squares
   match. A player who has solved one has the answer to the other. Over seeds 1 to 200, 32 such
   packs had two mazes with the same route, square for square, though only that one also had the
   same die. Among each pack's first ten mazes, 3 of the 200 did. It was only seen on easy 5x5
   boards. No rule says that a pack's mazes differ, and rule 9 ties each to its seed. Should they?

### What was tried
This review looked where the first didn't. The saved pages were read back by a new model of the die,
which isn't committed.
- False trails and squares that can't be entered, on 1,500 new mazes at every level and size. All
  were as NOTES.md says. The sparsest had a trail of two moves or more for every 5.3 moves.
- The keys of those mazes, and of 744 starred ones: no arrow's line passes under another step's spot.
- All 54,591 possible stars on those mazes, in the model, to find the extremes: the longest search
  for a way with no revisit, the most visits to a square, the largest shortcuts, and refusals of a
  star that leaves the length as it was. Those and every star on 40 easy mazes, 811 in all, were run
  through the program. Each line, key and refusal was right, and so was the square that the key says
  to come back to, including the 19 keys that say "some square".
- `--hand left` against `--hand right` for 300 easy seeds, which never had the same route.
- The largest pack, `--pack 0,0,30 --size 10 --seed 999999999 --hand both`, which took 60 s. Its
  left-handed booklets printed on A4 in Chromium as 30, 8 and 30 pages.
- A sheet for a 5 mm die on a 10x10 board, a crowded key and a page of hints, viewed in gray.
- Folders' names with spaces, accents, a newline or invalid UTF-8, a deleted working folder, and an
  empty environment. With standard output full or closed, it saves the pages, says that it couldn't
  print, and exits with 101.
- A failed sync, a failed rename and a kill during a save. The earlier pages stayed whole, and the
  next run cleared the temporary file that the kill left.

Nothing was tried on paper, with a real die, or in another browser.

## 2027-01-09, at 2fa2493: no bug found

### For the owner to decide
1. **On easy mazes, most of the stars that would help are refused.** This is the open question in
   NOTES.md, and "one numbered square in thirty" understates it. Over easy seeds 1 to 200, one square
   in 14 is refused, and those are 258 of the 444 stars that would shorten the route. On 63 of the
   200 mazes, every star that would shorten it is refused. With `--level easy --seed 5`, `--star C3`
   would cut 15 moves to 7. It exits with 2 and says "try another", but all 17 other squares that
   can take a star give "15 moves, was 15". The star ticket doesn't list this refusal, and SPEC.md
   asks for a revisit only of hard mazes. It comes from rule 3 in NOTES.md. Should that rule hold
   after a star? On medium and hard, 17% and 10% of the shortening stars are refused, and each of
   the 200 mazes had one that's accepted.
2. **A new sheet replaces one for another die size, with no warning,** as NOTES.md says. Someone who
   saves a maze for 16 mm dice and then for 19 mm in one folder has only the second. Running the
   first command again brings it back.
3. **A wide font can cut off the longest subtitle.** The pages ask for Helvetica or Arial, and fit in
   a font of that width. With DejaVu Sans put in their place, the pages of
   `--size 10 --seed 18446744073709551615 --star J10 --hand both` seem to say "star on J1".

### What was tried
The saved pages were read back and played by a separate model of the die, which isn't committed.
- 36 packs of 20, at every level and size, left-handed and with twins: keys, hints, twins, printed
  lines, and the limits on routes and squares. False trails weren't measured.
- 3,600 single mazes, of which 2,000 were hard 5x5. Every seed gave a maze, in under 3 s. The slowest
  pack, 20 hard 10x10 mazes, took 62 s on a busy machine.
- 542 stars, at every level and size. The 405 that were accepted changed just their square and had a
  shortest key, and the 137 refusals were all as NOTES.md says.
- 60 unpinned mazes against the first version's build (07ed146), which had the same boards and keys.
  A pack's twin was the same when remade alone from its caption.
- Pages in Chromium: the longest subtitle, dice of 5 and 32 mm, a 70-move key, and a key with six
  visits to three squares (`--level hard --seed 16 --star D1`), which is crowded but right. Single
  pages and booklets printed to PDF at true size on Letter. Nothing was tried on paper.
- Odd and out-of-range options and squares' names. With `--star` given twice, the last one is used.
- Saving over a file cut short, a link, a hard link, a folder and a pipe, through linked folders, and
  from twelve runs at once, and stopping a pack during its search. No other file was harmed. A failed
  save can leave a sheet with no key, as NOTES.md says, and exits with 1. `--out new/../x` exits
  with 1 if `new` doesn't exist.
