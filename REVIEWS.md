# Reviews

## 2027-01-09, at 2fa2493: no bug found

### For the owner to decide
1. **On easy mazes, most of the stars that would help are refused.** This is the open question in
   NOTES.md, and "one numbered square in thirty" understates it. Over easy seeds 1 to 200, one square
   in 14 is refused, and those are 258 of the 444 stars that would shorten the route. On 63 of the
   200 mazes, every star that would shorten it is refused. With `--level easy --seed 5`, `--star C3`
   would cut 15 moves to 7. It exits with 2 and says "try another", but all 17 other squares that
   can take a star give "15 moves, was 15". The star ticket doesn't list this refusal, and SPEC.md
   asks for a revisit only of hard mazes. It comes from rule 3 in NOTES.md. Should that rule hold
   after a star? On medium and hard, 17% and 10% of the shortening stars are refused, and each of
   the 200 mazes had one that's accepted.
2. **A new sheet replaces one for another die size, with no warning,** as NOTES.md says. Someone who
   saves a maze for 16 mm dice and then for 19 mm in one folder has only the second. Running the
   first command again brings it back.
3. **A wide font can cut off the longest subtitle.** The pages ask for Helvetica or Arial, and fit in
   a font of that width. With DejaVu Sans put in their place, the pages of
   `--size 10 --seed 18446744073709551615 --star J10 --hand both` seem to say "star on J1".

### What was tried
The saved pages were read back and played by a separate model of the die, which isn't committed.
- 36 packs of 20, at every level and size, left-handed and with twins: keys, hints, twins, printed
  lines, and the limits on routes and squares. False trails weren't measured.
- 3,600 single mazes, of which 2,000 were hard 5x5. Every seed gave a maze, in under 3 s. The slowest
  pack, 20 hard 10x10 mazes, took 62 s on a busy machine.
- 542 stars, at every level and size. The 405 that were accepted changed just their square and had a
  shortest key, and the 137 refusals were all as NOTES.md says.
- 60 unpinned mazes against the first version's build (07ed146), which had the same boards and keys.
  A pack's twin was the same when remade alone from its caption.
- Pages in Chromium: the longest subtitle, dice of 5 and 32 mm, a 70-move key, and a key with six
  visits to three squares (`--level hard --seed 16 --star D1`), which is crowded but right. Single
  pages and booklets printed to PDF at true size on Letter. Nothing was tried on paper.
- Odd and out-of-range options and squares' names. With `--star` given twice, the last one is used.
- Saving over a file cut short, a link, a hard link, a folder and a pipe, through linked folders, and
  from twelve runs at once, and stopping a pack during its search. No other file was harmed. A failed
  save can leave a sheet with no key, as NOTES.md says, and exits with 1. `--out new/../x` exits
  with 1 if `new` doesn't exist.
