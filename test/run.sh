#!/bin/sh
# Runs the built program, $PROGRAM, in an empty folder.
set -eu

# The largest maze, with the largest seed, comes out the same twice.
seed=18446744073709551615
for folder in first second; do
  "$PROGRAM" --level hard --size 10 --seed $seed --out $folder > printed
done
diff -r first second

name=second/hard-10x10-$seed-right
printf '%s\n' $name-sheet.svg $name-key.svg | diff - printed
test "$(grep -c 'class="square"' $name-sheet.svg)" = 100

# The key has a die for the start, and one for each move.
moves=$(sed -n 's/.*>Home in \([0-9]*\) moves<.*/\1/p' $name-key.svg)
test "$moves" -ge 60
test "$(grep -c 'class="top"' $name-key.svg)" = $((moves + 1))

# A star on the largest maze adds its own pages, and leaves the plain ones as they were.
"$PROGRAM" --level hard --size 10 --seed $seed --star j10 --hand both --out second > printed
grep -qx "star on J10: [0-9]* moves, was $moves" printed
test "$(ls second/*-star-J10-both-*.svg | wc -l)" = 4
diff -r -x '*-star-*' first second

# With no options, it saves a medium maze here.
"$PROGRAM" > printed
test -s medium-6x6-*-right-sheet.svg
test -s medium-6x6-*-right-key.svg

code=0
"$PROGRAM" --size 11 2> error || code=$?
test $code = 2
grep -q -- '--size must be 5 to 10' error

# A star that's refused doesn't even make the folder.
code=0
"$PROGRAM" --level medium --seed 1 --star C5 --out refused > printed 2> error || code=$?
test $code = 2
test ! -s printed
test ! -e refused
grep -q -- '--star' error

# A pack of 30 has each maze once in each booklet, in order. slow/largest_pack.sh has larger boards.
"$PROGRAM" --pack 28,1,1 --seed 999999999 --hand both --out club > printed
test "$(wc -l < printed)" = 36
seq 30 > numbers
for booklet in $(tail -n +31 printed); do
  sed -n 's/.*>Maze \([0-9]*\)<.*/\1/p' "$booklet" | diff numbers -
done

# Seed 17318 has the route of this pack's maze 6.
"$PROGRAM" --pack 30,0,0 --seed 173 > printed
grep -q '^18: easy 5x5, seed 17348,' printed
