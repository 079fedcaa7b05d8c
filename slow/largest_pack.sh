#!/bin/sh
# Runs the built program, $PROGRAM, on the largest pack, with the largest seed.
# It can take over a minute, so the gate leaves it out. Run it in an empty folder.
set -eu

"$PROGRAM" --pack 0,0,30 --size 10 --seed 999999999 --hand both --out club > printed
test "$(grep -c '^[0-9]*: hard 10x10, seed 999999999[0-9][0-9], [0-9]* moves$' printed)" = 30
test "$(ls -A club | wc -l)" = 6

seq 30 > numbers
for booklet in $(tail -n +31 printed); do
  sed -n 's/.*>Maze \([0-9]*\)<.*/\1/p' "$booklet" | diff numbers -
done

# The last twin's key is the one that its seed gives alone.
"$PROGRAM" --level hard --size 10 --seed 99999999930 --hand both > /dev/null
sed -n '/<title>.*seed 99999999930/,/<\/svg>/p' club/*-both-left-keys.html | grep -v '>Maze 30<' > page
tail -n +2 hard-10x10-99999999930-both-left-key.svg | diff - page
