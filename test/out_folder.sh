#!/bin/sh
# Tries --out on a real disk. The limits in package.stet only bind the built program, $PROGRAM.
set -eu

top=$PWD
name=easy-5x5-1-right

# Documents is a link to another disk, as it may be in a home folder.
mkdir home disk
ln -s "$top/disk" home/Documents
(cd home && "$PROGRAM" --level easy --seed 1 --out Documents > /dev/null)
test -s disk/$name-sheet.svg
test -s disk/$name-key.svg
