#!/bin/sh
# Tries --out on a real disk. The limits in package.stet only bind the built program, $PROGRAM.
set -eu

top=$PWD/tree
name=easy-5x5-1-right
failures=0

complain() {
  echo "$1"
  failures=$((failures + 1))
}

# A home folder with links that stay inside it, and links that leave it for another disk.
make_tree() {
  rm -rf "$top"
  mkdir -p "$top/home/games" "$top/disk/papers" "$top/other"
  ln -s games "$top/home/play"
  ln -s "$top/disk" "$top/home/Documents"
  ln -s Documents/papers "$top/home/shortcut"
  ln -s ../../disk "$top/home/games/shared"
  ln -s ../disk "$top/other/link"
}

make_maze() { (cd "$top/$1" && shift && "$PROGRAM" --level easy --seed 1 "$@" > /dev/null); }

# Wherever the command is run, both pages land in the folder that the shell finds by the same name,
# and nothing is saved anywhere else.
expect_saved() {
  make_tree
  make_maze "$1" --out "$2" || { complain "in $1, --out $2 failed"; return; }
  found=$(cd "$top/$1" && cd -P "$2" && pwd -P)
  test "$(find "$(cd "$top" && pwd -P)" -type f | sort)" \
    = "$(printf '%s\n' "$found/$name-key.svg" "$found/$name-sheet.svg")" \
    || complain "in $1, --out $2 saved the wrong files"
}

for folder in . games play Documents shortcut games/shared ../disk ../other/link; do
  for below in "" / "/new folder/mazes"; do
    expect_saved home "$folder$below"
    expect_saved . "home/$folder$below"
    expect_saved other "$top/home/$folder$below"
  done
  expect_saved home "$top/home/$folder"
done

# The user named the folder, but not a link that someone left in it under a page's name.
for option in "" --out=. --out=../home; do
  make_tree
  echo kept > "$top/disk/letter"
  ln -s "$top/disk/letter" "$top/home/$name-sheet.svg"
  code=0
  make_maze home $option 2> /dev/null || code=$?
  test $code = 1 && test "$(cat "$top/disk/letter")" = kept \
    || complain "with '$option', a link at the sheet's name wasn't refused"
done

# A pack's booklets can be saved here, and through a link.
for folder in "" Documents; do
  make_tree
  (cd "$top/home" && "$PROGRAM" --pack 1,0,0 --seed 1 ${folder:+--out $folder} > /dev/null) \
    && test -s "$top/home/$folder/pack-1-0-0-1-right-keys.html" \
    || complain "a pack wasn't saved in '$folder'"
done

test $failures = 0
