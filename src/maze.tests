import ./samples { at, maze_of }

test "it's the number on top before the move that counts, and not the one after" {
  // Tipping north would bring 2 to the top.
  maze = maze_of("2* *1", at(1, 0))
  expect maze.tip(maze.start, :north) is none
  expect maze.tip(maze.start, :east)
    == Position { place: at(1, 1), die: Die { top: 4, south: 2, east: 1 } }
}

test "a free square takes any number" {
  maze = maze_of("** *1", at(1, 0))
  from = Position { place: at(0, 1), die: Die { top: each(1, 6), south: 2, east: 3 } }
  expect maze.tip(from, :north)?.place == at(0, 0)
}

test "the die can't leave the board" {
  maze = maze_of("*", at(0, 0))
  expect maze.tip(maze.start, each(Direction.all)) is none
}

test "places are listed in reading order" {
  expect maze_of("** **", at(0, 0)).places() == [at(0, 0), at(1, 0), at(0, 1), at(1, 1)]
}
