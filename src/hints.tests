import ./pinned { every_side, pinned }
import ./player { Game }
import ./recipe { Level }
import ./samples { game_of, lap_maze, puzzle_of, turn_of }

test "the moves are rounded down" {
  puzzle = puzzle_of(lap_maze())
  expect puzzle.moves() == 6 and hints_for(puzzle).map(hint => hint.move) == [1, 3, 4]
}

test "from a hint, a player needs exactly the key's remaining moves" {
  (_, maze) = pinned(each(Level.all), each(every_side()))
  original = puzzle_of(maze)
  for puzzle in [original, original.twin()] {
    for hint in hints_for(puzzle) {
      resumed = Game { ..game_of(puzzle.maze), start: turn_of(hint.position) }
      expect resumed.fewest_moves() == puzzle.moves() - hint.move
    }
  }
}
