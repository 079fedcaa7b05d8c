// Picks the places along a route from which a stuck player can go on.
import ./die { is_real }
import ./maze { Maze, Position, is_way_home }
import ./puzzle { Puzzle }

// Where the key has the die after this many moves.
pub data Hint { move: Int, position: Position }

pub fn hints_for(puzzle: Puzzle) -> [Hint; 3] {
  claim result[0].move == puzzle.moves() / 4
  claim result[1].move == puzzle.moves() / 2
  claim result[2].move == 3 * puzzle.moves() / 4
  claim every hint in result { is_true(hint, puzzle) }

  [hint_after(puzzle, 1), hint_after(puzzle, 2), hint_after(puzzle, 3)]
}

fn hint_after(puzzle: Puzzle, quarters: Int) -> Hint {
  require 1 <= quarters <= 3
  claim is_true(result, puzzle)

  move = puzzle.moves() * quarters / 4
  proof rest_is_shortest(puzzle, move)
  Hint { move, position: puzzle.route[move] }
}

// A player can set their die down as the hint shows. From there the rest of the key gets home, and
// nothing gets home sooner.
pub spec fn is_true(hint: Hint, puzzle: Puzzle) -> Bool {
  resumed = Maze { ..puzzle.maze, start: hint.position }
  0 <= hint.move < puzzle.route.size
    and is_real(hint.position.die, puzzle.hand)
    and is_way_home(resumed, puzzle.route[hint.move..])
    and every other: List<Position> {
      if is_way_home(resumed, other) { other.size >= puzzle.route.size - hint.move }
    }
}

// A shortcut from the middle of the key would be a shortcut from the start.
proof fn rest_is_shortest(puzzle: Puzzle, move: Int) {
  require 0 <= move < puzzle.route.size
  claim is_true(Hint { move, position: puzzle.route[move] }, puzzle)

  resumed = Maze { ..puzzle.maze, start: puzzle.route[move] }
  prove every other: List<Position> {
    if is_way_home(resumed, other) { other.size >= puzzle.route.size - move }
  } by {
    prove is_way_home(puzzle.maze, puzzle.route[..move] + other)
  }
}
