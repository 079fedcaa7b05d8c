// Makes a maze gentler, by turning one numbered square into a star.
import ./maze { Maze, Place, adds_star }
import ./puzzle { Puzzle, certify }
import ./recipe { Level }
import ./rules { needs_revisit }
import ./square_names { name_of }

pub table Refusal | reason: LogLine {
  off_board       | "--star must name a square of this board, such as C3"
  home            | "--star can't go on HOME, which keeps its number"
  already_free    | "--star names a square that's already a star"
  no_revisit      | "--star there would let the die get home without coming back to a square, so try another"
}

// Returns the square that has this name on the sheet, in either case.
pub fn place_named(maze: Maze, name: Str) -> Place {
  claim if succeeds { name_of(result) == name.upper_ascii() }

  maze.places().first_where(place => name_of(place) == name.upper_ascii())
    else fail Refusal.off_board
}

// Returns the puzzle with a star on this square, and a new key. Only an easy maze may then be
// finished without a revisit.
pub fn add(plain: Puzzle, place: Place, level: Level) -> Puzzle {
  claim if succeeds {
    adds_star(plain.maze, result.maze, place) and result.hand == plain.hand
  }

  claim succeeds
    == (plain.maze.square(place) is some(:number(_))
      and place != plain.maze.home
      and (level == :easy or needs_revisit(plain.maze.with_star(place))))

  square = plain.maze.square(place) else fail Refusal.off_board
  if place == plain.maze.home { fail Refusal.home }
  if square is :free { fail Refusal.already_free }

  starred = certify(plain.maze.with_star(place)) else panic("a starred maze failed its check")
  if starred.revisit is :avoidable and level != :easy { fail Refusal.no_revisit }
  starred
}
