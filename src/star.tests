import ./pinned { every_side, pinned }
import ./player { Game }
import ./samples { at, game_of, lap_maze, puzzle_of, turns_of }

test "a square is found by its name, in either case" {
  (_, maze) = pinned(:easy, 10)
  letters = each("ABCDEFGHIJ", "abcdefghij")
  for column in 0..10 {
    for row in 0..10 {
      name = "{letters[column..column + 1]}{row + 1}"
      expect place_named(maze, name) == at(column, row)
    }
  }
}

test "only a name that's on the sheet is a square" {
  (_, maze) = pinned(:easy, 5)
  name = each(
    "F1",
    "A6",
    "A0",
    "",
    "C",
    "3",
    "3C",
    "C03",
    "C+3",
    "C-3",
    " C3",
    "C3 ",
    "C33",
    "Ç3",
    "C3,D3",
  )
  expect place_named(maze, name) fails :off_board
}

test "a place that's off the board is refused" {
  plain = puzzle_of(lap_maze())
  expect add(
    plain,
    each(at(-1, 0), at(0, -1), at(3, 0), at(0, 3)),
    each(Level.all),
  ) fails :off_board
}

test "on every square, a star is refused for the player's reason, or has a shortest key" {
  set_time_limit(120s)
  level = each(Level.all)
  (_, maze) = pinned(level, each(every_side()))
  plain = puzzle_of(maze)
  game = game_of(maze)
  for place in maze.places() {
    gentler = game.with_star((place.column, place.row))
    if place == maze.home {
      expect add(plain, place, level) fails :home
    } else if gentler == game {
      expect add(plain, place, level) fails :already_free
    } else if level != :easy and gentler.can_finish_without_revisit() {
      expect add(plain, place, level) fails :no_revisit
    } else {
      starred = add(plain, place, level)
      expect_solves(starred, gentler)
      expect_solves(starred.twin(), gentler.with_3_and_4_exchanged())
      expect starred.moves() <= plain.moves()
    }
  }
}

fn expect_solves(puzzle: Puzzle, game: Game) {
  expect game_of(puzzle.maze) == game and game.fewest_moves() == puzzle.moves()
  expect (puzzle.revisit is :avoidable) == game.can_finish_without_revisit()
  expect game.is_solved_by(turns_of(puzzle.route))
}
