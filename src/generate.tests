import ./die { Hand }
import ./pinned { every_side, pinned }
import ./recipe { Level, Side }
import ./samples { game_of, puzzle_of, turns_of }

fn expect_fair(recipe: Recipe) { expect_keeps_rules(recipe, generate(recipe)) }

// The rules in README.md and NOTES.md, with their own numbers, as the plain model finds them.
fn expect_keeps_rules(recipe: Recipe, puzzle: Puzzle) {
  game = game_of(puzzle.maze)
  route = turns_of(puzzle.route)
  expect game.is_solved_by(route) and game.fewest_moves() == puzzle.moves()
  expect not game.can_finish_without_revisit()
  expect game.has_no_way_but(route)
  expect puzzle.hand == recipe.hand

  side = recipe.side
  expect game.board.size == side and game.board.all(row => row.size == side)
  (start, home) = (game.start.square, game.home)
  expect start.1 == side - 1 and 2 * (start.0 + 1) <= side and game.board[start.1][start.0] == 0
  expect home.1 == 0 and 2 * home.0 >= side and game.board[home.1][home.0] != 0

  (moves_per_side, revisit_percent) = match recipe.level {
    :easy => (3, 15)
    :medium => (5, 25)
    :hard => (7, 33)
  }

  target = moves_per_side * side
  squares = route.map(turn => turn.square)
  expect 6 * target <= 7 * (route.size - 1) <= 8 * target
  expect squares.size - Set.of(squares).size >= target * revisit_percent / 100
  expect squares.all(square => squares.count(other => other == square) <= 3)
  expect game.false_trails(route).count(moves => moves >= 2) >= target / 5
  expect 5 * (game.board.sum(row => row.count(number => number == 0)) - 1) <= side * side
  expect 8 * game.squares_never_entered() <= side * side
}

test "a player finds the key legal and shortest, and can't avoid a revisit" {
  set_time_limit(120s)
  level = each(Level.all)
  expect_fair(Recipe { level, side: level.usual_side, hand: each(Hand.all), seed: each(0, 1, 2) })
}

test "every level fits on the smallest board and the largest" {
  set_time_limit(120s)
  side: Side = each(5, 10)
  expect_fair(Recipe { level: each(Level.all), side, hand: :right, seed: u64.max_value() })
}

test "on one board, a harder level has a longer route" {
  set_time_limit(120s)
  moves = Level.all.map(level => generate(Recipe { level, side: 5, hand: :right, seed: 7 }).moves())
  expect moves[0] < moves[1] < moves[2]
}

test "a seed gives the same maze again, and another seed gives another" {
  recipe = Recipe { level: :easy, side: 5, hand: :right, seed: 1 }
  expect generate(recipe).maze == generate(recipe).maze
  expect generate(recipe).maze != generate(Recipe { ..recipe, seed: 2 }).maze
}

test "any seed gives a maze that keeps the rules" (level: Level, hand: Hand, seed: u64) {
  set_time_limit(120s)
  expect_fair(Recipe { level, side: 5, hand, seed })
}

test "the other hand gives a different maze, and not a mirror image" {
  (recipe, maze) = pinned(:easy, 5)
  other = generate(Recipe { ..recipe, hand: :right }).maze
  expect recipe.hand == :left
  expect other.rows != maze.rows and other.rows != maze.rows.map(row => row.reversed())
}

test "a twin has its maze's route, and keeps every rule with the other die" {
  (recipe, maze) = pinned(each(Level.all), each(every_side()))
  puzzle = puzzle_of(maze)
  twin = puzzle.twin()
  expect twin.route.map(position => position.place) == puzzle.route.map(position => position.place)
  expect game_of(twin.maze) == game_of(maze).with_3_and_4_exchanged()
  expect twin.maze.start.die.hand() == twin.hand and twin.hand != puzzle.hand
  :at(place) = twin.revisit else panic("no square to come back to")
  expect not game_of(twin.maze).can_finish_without_returning_to((place.column, place.row))
  expect_keeps_rules(Recipe { ..recipe, hand: twin.hand }, twin)
}

fn expect_as_pinned(level: Level) {
  (recipe, maze) = pinned(level, each(every_side()))
  puzzle = generate(recipe)
  expect puzzle.maze == maze
  expect_keeps_rules(recipe, puzzle)
}

test "an easy seed still gives the maze that it always has" {
  set_time_limit(120s)
  expect_as_pinned(:easy)
}

test "a medium seed still gives the maze that it always has" {
  set_time_limit(120s)
  expect_as_pinned(:medium)
}

test "a hard seed still gives the maze that it always has" {
  set_time_limit(120s)
  expect_as_pinned(:hard)
}
