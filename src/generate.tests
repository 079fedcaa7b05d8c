import ./die { Hand }
import ./printed { every_side, printed }
import ./recipe { Level, Side }
import ./samples { game_of, turn_of }

fn expect_fair(recipe: Recipe) {
  puzzle = generate(recipe)
  game = game_of(puzzle.maze)
  expect game.is_solved_by(puzzle.route.map(position => turn_of(position)))
  expect game.fewest_moves() == puzzle.moves()
  expect not game.can_finish_without_revisit()
  expect puzzle.hand == recipe.hand and puzzle.maze.side() == recipe.side
  expect puzzle.maze.square(puzzle.maze.start.place) is some(:free)
  expect puzzle.maze.square(puzzle.maze.home) is some(:number(_))
}

test "a player finds the key legal and shortest, and can't avoid a revisit" {
  set_time_limit(120s)
  level = each(Level.all)
  expect_fair(Recipe { level, side: level.usual_side, hand: each(Hand.all), seed: each(0, 1, 2) })
}

test "every level fits on the smallest board and the largest" {
  set_time_limit(120s)
  side: Side = each(5, 10)
  expect_fair(Recipe { level: each(Level.all), side, hand: :right, seed: u64.max_value() })
}

test "on one board, a harder level has a longer route" {
  set_time_limit(120s)
  moves = Level.all.map(level => generate(Recipe { level, side: 5, hand: :right, seed: 7 }).moves())
  expect moves[0] < moves[1] < moves[2]
}

test "a seed gives the same maze again, and another seed gives another" {
  recipe = Recipe { level: :easy, side: 5, hand: :right, seed: 1 }
  expect generate(recipe).maze == generate(recipe).maze
  expect generate(recipe).maze != generate(Recipe { ..recipe, seed: 2 }).maze
}

fn expect_as_printed(level: Level) {
  (recipe, maze) = printed(level, each(every_side()))
  expect generate(recipe).maze == maze
}

test "an easy seed still gives the maze that it always has" {
  set_time_limit(120s)
  expect_as_printed(:easy)
}

test "a medium seed still gives the maze that it always has" {
  set_time_limit(120s)
  expect_as_printed(:medium)
}

test "a hard seed still gives the maze that it always has" {
  set_time_limit(120s)
  expect_as_printed(:hard)
}
