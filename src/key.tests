import ./die { Hand }
import ./generate { generate }
import ./picture { shapes_in }
import ./player { Turn }
import ./puzzle { certify }
import ./reader { arrows_in, dice_in, game_in, square_named, texts_in, tiles_in }
import ./recipe { Level }
import ./samples { lap_maze }
import ./sheet

const easy = Recipe { level: :easy, side: 5, hand: :right, seed: 3 }

test "the key counts the moves, and names a square that has to be revisited" {
  texts = texts_in(draw(easy, certify(lap_maze()) else panic("refused")))
  expect texts.has("Home in 6 moves") and texts.has("back to square A3.")
}

test "the key says which visit each step is" {
  texts = texts_in(draw(easy, certify(lap_maze()) else panic("refused")))
  expect texts.filter(text => text.starts_with("visit"))
    == ["visit 1 of 2", "visit 1 of 2", "visit 2 of 2", "visit 2 of 2"]
}

test "someone with only the two pages gets home by the key, in the fewest moves" {
  set_time_limit(120s)
  level = each(Level.all)
  recipe = Recipe { level, side: level.usual_side, hand: each(Hand.all), seed: 11 }
  puzzle = generate(recipe)
  game = game_in(sheet.draw(recipe, puzzle.maze, 16))
  page = draw(recipe, puzzle)
  shapes = shapes_in(page)
  tiles = tiles_in(shapes)
  squares = tiles.map(tile => square_named(tile.square_name(), shapes))
  dice = dice_in(page)
  expect dice.size == squares.size
  expect game.is_solved_by(List.filled_by(dice.size, i => Turn {
    square: squares[i],
    faces: dice[i],
  }))

  expect game.fewest_moves() == squares.size - 1
  expect tiles.flat_map(tile => arrows_in(tile.shapes)).map(arrow => arrow.heading())
    == List.filled_by(
      squares.size - 1,
      i => (squares[i + 1].0 - squares[i].0, squares[i + 1].1 - squares[i].1),
    )

  // The key's own board is the sheet's too.
  expect game_in(page) == game
}
