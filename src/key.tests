import ./answer { expect_key_solves }
import ./die { Hand }
import ./generate { generate }
import ./layout { expect_printable }
import ./pinned { every_side, pinned }
import ./reader { texts_in }
import ./recipe { Level, Recipe }
import ./samples { easy_recipe, lap_maze, puzzle_of, two_loop_maze }
import ./sheet

test "the key counts the moves, and names a square that has to be revisited" {
  texts = texts_in(draw(Caption { recipe: easy_recipe }, puzzle_of(lap_maze())).xml())
  expect texts.has("Home in 6 moves") and texts.has("back to square A3.")
}

test "the key names no square to come back to if each can be avoided" {
  maze = two_loop_maze()
  page = draw(Caption { recipe: easy_recipe }, puzzle_of(maze)).xml()
  expect texts_in(page).has("back to some square.")
  expect_key_solves(sheet.draw(Caption { recipe: easy_recipe }, maze, 16).xml(), page)
}

test "the key says which visit each step is" {
  texts = texts_in(draw(Caption { recipe: easy_recipe }, puzzle_of(lap_maze())).xml())
  expect texts.filter(text => text.starts_with("visit"))
    == ["visit 1 of 2", "visit 1 of 2", "visit 2 of 2", "visit 2 of 2"]
}

test "someone with only the two pages gets home by the key, in the fewest moves" {
  set_time_limit(120s)
  level = each(Level.all)
  recipe = Recipe { level, side: level.usual_side, hand: each(Hand.all), seed: 11 }
  puzzle = generate(recipe)
  expect_key_solves(
    sheet.draw(Caption { recipe }, puzzle.maze, 16).xml(),
    draw(Caption { recipe }, puzzle).xml(),
  )
}

test "at every level and size, the key solves its sheet and can all be seen" {
  set_time_limit(120s)
  (recipe, maze) = pinned(each(Level.all), each(every_side()))
  page = draw(Caption { recipe }, puzzle_of(maze)).xml()
  expect_key_solves(sheet.draw(Caption { recipe }, maze, 16).xml(), page)
  expect_printable(page)
}
