import ./answer { expect_hints_help }
import ./hints { hints_for }
import ./key
import ./layout { expect_legible }
import ./picture { Bounds, shapes_in }
import ./pinned { every_side, pinned }
import ./reader { texts_of }
import ./recipe { Level }
import ./samples { lap_maze, puzzle_of }
import ./sheet

test "a strip's hints are on its key, and can be played from on its sheet" {
  set_time_limit(120s)
  (recipe, maze) = pinned(each(Level.all), each(every_side()))
  puzzle = puzzle_of(maze)
  caption = Caption { recipe, number: 30, is_paired: true }
  shapes = shapes_in(draw(caption, hints_for(puzzle)).text())
  expect_hints_help(shapes, sheet.draw(caption, maze, 16).xml(), key.draw(caption, puzzle).xml())

  expect_legible(shapes)
  expect Bounds { left: 0.0, top: 0.0, right: 1860.0, bottom: F64(height) }.holds(shapes[0].bounds)
  expect shapes.all(shape => shapes[0].bounds.holds(shape.bounds))
}

test "a strip names its maze, says how to use it, and has nothing else but three hints" {
  caption = Caption { recipe: pinned(:easy, 6).0, number: 2 }
  hints = hints_for(puzzle_of(lap_maze()))
  shapes = shapes_in(draw(caption, hints).text())
  expect texts_of(shapes) == [
    "Maze 2",
    "Roll the Die Home: Hints",
    "Level easy · size 6 · seed 289626 · right-handed die",
    "Stuck? Read one hint at a time, from the left. With the sheet upright, set your die on the",
    "square that it names, turned just as shown, and play on from there. It can still get home.",
    "After move 1: B3",
    "4 on top",
    "2 facing you",
    "1 to your right",
    "After move 3: A2",
    "1 on top",
    "3 facing you",
    "5 to your right",
    "After move 4: A3",
    "4 on top",
    "1 facing you",
    "5 to your right",
  ]
}
