import ./generate { generate }
import ./layout { expect_printable }
import ./picture { paper_of, shapes_in, turning }
import ./player { faces_of }
import ./printed { every_side, printed }
import ./reader { Cube, cubes_in, dice_in, game_in, grid_in, pips_on, texts_in }
import ./samples { game_of, lap_maze, maze_of, at }

const easy = Recipe { level: :easy, side: 5, hand: :right, seed: 3 }

test "the sheet shows the maze, and its die in a picture and in words" {
  recipe = Recipe { ..easy, hand: each(Hand.all) }
  maze = generate(recipe).maze
  page = draw(recipe, maze, 16)
  expect game_in(page) == game_of(maze)
  Die { top, south, east } = maze.start.die
  expect ["{top} on top", "{south} facing you", "{east} to your"].all(
    text => texts_in(page).has(text)
  )
}

test "the corner of 1, 2 and 3 is pictured and named for the hand that's needed" {
  (hand, turn) = each((Hand.right, ">counterclockwise around"), (Hand.left, ">clockwise around"))
  page = draw(Recipe { ..easy, hand }, lap_maze(), 16)
  [_, corner] = dice_in(page) else panic("expected two dice")
  expect [corner.top, corner.south, corner.east].sorted() == [1, 2, 3]
  expect corner == if hand == :right { faces_of(1, 2, 3) } else { faces_of(1, 3, 2) }
  expect page.contains("a {hand.name}-handed die") and page.contains(turn)
}

test "1, 2 and 3 run around the pictured corner the way that the sheet says" {
  hand = each(Hand.all)
  shapes = shapes_in(draw(Recipe { ..easy, hand }, lap_maze(), 16))
  Cube { top, front, right } = cubes_in(shapes)[1]
  [one, two, three] =
    [top, front, right].sorted_by(face => pips_on(face, shapes)) else panic("expected three faces")
  is_clockwise = turning(one.center, two.center, three.center) > 0.0
  expect is_clockwise == (hand == :left)
}

test "a square is as wide as the die" {
  expect draw(easy, lap_maze(), 19).contains("translate(645 230) scale(1.90)")
}

test "the largest board fits on Letter paper, inside margins of half an inch" {
  maze = maze_of("********** ".repeat(10), at(9, 0))
  expect draw(easy, maze, max_board_size / 10).contains(`width="186.0mm" height="254.0mm"`)
}

test "with any die that fits, the same maze is printed whole, and at the die's size" {
  set_time_limit(120s)
  (recipe, maze) = printed(:medium, each(every_side()))
  for die_size in 5..=160 / recipe.side {
    page = draw(recipe, maze, die_size)
    expect_printable(page)
    expect game_in(page) == game_of(maze)
    millimeters = grid_in(shapes_in(page)).square_size() / paper_of(page).units_per_mm
    expect (millimeters - F64(die_size)).abs() < 0.001
  }
}
