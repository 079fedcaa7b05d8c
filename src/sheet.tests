import ./generate { generate }
import ./layout { expect_printable }
import ./maze { Square }
import ./picture { paper_of, shapes_in, turning }
import ./pinned { every_side, pinned }
import ./player { faces_of }
import ./reader {
  Cube, cubes_in, dice_in, game_in, grid_in, pips_on, shapes_on, square_named, text_at, texts_in,
}
import ./recipe { Level, Recipe }
import ./samples { at, easy_recipe, game_of, lap_maze, maze_of }

fn page_of(recipe: Recipe, maze: Maze, die_size: Int) -> Text {
  draw(Caption { recipe }, maze, die_size).xml()
}

test "the sheet shows the maze, and its die in a picture and in words" {
  recipe = Recipe { ..easy_recipe, hand: each(Hand.all) }
  maze = generate(recipe).maze
  page = page_of(recipe, maze, 16)
  expect game_in(page) == game_of(maze)
  Die { top, south, east } = maze.start.die
  expect ["{top} on top", "{south} facing you", "{east} to your"].all(
    text => texts_in(page).has(text)
  )
}

test "the corner of 1, 2 and 3 is pictured and named for the hand that's needed" {
  (hand, turn) = each((Hand.right, ">counterclockwise around"), (Hand.left, ">clockwise around"))
  page = page_of(Recipe { ..easy_recipe, hand }, lap_maze(), 16)
  [_, corner] = dice_in(page) else panic("expected two dice")
  expect [corner.top, corner.south, corner.east].sorted() == [1, 2, 3]
  expect corner == if hand == :right { faces_of(1, 2, 3) } else { faces_of(1, 3, 2) }
  expect page.contains("a {hand.name}-handed die") and page.contains(turn)
}

test "1, 2 and 3 run around the pictured corner the way that the sheet says" {
  hand = each(Hand.all)
  shapes = shapes_in(page_of(Recipe { ..easy_recipe, hand }, lap_maze(), 16))
  Cube { top, front, right } = cubes_in(shapes)[1]
  [one, two, three] =
    [top, front, right].sorted_by(face => pips_on(face, shapes)) else panic("expected three faces")
  is_clockwise = turning(one.center, two.center, three.center) > 0.0
  expect is_clockwise == (hand == :left)
}

test "a square is as wide as the die" {
  expect page_of(easy_recipe, lap_maze(), 19).contains("translate(645 230) scale(1.90)")
}

test "the largest board fits on Letter paper, inside margins of half an inch" {
  maze = maze_of("********** ".repeat(10), at(9, 0))
  expect page_of(easy_recipe, maze, max_board_size / 10)
    .contains(`width="186.0mm" height="254.0mm"`)
}

test "with any die that fits, the same maze is printed whole, and at the die's size" {
  set_time_limit(120s)
  (recipe, maze) = pinned(:medium, each(every_side()))
  for die_size in 5..=160 / recipe.side {
    page = page_of(recipe, maze, die_size)
    expect_printable(page)
    expect game_in(page) == game_of(maze)
    millimeters = grid_in(shapes_in(page)).square_size() / paper_of(page).units_per_mm
    expect (millimeters - F64(die_size)).abs() < 0.001
  }
}

test "columns are lettered and rows are numbered, as on the key" {
  (recipe, maze) = pinned(:easy, each(every_side()))
  shapes = shapes_in(page_of(recipe, maze, each(5, 160 / recipe.side)))
  for i in 0..recipe.side {
    expect square_named("{"ABCDEFGHIJ"[i..i + 1]}{i + 1}", shapes) == (i, i)
  }
}

// Each line of the file is what it would be on a board of only one kind of square, which has no
// such route.
test "nothing on the sheet depends on the route" {
  (recipe, maze) = pinned(each(Level.all), 5)
  lines = lines_of(recipe, maze)
  var places = maze.places().reversed()
  for i, line in lines {
    square = if line.contains(`class="square"`) {
      maze.square(places.pop() else panic("too many squares")) else panic("off the board")
    } else {
      Square.free
    }

    plain = lines_of(recipe, Maze { ..maze, rows: List.filled(5, List.filled(5, square)) })
    expect plain.size == lines.size and plain[i] == line
  }

  expect places.is_empty()
}

fn lines_of(recipe: Recipe, maze: Maze) -> List<Text> {
  page_of(recipe, maze, 16).lines().map(line => "{line}")
}

test "the words about the starting die stand by the faces that they name" {
  shapes = shapes_in(page_of(easy_recipe, lap_maze(), 16))
  Cube { top, front, right } = cubes_in(shapes)[0]
  expect text_at(shapes, "1 on top").y < top.bounds.top
  expect text_at(shapes, "2 facing you").y > front.bounds.bottom
  expect text_at(shapes, "3 to your").x > right.bounds.right
  expect text_at(shapes, "Set your die on START").y < top.bounds.top
}

test "the sheet gives the rule that the key follows, and the option for the other hand" {
  (hand, other) = each((Hand.right, "left"), (Hand.left, "right"))
  words = texts_in(page_of(Recipe { ..easy_recipe, hand }, lap_maze(), 16)).join(" ")
  expect words.contains("only if that number is on top before you tip it. Stars are free")
  expect words.contains("make a sheet with --hand {other}.")
}

test "a paired sheet names its die, and sends the mirror die to the other sheet" {
  (hand, other) = each((Hand.right, "left"), (Hand.left, "right"))
  (recipe, maze) = pinned(:medium, 10)
  caption = Caption { recipe: Recipe { ..recipe, hand, seed: u64.max_value() }, is_paired: true }
  page = draw(caption, maze, 16).xml()
  words = texts_in(page).join(" ")
  expect words.contains("{hand.name}-handed die · made with --hand both")
  expect words.contains("its mirror image, use the other sheet, for a {other}-handed die.")
  expect words.count("--hand") == 1
  expect_printable(page)
}

test "the start and home are the only squares with an outline, in the color of their word" {
  (recipe, maze) = pinned(:hard, 7)
  shapes = shapes_in(page_of(recipe, maze, 16))
  grid = grid_in(shapes)
  outlines = shapes.filter(
    shape => shape.class != "square" and grid.cells.any(cell => cell.bounds == shape.bounds)
  )
  expect outlines.map(
    outline => shapes_on(outline, shapes)
      .filter(
        shape => shape.kind is :text and shape.attributes["fill"] == outline.attributes["stroke"]
      )
      .map(shape => shape.text)
  ) == [["START"], ["HOME"]]
}
