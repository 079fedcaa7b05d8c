// Checks a key and its hints against their sheet, from the pages alone.
import ./helpers { only }
import ./layout { expect_clear_map }
import ./picture { Shape, shapes_in }
import ./player { Game, Turn }
import ./reader {
  Tile, arrows_in, clues_in, game_in, grid_in, spots_in, square_named, texts_of, tiles_in,
}

pub fn expect_key_solves(sheet: Str, key: Str) {
  game = game_in(sheet)
  expect game_in(key) == game

  shapes = shapes_in(key)
  tiles = tiles_in(shapes)
  squares = tiles.map(tile => square_named(tile.square_name(), shapes))
  on_sheet = shapes_in(sheet)
  expect tiles.map(tile => square_named(tile.square_name(), on_sheet)) == squares
  expect game.is_solved_by(List.filled_by(tiles.size, i => Turn {
    square: squares[i],
    faces: tiles[i].faces(),
  }))

  expect game.fewest_moves() == tiles.size - 1

  expect_tiles_follow(squares, tiles)
  expect_map_follows(squares, shapes)
  expect_clear_map(shapes)
  expect_true_legend(game, squares, shapes)
  expect_true_promise(game, texts_of(on_sheet).join(" "))
}

pub fn expect_hints_help(strip: [Shape], sheet: Str, key: Str) {
  game = game_in(sheet)
  tiles = tiles_in(shapes_in(key))
  moves = tiles.size - 1
  clues = clues_in(strip)
  expect clues.map(clue => clue.move) == [moves / 4, moves / 2, 3 * moves / 4]
  for clue in clues {
    tile = tiles[clue.move]
    expect clue.square_name == tile.square_name() and clue.faces == tile.faces()
    start = Turn { square: square_named(clue.square_name, shapes_in(sheet)), faces: clue.faces }
    expect Game { ..game, start }.fewest_moves() == moves - clue.move
  }
}

fn expect_tiles_follow(squares: [(Int, Int)], tiles: [Tile]) {
  for i, tile in tiles {
    expect tile.number() == i
    headings = arrows_in(tile.shapes).map(arrow => arrow.heading())
    if i == 0 {
      expect headings.is_empty()
    } else {
      expect headings == [(squares[i].0 - squares[i - 1].0, squares[i].1 - squares[i - 1].1)]
    }

    visits = squares.count(square => square == squares[i])
    visit = squares[..i].count(square => square == squares[i]) + 1
    expect tile.remark() == if visits == 1 { "" } else { "visit {visit} of {visits}" }

    // "A heavy frame marks a return."
    expect (weight(tile) > weight(tiles[0])) == (visit > 1)
  }
}

fn weight(tile: Tile) -> F64 {
  tile.frame.attributes["stroke-width"].to_float() else panic("no width")
}

fn expect_map_follows(squares: [(Int, Int)], shapes: [Shape]) {
  grid = grid_in(shapes)
  spots = spots_in(shapes)
  expect spots.map(spot => grid.square_at(spot.center)) == squares

  // One arrow leaves each spot but the last, and its tip touches the next one's rim.
  arrows = arrows_in(shapes.filter(shape => shape.center.y < grid.bounds.bottom))
  expect arrows.size == spots.size - 1
  var leg: List<(Int, Int)> = [squares[0]]
  for i in 1..spots.size {
    arrow = only(arrows.filter(arrow => arrow.tail.is_at(spots[i - 1].center)))
    radius = spots[i].bounds.right - spots[i].center.x + spots[i].edge
    expect (arrow.tip.distance_to(spots[i].center) - radius).abs() < radius / 20.0
    expect arrow.tail.distance_to(arrow.tip) < arrow.tail.distance_to(spots[i].center)
    expect arrow.color == spots[i].attributes["fill"]

    // "The color changes where the route closes a loop."
    closes_loop = leg.has(squares[i])
    expect (arrow.color != spots[i - 1].attributes["fill"]) == closes_loop
    if closes_loop { leg.clear() }
    leg.push(squares[i])
  }
}

fn expect_true_legend(game: Game, squares: [(Int, Int)], shapes: [Shape]) {
  texts = texts_of(shapes)
  expect texts.has("Home in {game.fewest_moves() else panic("no way home")} moves")
  if game.can_finish_without_revisit() {
    expect texts.has("There's no shorter way home.")
    expect not texts.any(text => text.contains("avoid") or text.contains("back"))
    return
  }

  destination = only(texts.filter_map(text => text.strip_prefix("back to ")?.strip_suffix(".")))
  if destination.strip_prefix("square ") is some(name) {
    expect not game.can_finish_without_returning_to(square_named(name, shapes))
  } else {
    // It may only leave the square unnamed if there's none to name.
    expect destination == "some square"
    expect squares.all(square => game.can_finish_without_returning_to(square))
  }
}

// Only a starred easy sheet leaves it open whether the player has to come back to a square.
fn expect_true_promise(game: Game, words: Str) {
  is_open = words.contains("Level easy ·") and words.contains("· star on ")
  expect words.contains("You may have to come back to some squares") == is_open
  expect words.contains("You'll have to come back to some squares") == not is_open
  expect is_open or not game.can_finish_without_revisit()
}
