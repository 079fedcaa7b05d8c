// Reads a page back as a player would, from what's drawn on it.
import ./picture { Bounds, Point, Shape, bounds_of, precision, shapes_in }
import ./player { Faces, Game, Turn, faces_of }

// The three faces that show on a pictured die.
pub data Cube { top: Shape, front: Shape, right: Shape }

// Knows a face only by where it is. The top leans back to the right, the front hangs from its near
// edge, and the third face joins the right edges of both.
pub fn cubes_in(shapes: [Shape]) -> List<Cube> {
  faces = shapes.filter(shape => shape.kind is :rect)
  faces.filter(face => is_top_face(face)).map(top => {
    [far_right, near_left, near_right] = top_corners(top)
    front = only(
      faces.filter(
        face => face != top and face.has_corner(near_left) and face.has_corner(near_right)
      )
    )
    expect near_left.is_at(Point { x: front.bounds.left, y: front.bounds.top })
    expect near_right.is_at(Point { x: front.bounds.right, y: front.bounds.top })
    right = only(
      faces.filter(
        face => face.has_corner(far_right)
          and face.has_corner(near_right)
          and face.has_corner(Point { x: near_right.x, y: front.bounds.bottom })
      )
    )
    Cube { top, front, right }
  })
}

fn is_top_face(face: Shape) -> Bool {
  [far_right, near_left, near_right] = top_corners(face)
  face.has_corner(far_right)
    and face.has_corner(near_left)
    and near_left.x + precision < near_right.x < far_right.x - precision
}

// Returns the far right, near left and near right corners, if the face lies as a top does.
fn top_corners(face: Shape) -> [Point; 3] {
  Bounds { left, top, right, bottom } = face.bounds
  near_edge = bounds_of(face.corners.filter(corner => corner.y > bottom - precision))
  [
    Point { x: right, y: top },
    Point { x: left, y: bottom },
    Point { x: near_edge.right, y: bottom },
  ]
}

// Counts a face's pips, which have to be painted after it, in another color, and to stand clear of
// its edges and of each other.
pub fn pips_on(face: Shape, shapes: [Shape]) -> Int {
  later = shapes[(shapes.find(face) else panic("not drawn"))..]
  pips = later.filter(shape => shape.kind is :circle and face.covers(shape.center))
  for pip in pips {
    expect pip.attributes["fill"] != face.attributes["fill"]
    expect pip.corners.all(corner => face.covers(corner))
    expect pips.count(other => pip.corners.any(corner => other.covers(corner)) and other != pip)
      == 0
    expect pips.count(other => pip.covers(other.center)) == 1
  }

  pips.size
}

// Returns every die that's pictured, in order.
pub fn dice_in(page: Str) -> List<Faces> {
  shapes = shapes_in(page)
  cubes_in(shapes).map(
    cube => faces_of(
      pips_on(cube.top, shapes),
      pips_on(cube.front, shapes),
      pips_on(cube.right, shapes),
    )
  )
}

pub fn only<T: Copy>(items: [T]) -> T {
  [item] = items else panic("expected one, but found {items.size}")
  item
}

// Reads the board, and the first die that's pictured as the one to start with.
pub fn game_in(page: Str) -> Game {
  squares = page.lines().filter(line => line.contains(`class="square"`))
  side = squares.size.isqrt()
  var board = List.filled(side, List.filled(side, -1))
  for line in squares {
    (x, y) = square_of(line)
    board[y][x] = if line.contains("star") { 0 } else { number(texts_in(line)[0]) }
  }

  start = squares.first_where(line => texts_in(line).has("START")) else panic("no start")
  home = squares.first_where(line => texts_in(line).has("HOME")) else panic("no home")
  Game {
    board,
    start: Turn { square: square_of(start), faces: dice_in(page)[0] },
    home: square_of(home),
  }
}

pub fn texts_in(page: Str) -> List<Text> {
  tags = page.split('<').filter(tag => tag.starts_with("text "))
  tags.filter_map(tag => tag.cut('>').1.map(text => "{text}"))
}

fn square_of(line: Str) -> (Int, Int) {
  (x, y) = offset_of(line)
  (x / 100, y / 100)
}

fn offset_of(line: Str) -> (Int, Int) {
  offsets = between(line, "translate(", ')').words().list()
  (number(offsets[0]), number(offsets[1]))
}

fn between(text: Str, before: Str, after: u8) -> Text {
  rest = text.cut_text(before).1 else panic("not found")
  "{rest[..rest.find_or_end(after)]}"
}

fn number(text: Str) -> Int { text.to_int() else panic("not a number") }

// Returns where each of the key's numbered spots is, in units of which a square has 100. They're
// listed from 0 up.
pub fn spots_in(map: Str) -> List<(Int, Int)> {
  spots = map.lines().filter(line => line.contains(`class="spot"`))
  for index, line in spots { expect texts_in(line) == ["{index}"] }
  spots.map(line => offset_of(line))
}

// Returns the square that each of the key's tiles names.
pub fn squares_named_in(key: Str) -> List<(Int, Int)> {
  names = key.lines().filter(line => line.contains(`class="place"`)).map(line => texts_in(line)[0])
  names.map(name => (Int(name[0]) - 'A', number(name[1..]) - 1))
}

// Returns the way that each tile's arrow points, as columns and rows.
pub fn tips_in(key: Str) -> List<(Int, Int)> {
  key.lines().filter(line => line.contains(`class="tip"`)).map(line => {
    matrix = between(line, "matrix(", ')').words().list()
    (number(matrix[0]), number(matrix[1]))
  })
}
