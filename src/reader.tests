// Reads a page back as a player would. A class may say what kind of thing a shape is, but what it
// stands for comes only from where it's drawn.
import ./helpers { number, only }
import ./picture { Bounds, Point, Shape, bounds_of, precision, shapes_in }
import ./player { Faces, Game, Turn, faces_of }

// The three faces that show on a pictured die.
pub data Cube { top: Shape, front: Shape, right: Shape }

// Knows a face only by where it is. The top leans back to the right, the front hangs from its near
// edge, and the third face joins the right edges of both.
pub fn cubes_in(shapes: [Shape]) -> List<Cube> {
  faces = shapes.filter(shape => shape.kind is :rect)
  faces.filter(face => is_top_face(face)).map(top => {
    [far_right, near_left, near_right] = top_corners(top)
    front = only(
      faces.filter(
        face => face != top and face.has_corner(near_left) and face.has_corner(near_right)
      )
    )
    expect near_left.is_at(Point { x: front.bounds.left, y: front.bounds.top })
    expect near_right.is_at(Point { x: front.bounds.right, y: front.bounds.top })
    right = only(
      faces.filter(
        face => face.has_corner(far_right)
          and face.has_corner(near_right)
          and face.has_corner(Point { x: near_right.x, y: front.bounds.bottom })
      )
    )
    Cube { top, front, right }
  })
}

fn is_top_face(face: Shape) -> Bool {
  [far_right, near_left, near_right] = top_corners(face)
  face.has_corner(far_right)
    and face.has_corner(near_left)
    and near_left.x + precision < near_right.x < far_right.x - precision
}

// Returns the far right, near left and near right corners, if the face lies as a top does.
fn top_corners(face: Shape) -> [Point; 3] {
  Bounds { left, top, right, bottom } = face.bounds
  near_edge = bounds_of(face.corners.filter(corner => corner.y > bottom - precision))
  [
    Point { x: right, y: top },
    Point { x: left, y: bottom },
    Point { x: near_edge.right, y: bottom },
  ]
}

// Counts a face's pips, which have to be painted after it, in another color, and to stand clear of
// its edges and of each other.
pub fn pips_on(face: Shape, shapes: [Shape]) -> Int {
  later = shapes[(shapes.find(face) else panic("not drawn"))..]
  pips = later.filter(shape => shape.kind is :circle and face.covers(shape.center))
  for pip in pips {
    expect pip.attributes["fill"] != face.attributes["fill"]
    expect pip.corners.all(corner => face.covers(corner))
    expect pips.count(other => pip.corners.any(corner => other.covers(corner)) and other != pip)
      == 0
    expect pips.count(other => pip.covers(other.center)) == 1
  }

  pips.size
}

// Returns every die that's pictured, in order.
pub fn dice_in(page: Str) -> List<Faces> { dice_among(shapes_in(page)) }

fn dice_among(shapes: [Shape]) -> List<Faces> {
  cubes_in(shapes).map(cube => faces_on(cube, shapes))
}

fn faces_on(cube: Cube, shapes: [Shape]) -> Faces {
  faces_of(pips_on(cube.top, shapes), pips_on(cube.front, shapes), pips_on(cube.right, shapes))
}

pub fn texts_in(page: Str) -> List<Text> { texts_of(shapes_in(page)) }

pub fn texts_of(shapes: [Shape]) -> List<Text> {
  shapes.filter(shape => shape.kind is :text).map(shape => shape.text)
}

pub fn subtitle_of(page: Str) -> Text {
  only(texts_in(page).filter(text => text.starts_with("Level ")))
}

// Returns the shapes whose centers are on this one, itself included.
pub fn shapes_on(ground: Shape, shapes: [Shape]) -> List<Shape> {
  shapes.filter(shape => ground.covers(shape.center))
}

// A board's squares, in reading order.
pub data Grid { cells: List<Shape>, side: Int, bounds: Bounds }

// The squares have to be alike, and to meet with no gap.
pub fn grid_in(shapes: [Shape]) -> Grid {
  drawn = shapes.filter(shape => shape.kind is :rect and shape.class == "square")
  cells = drawn.sorted_by(cell => (cell.center.y.round(), cell.center.x))
  grid = Grid {
    cells,
    side: cells.size.isqrt(),
    bounds: bounds_of(cells.flat_map(cell => cell.corners)),
  }

  expect cells.size == grid.side * grid.side
  for i, cell in cells {
    Bounds { left, top, right, bottom } = cell.bounds
    expect Point { x: left, y: top }.is_at(grid.corner(i % grid.side, i / grid.side))
    expect Point { x: right, y: bottom }.is_at(grid.corner(i % grid.side + 1, i / grid.side + 1))
  }

  grid
}

pub fn Grid.square_size(self) -> F64 { (@bounds.right - @bounds.left) / F64(@side) }

fn Grid.corner(self, column: Int, row: Int) -> Point {
  Point {
    x: @bounds.left + F64(column) * @square_size(),
    y: @bounds.top + F64(row) * @square_size(),
  }
}

pub fn Grid.square_at(self, point: Point) -> (Int, Int) {
  index = @cells.find_where(cell => cell.covers(point)) else panic("off the board")
  (index % @side, index / @side)
}

// Returns the squares' numbers and stars.
pub fn marks_in(shapes: [Shape]) -> List<Shape> {
  shapes.filter(
    shape => shape.class == "star"
      or shape.class is "square" | "mark" and shape.text.to_int() is not none
  )
}

// Reads the board, and the first die that's pictured as the one to start with.
pub fn game_in(page: Str) -> Game {
  shapes = shapes_in(page)
  grid = grid_in(shapes)
  marks = marks_in(shapes)
  numbers = grid.cells.map(cell => {
    mark = only(shapes_on(cell, marks))
    if mark.class == "star" { 0 } else { number(mark.text) }
  })

  Game {
    board: numbers.chunks(grid.side).map(row => copy row),
    start: Turn {
      square: grid.square_at(text_at(shapes, "START")),
      faces: faces_on(cubes_in(shapes)[0], shapes),
    },
    home: grid.square_at(text_at(shapes, "HOME")),
  }
}

pub fn text_at(shapes: [Shape], text: Str) -> Point {
  only(shapes.filter(shape => shape.text == text)).center
}

// Finds a square such as C4, by the letter that's above the map and the number that's left of it.
pub fn square_named(name: Str, shapes: [Shape]) -> (Int, Int) {
  grid = grid_in(shapes)
  above = shapes.filter(shape => shape.bounds.bottom < grid.bounds.top)
  beside = shapes.filter(
    shape => shape.bounds.right < grid.bounds.left and shape.center.y < grid.bounds.bottom
  )
  grid.square_at(Point { x: text_at(above, name[..1]).x, y: text_at(beside, name[1..]).y })
}

// Returns the discs of the map's spots, by the numbers on them, from 0 up.
pub fn spots_in(shapes: [Shape]) -> List<Shape> {
  bottom = grid_in(shapes).bounds.bottom
  parts = shapes.filter(shape => shape.class == "spot" and shape.center.y < bottom)
  discs = parts.filter(shape => shape.kind is :circle)
  List.filled_by(discs.size, i => only(discs.filter(disc => disc.covers(text_at(parts, "{i}")))))
}

pub data Arrow { tail: Point, tip: Point, head: [Point; 3], color: Text }

// An arrow has seven corners, and its tip is the one about which the others pair up.
pub fn arrows_in(shapes: [Shape]) -> List<Arrow> {
  shapes.filter(shape => shape.corners.size == 7).map(shape => {
    tip = only([0, 1, 2, 3, 4, 5, 6].filter(i => [1, 2, 3].all(k => {
      at = shape.corner(i)
      (at.distance_to(shape.corner(i + k)) - at.distance_to(shape.corner(i - k))).abs() < precision
    })))

    (a, b) = (shape.corner(tip + 3), shape.corner(tip + 4))
    tail = Point { x: (a.x + b.x) / 2.0, y: (a.y + b.y) / 2.0 }
    head = [shape.corner(tip - 1), shape.corner(tip), shape.corner(tip + 1)]
    Arrow { tail, tip: shape.corner(tip), head, color: shape.attributes["fill"] }
  })
}

// The way that an arrow points, as columns and rows.
pub fn Arrow.heading(self) -> (Int, Int) {
  (dx, dy) = (@tip.x - @tail.x, @tip.y - @tail.y)
  if dx.abs() > dy.abs() {
    (if dx > 0.0 { 1 } else { -1 }, 0)
  } else {
    (0, if dy > 0.0 { 1 } else { -1 })
  }
}

// One step of the key, with all that's drawn inside its frame.
pub data Tile { frame: Shape, shapes: List<Shape> }

// Returns the tiles as they're read: from left to right, and then down.
pub fn tiles_in(shapes: [Shape]) -> List<Tile> {
  frames = shapes.filter(shape => shape.attributes.has("rx"))
  frames
    .sorted_by(frame => (frame.center.y.round(), frame.center.x))
    .map(frame => Tile { frame, shapes: shapes_on(frame, shapes) })
}

pub fn Tile.number(self) -> Int { number(@text_of("spot")) }
pub fn Tile.square_name(self) -> Text { @text_of("place") }
pub fn Tile.remark(self) -> Text { @text_of("") }
pub fn Tile.faces(self) -> Faces { only(dice_among(@shapes)) }

fn Tile.text_of(self, class: Str) -> Text {
  only(texts_of(@shapes.filter(shape => shape.class == class)))
}

// Returns a booklet's pages, each as an SVG file.
pub fn pages_in(booklet: Str) -> List<Text> {
  pieces = booklet.split_text("<svg ").list()
  pieces[1..].map(piece => "<svg {piece.cut_text("</svg>").0}</svg>\n")
}

// Returns what's on each strip once it's cut out, from the top. No cut goes through anything.
pub fn strips_in(page: Str) -> List<List<Shape>> {
  shapes = shapes_in(page)[1..]
  cuts = shapes.filter(shape => shape.class == "cut").sorted_by(cut => cut.center.y)
  for shape in shapes {
    expect cuts.count(cut => cut.bounds.holds(shape.bounds)) == 1
  }

  cuts.map(cut => shapes_on(cut, shapes))
}

pub data Clue { move: Int, square_name: Text, faces: Faces }

// Reads a strip's hints from left to right. A hint is what's below its heading and left of the next
// one, and its words have to agree with its picture.
pub fn clues_in(strip: [Shape]) -> List<Clue> {
  headings =
    strip.filter(shape => shape.text.starts_with("After move ")).sorted_by(shape => shape.center.x)
  List.filled_by(headings.size, i => {
    Bounds { left, bottom, .. } = headings[i].bounds
    right = headings.get(i + 1)?.bounds.left else F64.infinity()
    below = strip.filter(shape => shape.bounds.top > bottom and left <= shape.center.x < right)
    faces = only(dice_among(below))
    expect texts_of(below)
      == ["{faces.top} on top", "{faces.south} facing you", "{faces.east} to your right"]
    [_, _, move, name] = headings[i].text.words().list() else panic("can't read a hint")
    Clue { move: number(move.trim_suffix(":")), square_name: name, faces }
  })
}
