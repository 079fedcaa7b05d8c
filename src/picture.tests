// Works out where an SVG file puts each shape, with every transform applied. It panics at a tag, a
// transform or a path command that it doesn't know, so nothing is drawn without the tests seeing
// it.
import ./font { width_in_ems }

pub data Point { x: F64, y: F64 }

// Positions are in a page's units, so this is a hundredth of a millimeter.
pub const precision = 0.1

pub fn Point.distance_to(self, other: Point) -> F64 {
  ((@x - other.x).powi(2) + (@y - other.y).powi(2)).sqrt()
}

pub fn Point.is_at(self, other: Point) -> Bool { @distance_to(other) < precision }

// Positive if going from a to b to c turns clockwise on the page, and negative if counterclockwise.
pub fn turning(a: Point, b: Point, c: Point) -> F64 {
  (b.x - a.x) * (c.y - a.y) - (b.y - a.y) * (c.x - a.x)
}

pub data Bounds { left: F64, top: F64, right: F64, bottom: F64 }

pub fn bounds_of(points: [Point]) -> Bounds {
  var bounds = Bounds {
    left: points[0].x,
    top: points[0].y,
    right: points[0].x,
    bottom: points[0].y,
  }

  for point in points {
    bounds = Bounds {
      left: min(bounds.left, point.x),
      top: min(bounds.top, point.y),
      right: max(bounds.right, point.x),
      bottom: max(bounds.bottom, point.y),
    }
  }

  bounds
}

pub fn Bounds.holds(self, other: Bounds) -> Bool {
  @left - precision < other.left
    and other.right < @right + precision
    and @top - precision < other.top
    and other.bottom < @bottom + precision
}

// Two that only touch don't overlap.
pub fn Bounds.overlaps(self, other: Bounds) -> Bool {
  max(@left, other.left) + precision < min(@right, other.right)
    and max(@top, other.top) + precision < min(@bottom, other.bottom)
}

// A page's edges, and how many of its units are printed in a millimeter.
pub data Paper { bounds: Bounds, units_per_mm: F64 }

pub fn paper_of(svg: Str) -> Paper {
  attributes = attributes_in(svg.cut('>').0)
  [left, top, width, height] = numbers_in(attributes["viewBox"]) else panic("no view box")
  [across, down] = ["width", "height"].map(
    name => numbers_in(attributes[name].strip_suffix("mm") else panic("not in mm"))[0]
  ) else panic("no size")
  expect (width / across * down - height).abs() < precision
  Paper {
    bounds: Bounds { left, top, right: left + width, bottom: top + height },
    units_per_mm: width / across,
  }
}

pub type Kind = rect | circle | path | text

pub data Shape {
  kind: Kind,
  class: Text,  // its own, or else that of the nearest group that has one
  attributes: Map<Text, Text>,
  corners: List<Point>,  // for a circle or a text, those of a box around it
  bounds: Bounds,
  center: Point,
  edge: F64,  // how far its stroke reaches beyond its outline
  text: Text,
}

// Whether a point is inside a shape that has no dents.
pub fn Shape.covers(self, point: Point) -> Bool {
  if not (@bounds.left <= point.x <= @bounds.right and @bounds.top <= point.y <= @bounds.bottom) {
    return false
  }

  turns = List.filled_by(@corners.size, i => turning(@corner(i), @corner(i + 1), point))
  turns.all(turn => turn >= 0.0) or turns.all(turn => turn <= 0.0)
}

// Counts round and round the outline.
pub fn Shape.corner(self, index: Int) -> Point { @corners[index.floor_mod(@corners.size)] }

pub fn Shape.has_corner(self, point: Point) -> Bool { @corners.any(corner => corner.is_at(point)) }

// Whether this shape or its stroke paints any of a polygon. One that only touches it doesn't.
pub fn Shape.paints_on(self, polygon: [Point]) -> Bool {
  Bounds { left, top, right, bottom } = @bounds
  reach = Bounds {
    left: left - @edge,
    top: top - @edge,
    right: right + @edge,
    bottom: bottom + @edge,
  }

  if not reach.overlaps(bounds_of(polygon)) { return false }
  if @kind is :circle {
    return distance_from(polygon, @center) < right - @center.x + @edge - precision
  }

  margin = max(@edge - precision, precision)
  outlines_cross(@corners, polygon)
    or @corners.any(corner => distance_from(polygon, corner) < margin)
    or polygon.any(corner => distance_from(@corners, corner) < margin)
}

fn sides_of(polygon: [Point]) -> List<(Point, Point)> {
  List.filled_by(polygon.size, i => (polygon[i], polygon[(i + 1) % polygon.size]))
}

fn outlines_cross(first: [Point], second: [Point]) -> Bool {
  sides_of(first).any(
    ((a, b)) => sides_of(second).any(
      ((c, d)) => turning(a, b, c) * turning(a, b, d) < 0.0
        and turning(c, d, a) * turning(c, d, b) < 0.0
    )
  )
}

// It's 0 for a point inside, which has an odd number of sides to its right.
fn distance_from(polygon: [Point], point: Point) -> F64 {
  sides = sides_of(polygon)
  to_the_right = sides.count(
    ((a, b)) => (a.y > point.y) != (b.y > point.y) and (turning(a, b, point) > 0.0) == (b.y > a.y)
  )
  if to_the_right % 2 == 1 { return 0.0 }
  sides.map(((a, b)) => point.distance_to(nearest_between(a, b, point))).min()
    else panic("no sides")
}

fn nearest_between(a: Point, b: Point, point: Point) -> Point {
  (dx, dy) = (b.x - a.x, b.y - a.y)
  along = (((point.x - a.x) * dx + (point.y - a.y) * dy) / (dx * dx + dy * dy)).clamp(0.0, 1.0)
  Point { x: a.x + along * dx, y: a.y + along * dy }
}

// Returns the shapes in the order that they're painted.
pub fn shapes_in(svg: Str) -> List<Shape> {
  var shapes = List<Shape>(), groups: List<Group> = [Group { transforms: [], class: "" }]
  for piece in svg.split('<') {
    (tag, some(text)) = piece.cut('>') else continue
    (name, rest) = tag.cut(' ')
    attributes = attributes_in(rest else "")
    around = groups[groups.size - 1]
    group = Group {
      transforms: transforms_in(attributes.get("transform") else "") + around.transforms,
      class: attributes.get("class") else around.class,
    }

    match name {
      "svg" | "g" => groups.push(group)
      "/svg" | "/g" => _ = groups.pop()
      "title" | "/title" | "/text" => {}
      else => {
        kind = Kind.from_name(name) else panic("unknown tag {name}")
        words = if kind is :text { text.replace("&#39;", "'") } else { "" }
        shapes.push(group.shape(kind, attributes, words))
      }
    }
  }

  expect groups.size == 1
  shapes
}

// The transforms are SVG's matrices, with the innermost first.
data Group { transforms: List<[F64; 6]>, class: Text }

fn Group.shape(self, kind: Kind, attributes: Map<Text, Text>, text: Str) -> Shape {
  corners = outline(kind, attributes, text).map(point => @on_page(point))

  // No text is mirrored or turned.
  if kind is :text {
    expect corners[0].x <= corners[1].x and corners[0].y == corners[1].y
    expect corners[1].y < corners[2].y
  }

  bounds = bounds_of(corners)
  center = Point { x: (bounds.left + bounds.right) / 2.0, y: (bounds.top + bounds.bottom) / 2.0 }
  half_stroke = Point { x: number(attributes, "stroke-width") / 2.0, y: 0.0 }
  edge = @on_page(half_stroke).distance_to(@on_page(Point { x: 0.0, y: 0.0 }))
  Shape { kind, class: @class, attributes, corners, bounds, center, edge, text }
}

fn Group.on_page(self, point: Point) -> Point {
  var at = point
  for [a, b, c, d, e, f] in @transforms {
    at = Point { x: a * at.x + c * at.y + e, y: b * at.x + d * at.y + f }
  }

  at
}

fn attributes_in(tag: Str) -> Map<Text, Text> {
  quoted = tag.replace("'", "\"")
  parts = quoted.split('"').list()
  var attributes = Map<Text, Text>()
  for i in 1..parts.size by 2 { attributes[parts[i - 1].trim().trim_suffix("=")] = parts[i] }
  attributes
}

fn transforms_in(text: Str) -> List<[F64; 6]> {
  var transforms = List<[F64; 6]>()
  for call in text.split(')') {
    (name, some(arguments)) = call.trim().cut('(') else continue
    matrix = match (name, numbers_in(arguments)) {
      ("translate", [x, y]) => [1.0, 0.0, 0.0, 1.0, x, y]
      ("scale", [factor]) => [factor, 0.0, 0.0, factor, 0.0, 0.0]
      ("rotate", [degrees]) => {
        (cos, sin) = (degrees.to_radians().cos(), degrees.to_radians().sin())
        [cos, sin, -sin, cos, 0.0, 0.0]
      }
      ("matrix", [a, b, c, d, e, f]) => [a, b, c, d, e, f]
      else => panic("unknown transform {call}")
    }

    transforms.insert(0, matrix)
  }

  transforms
}

pub fn numbers_in(text: Str) -> List<F64> {
  spaced = text.replace("-", " -")
  spaced.words().map(word => word.to_float() else panic("{word} isn't a number"))
}

// An attribute that's left out is 0.
fn number(attributes: Map<Text, Text>, name: Str) -> F64 {
  if attributes.get(name) is some(text) { numbers_in(text)[0] } else { 0.0 }
}

// A capital's height, in ems.
const letter_height = 0.72

fn outline(kind: Kind, attributes: Map<Text, Text>, text: Str) -> List<Point> {
  (x, y) = (number(attributes, "x"), number(attributes, "y"))
  match kind {
    :rect => box(x, y, number(attributes, "width"), number(attributes, "height"))
    :circle => {
      radius = number(attributes, "r")
      (left, top) = (number(attributes, "cx") - radius, number(attributes, "cy") - radius)
      box(left, top, 2.0 * radius, 2.0 * radius)
    }
    :path => path_corners(attributes["d"])
    :text => {
      size = number(attributes, "font-size")
      width = size * width_in_ems(text, attributes.get("font-weight") == "bold")
      left = match attributes.get("text-anchor") else "start" {
        "middle" => x - width / 2.0
        "end" => x - width
        else => x
      }

      box(left, y - letter_height * size, width, letter_height * size)
    }
  }
}

fn box(left: F64, top: F64, width: F64, height: F64) -> List<Point> {
  (right, bottom) = (left + width, top + height)
  [(left, top), (right, top), (right, bottom), (left, bottom)].map(((x, y)) => Point { x, y })
}

fn path_corners(path: Str) -> List<Point> {
  var commands = ""
  for c in path.bytes {
    commands.add(if c.is_letter() { ";{Char(c)}" } else { "{Char(c)}" })
  }

  var corners = List<Point>(), at = Point { x: 0.0, y: 0.0 }
  for command in commands.split(';') {
    if command.is_empty() { continue }
    if command == "Z" {
      at = corners[0]
      continue
    }

    at = match (command[0], numbers_in(command[1..])) {
      ('M' | 'L', [x, y]) => Point { x, y }
      ('H', [x]) => Point { x, y: at.y }
      ('V', [y]) => Point { x: at.x, y }
      ('l', [dx, dy]) => Point { x: at.x + dx, y: at.y + dy }
      ('v', [dy]) => Point { x: at.x, y: at.y + dy }
      else => panic("unknown path command {command}")
    }

    corners.push(at)
  }

  corners
}

test "transforms apply from the inside out, and end with their group" {
  [turned, plain] = shapes_in("""
    <g transform="translate(100 0) scale(2)"><path transform="rotate(90)" d="M0 0H10l5 -1"/></g>
    <circle cx='3' cy='4' r='1'/>
    """)
    else panic("expected two shapes")
  expect turned.corners[1].is_at(Point { x: 100.0, y: 20.0 })
  expect turned.corners[2].is_at(Point { x: 102.0, y: 30.0 })
  expect plain.bounds == Bounds { left: 2.0, top: 3.0, right: 4.0, bottom: 5.0 }
}

test "a shape paints on what it crosses, holds, lies in, or reaches with its stroke" {
  (svg, is_painted) = each(
    ("<rect x='-5' y='4' width='20' height='2'/>", true),
    ("<rect x='-5' y='-5' width='20' height='20'/>", true),
    ("<rect x='4' y='4' width='2' height='2'/>", true),
    ("<rect x='12' width='2' height='2' stroke-width='3'/>", false),
    ("<rect x='6' width='2' height='2' stroke-width='3' transform='scale(2)'/>", true),
    ("<circle cx='14' cy='14' r='5'/>", false),
    ("<circle cx='14' cy='14' r='5' stroke-width='2'/>", true),
    ("<path d='M-5 -5H15V15H12V-2H-5Z'/>", false),
  )

  expect shapes_in(svg)[0].paints_on(box(0.0, 0.0, 10.0, 10.0)) == is_painted
}
