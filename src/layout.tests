// Checks that all of a page can be seen when it's printed.
import ./picture { Bounds, Shape, bounds_of, paper_of, shapes_in }
import ./reader { arrows_in, cubes_in, grid_in, marks_in, spots_in, tiles_in }

// What A4 leaves across and Letter leaves down, inside margins of 12 mm and half an inch.
const printable_width = 186.0
const printable_height = 254.0

pub fn expect_fits_paper(page: Str) {
  paper = paper_of(page)
  expect paper.bounds.right / paper.units_per_mm <= printable_width
  expect paper.bounds.bottom / paper.units_per_mm <= printable_height

  expect shapes_in(page).filter(shape => not paper.bounds.holds(shape.bounds)).is_empty()
}

pub fn expect_printable(page: Str) {
  expect_fits_paper(page)
  shapes = shapes_in(page)

  // The first shape is the background. Any other is within the board or a tile, or clear of it.
  panels = [grid_in(shapes).bounds][..] + tiles_in(shapes).map(tile => tile.frame.bounds)
  expect_apart(panels)
  for shape in shapes[1..] {
    expect panels.all(panel => panel.holds(shape.bounds) or not panel.overlaps(shape.bounds))
  }

  expect_legible(shapes)

  // Nothing but the board's own marks and the route is written on the board.
  written = shapes.filter(shape => shape.kind is :text and panels[0].overlaps(shape.bounds))
  expect written.all(shape => shape.class is "square" | "mark" | "spot")
  expect not dice_bounds(shapes).any(die => panels[0].overlaps(die))
}

pub fn expect_legible(shapes: [Shape]) {
  words = shapes.filter(shape => shape.kind is :text).map(shape => shape.bounds)
  expect_apart(dice_bounds(shapes) + words)
}

fn dice_bounds(shapes: [Shape]) -> List<Bounds> {
  cubes_in(shapes).map(cube => bounds_of(cube.top.corners + cube.front.corners))
}

pub fn expect_apart(areas: [Bounds]) {
  for i, area in areas {
    expect areas[..i].filter(other => other.overlaps(area)) == []
  }
}

// Heads are only promised where no square has more than three visits.
pub fn expect_clear_map(page: [Shape]) {
  shapes = map_in(page)
  expect_marks_show(shapes)
  expect_spots_show(shapes)

  grid = grid_in(shapes)
  squares = spots_in(shapes).map(spot => grid.square_at(spot.center))
  if squares.all(square => squares.count(other => other == square) <= 3) {
    expect_heads_show(shapes)
    expect_lines_miss_spots(shapes)
  }
}

// Returns what's painted on a key's board, apart from its frames.
pub fn map_in(page: [Shape]) -> List<Shape> {
  board = grid_in(page).bounds
  page.filter(shape => board.overlaps(shape.bounds) and shape.attributes.get("fill") != "none")
}

// Even a line that's under a number would blur it, so each mark has to be alone on its ground.
pub fn expect_marks_show(shapes: [Shape]) {
  for mark in marks_in(shapes) {
    ground = shapes.find_last_where(
      shape => shape.kind is :rect and shape.bounds.holds(mark.bounds)
    ) else panic("off the board")
    expect shapes[ground + 1..].filter(shape => shape.paints_on(mark.corners)) == [mark]
  }
}

fn expect_spots_show(shapes: [Shape]) {
  for spot in spots_in(shapes) {
    later = shapes[(shapes.find(spot) else panic("not drawn"))..]
    expect not later.any(shape => shape.class != "spot" and spot.paints_on(shape.corners))
  }
}

// Nothing is painted on a head after the last time that it is.
pub fn expect_heads_show(shapes: [Shape]) {
  for arrow in arrows_in(shapes) {
    last = shapes.find_last_where(shape => arrow.head.all(corner => shape.has_corner(corner)))
      else panic("not drawn")
    expect shapes[last].attributes["fill"] == arrow.color
    expect shapes[last + 1..].filter(shape => shape.paints_on(arrow.head)) == []
  }
}

// A line that ran under a third spot would seem to stop there.
fn expect_lines_miss_spots(shapes: [Shape]) {
  spots = spots_in(shapes)
  for arrow in arrows_in(shapes) {
    from = spots.find_where(spot => spot.center.is_at(arrow.tail)) else panic("from nowhere")
    for i, spot in spots {
      expect i == from or i == from + 1 or not spot.paints_on([arrow.tail, arrow.tip])
    }
  }
}
