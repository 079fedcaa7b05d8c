// Checks that all of a page can be seen when it's printed.
import ./picture { Bounds, Shape, bounds_of, paper_of, shapes_in }
import ./reader { cubes_in, grid_in, tiles_in }

// What A4 leaves across and Letter leaves down, inside margins of 12 mm and half an inch.
const printable_width = 186.0
const printable_height = 254.0

pub fn expect_fits_paper(page: Str) {
  paper = paper_of(page)
  expect paper.bounds.right / paper.units_per_mm <= printable_width
  expect paper.bounds.bottom / paper.units_per_mm <= printable_height

  expect shapes_in(page).filter(shape => not paper.bounds.holds(shape.bounds)).is_empty()
}

pub fn expect_printable(page: Str) {
  expect_fits_paper(page)
  shapes = shapes_in(page)

  // The first shape is the background. Any other is within the board or a tile, or clear of it.
  panels = [grid_in(shapes).bounds][..] + tiles_in(shapes).map(tile => tile.frame.bounds)
  expect_apart(panels)
  for shape in shapes[1..] {
    expect panels.all(panel => panel.holds(shape.bounds) or not panel.overlaps(shape.bounds))
  }

  expect_legible(shapes)

  // Nothing but the board's own marks and the route is written on the board.
  written = shapes.filter(shape => shape.kind is :text and panels[0].overlaps(shape.bounds))
  expect written.all(shape => shape.class == "square" or shape.class == "spot")
  expect not dice_bounds(shapes).any(die => panels[0].overlaps(die))
}

pub fn expect_legible(shapes: [Shape]) {
  words = shapes.filter(shape => shape.kind is :text).map(shape => shape.bounds)
  expect_apart(dice_bounds(shapes) + words)
}

fn dice_bounds(shapes: [Shape]) -> List<Bounds> {
  cubes_in(shapes).map(cube => bounds_of(cube.top.corners + cube.front.corners))
}

pub fn expect_apart(areas: [Bounds]) {
  for i, area in areas {
    expect areas[..i].filter(other => other.overlaps(area)) == []
  }
}
