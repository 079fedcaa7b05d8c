import ./generate { generate }
import ./picture { shapes_in }
import ./reader { grid_in, spots_in }
import ./recipe { Recipe }
import ./steps { steps_of }

test "each visit has a spot inside its square that touches no other" {
  set_time_limit(120s)
  puzzle = generate(Recipe { level: :hard, side: 5, hand: :right, seed: 4 })
  steps = steps_of(puzzle.route)
  expect steps.any(step => step.visits == 3)
  shapes = shapes_in(draw(puzzle.maze, steps).text())
  grid = grid_in(shapes)
  spots = spots_in(shapes)
  expect spots.size == puzzle.route.size
  for i, spot in spots {
    place = puzzle.route[i].place
    expect spot.corners.all(corner => grid.square_at(corner) == (place.column, place.row))
    width = spot.bounds.right - spot.bounds.left
    for other in spots[..i] { expect spot.center.distance_to(other.center) > width }
  }
}
