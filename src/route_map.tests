import ./generate { generate }
import ./maze { Position }
import ./picture { shapes_in }
import ./reader { grid_in, spots_in }
import ./recipe { Recipe }
import ./samples { at, lap_maze }
import ./steps { steps_of }

test "each visit has a spot inside its square that touches no other" {
  set_time_limit(120s)
  puzzle = generate(Recipe { level: :hard, side: 5, hand: :right, seed: 4 })
  expect steps_of(puzzle.route).any(step => step.visits == 3)
  expect_spots_apart(puzzle.maze, puzzle.route)
}

// A die can sit in twelve ways on any one square, so no shortest route is there more often.
test "a square has room for the spots of twelve visits" {
  maze = lap_maze()
  there_and_back = [maze.start, Position { ..maze.start, place: at(1, 2) }]
  expect_spots_apart(maze, List.filled_by(2 * each(1..=12), i => there_and_back[i % 2]))
}

fn expect_spots_apart(maze: Maze, route: [Position]) {
  shapes = shapes_in(draw(maze, steps_of(route)).text())
  grid = grid_in(shapes)
  spots = spots_in(shapes)
  expect spots.size == route.size
  for i, spot in spots {
    place = route[i].place
    expect spot.corners.all(corner => grid.square_at(corner) == (place.column, place.row))
    width = spot.bounds.right - spot.bounds.left
    for other in spots[..i] { expect spot.center.distance_to(other.center) > width }
  }
}
