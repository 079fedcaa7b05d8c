import random { Rng }
import ./die { Direction }
import ./generate { generate }
import ./layout { expect_clear_map }
import ./maze { Place, Position }
import ./picture { shapes_in }
import ./reader { grid_in, spots_in }
import ./recipe { Recipe }
import ./samples { at, lap_maze, maze_of }
import ./steps { steps_of }

test "each visit has a spot inside its square that touches no other" {
  set_time_limit(120s)
  puzzle = generate(Recipe { level: :hard, side: 5, hand: :right, seed: 4 })
  expect steps_of(puzzle.route).any(step => step.visits == 3)
  expect_spots_apart(puzzle.maze, puzzle.route)
}

// A die can sit in twelve ways on any one square, so no shortest route is there more often.
test "a square has room for the spots of twelve visits" {
  maze = lap_maze()
  there_and_back = [maze.start, Position { ..maze.start, place: at(1, 2) }]
  expect_spots_apart(maze, List.filled_by(2 * each(1..=12), i => there_and_back[i % 2]))
}

fn expect_spots_apart(maze: Maze, route: [Position]) {
  shapes = shapes_in(draw(maze, steps_of(route)).text())
  grid = grid_in(shapes)
  spots = spots_in(shapes)
  expect spots.size == route.size
  for i, spot in spots {
    place = route[i].place
    expect spot.corners.all(corner => grid.square_at(corner) == (place.column, place.row))
    width = spot.bounds.right - spot.bounds.left
    for other in spots[..i] { expect spot.center.distance_to(other.center) > width }
  }
}

// A spot is one of one, two or three on its square, which makes six kinds. An arrow can join any
// two kinds, in four directions.
test "with up to three visits to a square, every kind of arrow shows whole and hides nothing" {
  set_time_limit(120s)
  var rng = random.new(1), kinds = Set<(Int, Int, Size, Size, Int, Int)>()
  for _ in 0..400 {
    steps = steps_of(wander(3, edit rng))
    shapes = shapes_in(draw(small_board(), steps).text())
    expect_clear_map(shapes)

    spots = spots_in(shapes).map(spot => spot.center.x.to_int_clamped(0, 300) % 100)
    for i in 1..steps.size {
      (from, to) = (steps[i - 1].position.place, steps[i].position.place)
      (columns, rows) = (to.column - from.column, to.row - from.row)
      kinds.add((spots[i - 1], spots[i], steps[i - 1].visits, steps[i].visits, columns, rows))
    }
  }

  expect kinds.size == 6 * 6 * 4
}

test "however crowded a map is, its numbers, stars and spots all show" {
  set_time_limit(120s)
  most_visits = each(4..=12)
  var rng = random.new(u64(most_visits))
  for _ in 0..5 {
    steps = steps_of(wander(most_visits, edit rng))
    expect_clear_map(shapes_in(draw(small_board(), steps).text()))
  }
}

fn small_board() -> Maze { maze_of("*4* 6*1 *2*", at(2, 0)) }

// Walks the small board until it's stuck, paying no heed to the numbers. Like a shortest route, it
// never undoes a move.
fn wander(most_visits: Int, edit rng: Rng) -> List<Position> {
  maze = small_board()
  var walk: List<Place> = [at(rng.below(3), rng.below(3))]
  loop {
    here = walk[walk.size - 1]
    choices = Direction.all
      .map(way => at(here.column + way.columns, here.row + way.rows))
      .filter(
        next => maze.square(next) is not none
          and walk.get(walk.size - 2) != next
          and walk.count(place => place == next) < most_visits
      )
    walk.push(rng.choice(choices) else return walk.map(place => Position { ..maze.start, place }))
  }
}
