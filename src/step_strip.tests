import ./layout { expect_apart }
import ./picture { Bounds, shapes_in }
import ./reader { tiles_in }
import ./samples { lap_maze }
import ./steps { steps_of }

// The longest route has 80 moves, on a hard board of 10.
test "a route of any length fits in the room that it's given, in reading order" {
  set_time_limit(120s)
  steps = steps_of(List.filled(each(1..=81), lap_maze().start))
  tiles = tiles_in(shapes_in(draw(steps, 1820, 1030).text()))
  expect tiles.map(tile => tile.number()) == steps.map(step => Int(step.number))

  room = Bounds { left: 0.0, top: 0.0, right: 1820.0, bottom: 1030.0 }
  expect tiles.all(tile => room.holds(tile.frame.bounds))
  expect_apart(tiles.map(tile => tile.frame.bounds))
}
