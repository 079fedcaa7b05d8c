import ./generate { generate }
import ./reader { spots_in }
import ./recipe { Recipe }
import ./steps { steps_of }

test "each visit has a spot inside its square that touches no other" {
  set_time_limit(120s)
  puzzle = generate(Recipe { level: :hard, side: 5, hand: :right, seed: 4 })
  steps = steps_of(puzzle.route)
  expect steps.any(step => step.visits == 3)
  spots = spots_in(draw(puzzle.maze, steps).text())
  expect spots.size == puzzle.route.size
  for i, spot in spots {
    (x, y) = spot
    place = puzzle.route[i].place
    expect spot_radius <= x - 100 * place.column <= 100 - spot_radius
    expect spot_radius <= y - 100 * place.row <= 100 - spot_radius
    for (a, b) in spots[..i] {
      expect (a - x).pow(2) + (b - y).pow(2) > (2 * spot_radius).pow(2)
    }
  }
}
