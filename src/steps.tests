import ./samples { lap_maze }
import ./search

test "a new leg begins where the route comes back to a square" {
  steps = steps_of(search.shortest_route(lap_maze()) else panic("no route"))
  expect steps.map(step => step.number) == [0, 1, 2, 3, 4, 5, 6]
  expect steps.map(step => step.leg) == [0, 0, 0, 0, 1, 1, 1]
  expect steps.map(step => step.visit) == [0, 0, 0, 0, 1, 1, 0]
  expect steps.map(step => step.visits) == [2, 2, 1, 1, 2, 2, 1]
}
