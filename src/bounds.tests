import ./samples { Mark, at, generated_maze, maze_of }
import ./search

test "the bound on length is exactly the shortest route's" (marks: [Mark; 9]) {
  maze = generated_maze(marks)
  if search.shortest_route(maze) is some(route) {
    expect always_pays(maze, :everywhere, route.size)
    expect not always_pays(maze, :everywhere, route.size + 1)
  } else {
    expect always_pays(maze, :everywhere, 1000)
  }
}

test "a square that can be walked around needn't be paid for" {
  maze = maze_of("*** *** ***", at(2, 0))
  expect not always_pays(maze, :only(at(1, 1)), 1)
  expect always_pays(maze, :only(at(0, 2)), 1) and not always_pays(maze, :only(at(0, 2)), 2)
}

test "a floor is refused if it leaves a position out, or overstates one" {
  maze = maze_of("** **", at(1, 0))
  costs = least_costs(maze, :everywhere)
  expect is_floor(maze, :everywhere, costs)
  for position in costs.keys() {
    var missing = copy costs, raised = copy costs
    _ = missing.swap_remove(position)
    raised[position] += 1
    expect not is_floor(maze, :everywhere, missing) and not is_floor(maze, :everywhere, raised)
  }
}
