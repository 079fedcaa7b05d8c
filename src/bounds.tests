import ./samples { Mark, at, game_of, lap_maze, maze_of, small_maze, turns_of }
import ./search

test "the bound on length is exactly the shortest route's" (marks: [Mark; 9]) {
  maze = small_maze(marks)
  if search.shortest_route(maze) is some(route) {
    expect always_pays(maze, :everywhere, route.size)
    expect not always_pays(maze, :everywhere, route.size + 1)
  } else {
    expect always_pays(maze, :everywhere, 1000)
  }
}

test "a square that can be walked around needn't be paid for" {
  maze = maze_of("*** *** ***", at(2, 0))
  expect not always_pays(maze, :only(at(1, 1)), 1)
  expect always_pays(maze, :only(at(0, 2)), 1) and not always_pays(maze, :only(at(0, 2)), 2)
}

test "a floor is refused if it leaves a position out, or overstates one" {
  maze = maze_of("** **", at(1, 0))
  costs = least_costs(maze, :everywhere)
  expect is_floor(maze, :everywhere, costs)
  for position in costs.keys() {
    var missing = copy costs, raised = copy costs
    _ = missing.swap_remove(position)
    raised[position] += 1
    expect not is_floor(maze, :everywhere, missing) and not is_floor(maze, :everywhere, raised)
  }
}

test "a lap that can be run either way round needn't follow the route past the start" {
  route = search.shortest_route(lap_maze()) else panic("no route")
  expect always_pays(lap_maze(), :along(route), 1) and not always_pays(lap_maze(), :along(route), 2)
}

test "a route's steps only count in order" {
  maze = maze_of("666 666 *14", at(2, 2))
  some([start, middle, home]) = search.shortest_route(maze) else panic("expected two moves")
  expect always_pays(maze, :along([start, middle, home]), 3)
  expect not always_pays(maze, :along([middle, start, home]), 2)
}

test "a route has to be followed exactly when a player finds no other" (marks: [Mark; 9]) {
  maze = small_maze(marks)
  route = search.shortest_route(maze) else return
  expect always_pays(maze, :along(route), route.size)
    == game_of(maze).has_no_way_but(turns_of(route))
}
