import ./samples { Mark, at, maze_of, small_maze }

test "an open board is crossed in a straight line" {
  route = shortest_route(maze_of("*** *** ***", at(2, 2))) else panic("no route")
  expect route.map(position => position.place) == [at(0, 2), at(1, 2), at(2, 2)]
}

test "there's no route if the die is walled in" {
  expect shortest_route(maze_of("2* *2", at(1, 0))) is none
}

test "the die is followed through all 24 ways to sit" {
  survey = explore(maze_of("**** **** **** ****", at(3, 0)))

  // Each tip changes between two sets of twelve, so it takes two neighboring squares to see all.
  dice = survey.reached.filter(found => [at(1, 1), at(2, 1)].has(found.position.place))
  expect dice.size == 24 and Set.of(dice.map(found => found.position.die)).size == 24
}

// Follows every walk at once, a move at a time. Nine squares have at most 9 * 24 positions.
fn fewest_moves(maze: Maze) -> Int? {
  var now: List<Position> = [maze.start]
  for moves in 0..9 * 24 {
    if now.any(position => position.place == maze.home) { return moves }
    next = now.flat_map(from => Direction.all.filter_map(direction => maze.tip(from, direction)))
    now = Set.of(next).keys()
  }

  none
}

test "finds a route as short as a plain search does" (marks: [Mark; 9]) {
  maze = small_maze(marks)
  expect shortest_route(maze).map(route => route.size - 1) == fewest_moves(maze)
}
