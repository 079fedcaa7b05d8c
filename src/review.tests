import ./bounds
import ./samples { Mark, at, generated_maze, lap_maze, maze_of }

test "a corridor has one way home, and nothing to think about" {
  expect review(maze_of("666 666 *14", at(2, 2))) == Review {
    moves: 2,
    revisits: 0,
    most_visits: 1,
    bypasses: 0,
    false_trails: [],
    free_squares: 1,
    free_pairs: 0,
    idle_squares: 6,
  }
}

test "a lap that can be run either way round has a bypass" {
  found = review(lap_maze()) else panic("no route")
  expect found.moves == 6 and found.revisits == 2 and found.most_visits == 2
  expect found.bypasses > 0
  expect found.free_squares == 4 and found.free_pairs == 4
}

test "a wrong turn is measured to its end" {
  // North of the start, the die can enter the 1 and then the 2, and there it's stuck.
  expect review(maze_of("255 155 *14", at(2, 2)))?.false_trails == [2]
}

test "a maze with no way home has no review" { expect review(maze_of("2* *2", at(1, 0))) is none }

test "with no bypass, every way home makes all of the route's visits" (marks: [Mark; 9]) {
  maze = generated_maze(marks)
  route = search.shortest_route(maze) else return
  if review(maze)?.bypasses != 0 { return }
  for place in maze.places() {
    expect bounds.always_pays(maze, :only(place), route.count(step => step.place == place))
  }
}
