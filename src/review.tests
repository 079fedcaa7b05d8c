import ./bounds
import ./die { Face }
import ./pinned { pinned }
import ./recipe { Level }
import ./samples { Mark, at, game_of, lap_maze, maze_of, small_maze, turns_of }

test "a corridor has one way home, and nothing to think about" {
  expect review(maze_of("666 666 *14", at(2, 2))) == Review {
    moves: 2,
    revisits: 0,
    most_visits: 1,
    bypasses: 0,
    false_trails: [],
    free_squares: 1,
    free_pairs: 0,
    idle_squares: 6,
  }
}

test "a lap that can be run either way round has a bypass" {
  found = review(lap_maze()) else panic("no route")
  expect found.moves == 6 and found.revisits == 2 and found.most_visits == 2
  expect found.bypasses > 0
  expect found.free_squares == 4 and found.free_pairs == 4
}

test "a wrong turn is measured to its end" {
  // North of the start, the die can enter the 1 and then the 2, and there it's stuck.
  expect review(maze_of("255 155 *14", at(2, 2)))?.false_trails == [2]
}

test "a maze with no way home has no review" { expect review(maze_of("2* *2", at(1, 0))) is none }

test "with no bypass, every way home makes all of the route's visits" (marks: [Mark; 9]) {
  maze = small_maze(marks)
  route = search.shortest_route(maze) else return
  if review(maze)?.bypasses != 0 { return }
  for place in maze.places() {
    expect bounds.always_pays(maze, :only(place), route.count(step => step.place == place))
  }
}

fn expect_agrees_with_player(maze: Maze) {
  game = game_of(maze)
  expect review(maze)?.moves == game.fewest_moves()
  found = review(maze) else return
  route = turns_of(search.shortest_route(maze) else panic("no route"))
  squares = route.map(turn => turn.square)
  expect found.revisits == squares.size - Set.of(squares).size
  expect found.most_visits == squares.map(square => squares.count(other => other == square)).max()
  expect found.free_squares == game.board.sum(row => row.count(number => number == 0))
  expect found.idle_squares == game.squares_never_entered()
  if found.bypasses == 0 {
    expect game.has_no_way_but(route)
    expect found.false_trails == game.false_trails(route)
  }
}

// So the search is stricter than the rule of one solution needs.
test "a false trail that joins a later one is a bypass, even if neither gets home" {
  maze = maze_of("112 **6 ***", at(2, 0))
  survey = search.explore(maze)
  route = survey.route() else panic("no route")
  branches = branches_of(survey, route)
  jumps = survey.links.filter(link => branches[link.to].fork > branches[link.from].fork)
  expect not jumps.is_empty() and jumps.all(link => not route.has(link.to))
  expect review(maze)?.bypasses == jumps.size
  expect game_of(maze).has_no_way_but(turns_of(route.map(index => survey.reached[index].position)))
}

test "a small maze is measured as a player would find it" (marks: [Mark; 9]) {
  expect_agrees_with_player(small_maze(marks))
}

// These are the mazes that the search has to tell from good ones.
test "a pinned maze with any one square changed is measured as a player would find it" {
  set_time_limit(120s)
  (_, maze) = pinned(each(Level.all), 5)
  for place in maze.places() {
    for number in 0..=6 {
      var changed = copy maze
      changed.rows[place.row][place.column] = if Face.of(number) is some(face) {
        :number(face)
      } else {
        :free
      }

      expect_agrees_with_player(changed)
    }
  }
}
