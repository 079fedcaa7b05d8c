// Measures what makes a maze good to play.
import ./maze { Maze, Place }
import ./search { Survey }

pub data Review {
  moves: Int,               // in a shortest way home
  revisits: Int,            // moves of that route onto a square that it has been on
  most_visits: Int,         // to any one square
  bypasses: Int,            // moves that get ahead without the route, or reach home some other way
  false_trails: List<Int>,  // for each fork in the route, how many moves its longest one lasts
  free_squares: Int,
  free_pairs: Int,    // free squares that are side by side
  idle_squares: Int,  // those that the die can never enter
}

// Returns none if there's no way home.
pub fn review(maze: Maze) -> Review? {
  survey = search.explore(maze)
  route = try survey.route()
  branches = branches_of(survey, route)
  var trails = List.filled(route.size, 0)
  for branch in branches { trails[branch.fork] = max(trails[branch.fork], branch.depth) }

  var visits = List.filled(maze.side() * maze.side(), 0)
  for index in route {
    visits[cell(maze, survey.reached[index].position.place)] += 1
  }

  var is_entered = List.filled(visits.size, false)
  for found in survey.reached { is_entered[cell(maze, found.position.place)] = true }

  jumps = survey.links.count(link => branches[link.to].fork > branches[link.from].fork)
  Review {
    moves: route.size - 1,
    revisits: route.size - visits.count(count => count > 0),
    most_visits: try visits.max(),
    bypasses: jumps + survey.arrivals.size - 1,
    false_trails: trails.filter(depth => depth > 0),
    free_squares: maze.rows.sum(row => row.count(square => square is :free)),
    free_pairs: free_pairs(maze),
    idle_squares: is_entered.count(entered => not entered),
  }
}

fn free_pairs(maze: Maze) -> Int {
  var pairs = 0
  for row, squares in maze.rows {
    for column, square in squares {
      if square is not :free { continue }
      if maze.square(Place { column: column + 1, row }) is some(:free) { pairs += 1 }
      if maze.square(Place { column, row: row + 1 }) is some(:free) { pairs += 1 }
    }
  }

  pairs
}

fn cell(maze: Maze, place: Place) -> Int { place.row * maze.side() + place.column }

// The step of the route where the walk to a position leaves it, and how many moves it goes on for.
data Branch { fork: Size, depth: Int }

fn branches_of(survey: Survey, route: [Size]) -> List<Branch> {
  var branches = List<Branch>(), step = 0
  branches.reserve(survey.reached.size)
  for index, found in survey.reached {
    if route.get(step) == index {
      branches.push(Branch { fork: step, depth: 0 })
      step += 1
    } else {
      parent = branches[found.parent]
      branches.push(Branch { fork: parent.fork, depth: parent.depth + 1 })
    }
  }

  branches
}
