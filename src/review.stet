// Measures what makes a maze good to play.
import ./maze { Maze, Place, Position }
import ./rules
import ./search { Survey }

pub data Review {
  moves: Int,               // in a shortest way home
  revisits: Int,            // moves of that route onto a square that it has been on
  most_visits: Int,         // to any one square
  bypasses: Int,            // moves that get ahead without the route, or reach home some other way
  false_trails: List<Int>,  // for each fork in the route, how many moves its longest one lasts
  free_squares: Int,
  free_pairs: Int,    // free squares that are side by side
  idle_squares: Int,  // those that the die can never enter
}

// Returns none if there's no way home.
pub fn review(maze: Maze) -> Review? {
  claim if result is some(found) { found.free_squares == rules.free_squares(maze) }
  claim if search.shortest_route(maze) returns shortest {
    if result is some(found) { shortest is some(route) and measures(found, maze, route) }
  }

  survey = search.explore(maze)
  route = try survey.route()
  measure(maze, survey, route)
}

fn measure(maze: Maze, survey: Survey, route: [Size]) -> Review {
  claim result.free_squares == rules.free_squares(maze)
  claim measures(result, maze, positions(maze, survey, route))

  branches = branches_of(survey, route)
  var trails = List.filled(route.size, 0)
  for branch in branches { trails[branch.fork] = max(trails[branch.fork], branch.depth) }

  visits = visits_by_cell(maze, survey, route)
  most_visits = visits.max() else panic("a board with a route has no squares")
  proof limit_holds_everywhere(visits, most_visits, maze, positions(maze, survey, route))

  var is_entered = List.filled(visits.size, false)
  for found in survey.reached { is_entered[cell(maze, found.position.place)] = true }

  jumps = survey.links.count(link => branches[link.to].fork > branches[link.from].fork)
  Review {
    moves: route.size - 1,
    revisits: route.size - visits.count(count => count > 0),
    most_visits,
    bypasses: jumps + survey.arrivals.size - 1,
    false_trails: trails.filter(depth => depth > 0),
    free_squares: maze.rows.sum(row => row.count(square => square is :free)),
    free_pairs: free_pairs(maze),
    idle_squares: is_entered.count(entered => not entered),
  }
}

fn visits_by_cell(maze: Maze, survey: Survey, route: [Size]) -> List<Int> {
  claim if stays_on(maze, positions(maze, survey, route)) {
    tallies(result, maze, positions(maze, survey, route))
  }

  spec walk = positions(maze, survey, route)
  var visits = List.filled(maze.side() * maze.side(), 0)
  for done, index in route {
    invariant if stays_on(maze, walk) { tallies(visits, maze, walk[..done]) }

    visits[cell(maze, survey.reached[index].position.place)] += 1
  }

  visits
}

fn free_pairs(maze: Maze) -> Int {
  var pairs = 0
  for row, squares in maze.rows {
    for column, square in squares {
      if square is not :free { continue }
      if maze.square(Place { column: column + 1, row }) is some(:free) { pairs += 1 }
      if maze.square(Place { column, row: row + 1 }) is some(:free) { pairs += 1 }
    }
  }

  pairs
}

fn cell(maze: Maze, place: Place) -> Int { place.row * maze.side() + place.column }

// The step of the route where the walk to a position leaves it, and how many moves it goes on for.
data Branch { fork: Size, depth: Int }

fn branches_of(survey: Survey, route: [Size]) -> List<Branch> {
  var branches = List<Branch>(), step = 0
  branches.reserve(survey.reached.size)
  for index, found in survey.reached {
    if route.get(step) == index {
      branches.push(Branch { fork: step, depth: 0 })
      step += 1
    } else {
      parent = branches[found.parent]
      branches.push(Branch { fork: parent.fork, depth: parent.depth + 1 })
    }
  }

  branches
}

// What follows is for the claims, which tie the measurements to the route that the key will show.

spec fn positions(maze: Maze, survey: Survey, route: [Size]) -> [Position] {
  route.map(index => survey.reached.get(index)?.position else maze.start)
}

spec fn measures(found: Review, maze: Maze, route: [Position]) -> Bool {
  found.moves == route.size - 1
    and if stays_on(maze, route) {
      found.revisits == rules.revisits(route)
        and every place: Place { rules.visits(route, place) <= found.most_visits }
    }
}

spec fn is_on(maze: Maze, place: Place) -> Bool {
  0 <= place.row < maze.rows.size and 0 <= place.column < maze.rows.size
}

spec fn stays_on(maze: Maze, route: [Position]) -> Bool {
  every position in route { is_on(maze, position.place) }
}

spec fn tallies(visits: [Int], maze: Maze, route: [Position]) -> Bool {
  visits.size == maze.rows.size * maze.rows.size
    and route.size - visits.count(count => count > 0) == rules.revisits(route)
    and every place: Place {
      if is_on(maze, place) {
        visits[place.row * maze.rows.size + place.column] == rules.visits(route, place)
      }
    }
}

proof fn limit_holds_everywhere(counts: [Int], limit: Int, maze: Maze, route: [Position]) {
  require limit >= 0, every count in counts { count <= limit }
  claim if stays_on(maze, route) and tallies(counts, maze, route) {
    every place: Place { rules.visits(route, place) <= limit }
  }
}
