// A breadth-first search of everywhere that the die can get to, and every way that it can sit
// there.
import ./die { Direction }
import ./maze { Maze, Position }

// A position, and the index of the one before it on a shortest walk. The start is its own parent.
pub data Reached { position: Position, parent: Size }

// A legal move to a position that had already been reached, as indexes.
pub data Link { from: Size, to: Size }

// `reached` has the nearest positions first. A game ends at home, so no move leaves it.
pub data Survey { reached: List<Reached>, links: List<Link>, arrivals: List<Size> }

pub fn explore(maze: Maze) -> Survey {
  var reached: List<Reached> = [Reached { position: maze.start, parent: 0 }]
  var links = List<Link>(), arrivals = List<Size>()
  var indexes: List<u32?> = List.filled(maze.side() * maze.side() * slots_per_square, none)
  indexes[slot(maze, maze.start)] = 0
  var from = 0
  while from < reached.size {
    here = reached[from].position
    if here.place == maze.home {
      arrivals.push(from)
    } else {
      for direction in Direction.all {
        position = maze.tip(here, direction) else continue
        edit index = indexes[slot(maze, position)]
        if index is some(to) {
          links.push(Link { from, to })
        } else {
          index = u32(reached.size)
          reached.push(Reached { position, parent: from })
        }
      }
    }

    from += 1
  }

  Survey { reached, links, arrivals }
}

// A die keeps its hand, so its top and south faces tell its 24 ways to sit apart.
const slots_per_square = 6 * 6

fn slot(maze: Maze, position: Position) -> Int {
  Position { place, die } = position
  (place.row * maze.side() + place.column) * slots_per_square + (die.top - 1) * 6 + die.south - 1
}

// Returns the indexes along a shortest way home, from the start, or none if there's no way.
pub fn Survey.route(self) -> List<Size>? {
  var index = try @arrivals.first()
  var route: List<Size> = [index]
  while index != 0 {
    index = @reached[index].parent
    route.push(index)
  }

  route.reverse()
  route
}

pub fn shortest_route(maze: Maze) -> List<Position>? {
  survey = explore(maze)
  route = try survey.route()
  route.map(index => survey.reached[index].position)
}
