// Shows what every way home has to pay, if some squares charge a toll. With a toll on all of them,
// that's the route's length. With a toll on one, it's how often the die stands there. With a toll
// that moves along a route as it's paid, it's how much of that route has to be followed.
//
// A search proposes the least that each position costs, and a small proved check decides.
import ./die { Direction }
import ./maze { Maze, Place, Position, is_move, is_walk, is_way_home, steps_followed }

pub type Toll = everywhere | only(Place) | along(List<Position>)

// Returns what a walk has paid once it's at this position, from what it had paid before.
fn Toll.after(self, before: Int, position: Position) -> Int {
  is_due = match self {
    :everywhere => true
    :only(place) => position.place == place
    :along(route) => route.get(before) == position
  }

  if is_due { before + 1 } else { before }
}

pub spec fn paid(toll: Toll, walk: [Position]) -> Int {
  match toll {
    :everywhere => walk.size
    :only(place) => walk.count(position => position.place == place)
    :along(route) => steps_followed(route, walk)
  }
}

spec fn paid_after(toll: Toll, before: Int, position: Position) -> Int {
  before + match toll {
    :everywhere => 1
    :only(place) => Int(position.place == place)
    :along(route) => Int(0 <= before < route.size and route[before] == position)
  }
}

// Whether every way home pays the toll at least `times` times. The start counts.
pub fn always_pays(maze: Maze, toll: Toll, times: Int) -> Bool {
  claim if result {
    every route: List<Position> {
      if is_way_home(maze, route) { paid(toll, route) >= times }
    }
  }

  costs = least_costs(maze, toll)
  if not is_floor(maze, toll, costs) { return false }
  prove every route: List<Position> {
    if is_walk(maze, route) { is_covered(toll, costs, route) }
  } by {
    floor_covers(maze, toll, costs, route)
  }

  costs.all((position, cost) => position.place != maze.home or cost >= times)
}

fn least_costs(maze: Maze, toll: Toll) -> Map<Position, Int> {
  var costs = Map.of_pairs([(maze.start, toll.after(0, maze.start))])
  var pending: List<Position> = [maze.start], done = 0
  while pending.get(done) is some(from) {
    for direction in Direction.all {
      to = maze.tip(from, direction) else continue
      cost = toll.after(costs[from], to)
      if costs.get(to) is some(known) and known <= cost { continue }
      costs[to] = cost
      pending.push(to)
    }

    done += 1
  }

  costs
}

// Whether `costs` has the start and all that can be reached from it, and no move undercuts it.
fn is_floor(maze: Maze, toll: Toll, costs: Map<Position, Int>) -> Bool {
  claim if result { holds_everywhere(maze, toll, costs) }

  is_at_most(costs, maze.start, toll.after(0, maze.start))
    and costs.all((from, cost) => holds_from(maze, toll, costs, from, cost))
}

fn holds_from(
  maze: Maze,
  toll: Toll,
  costs: Map<Position, Int>,
  from: Position,
  cost: Int,
) -> Bool {
  Direction.all.all(direction => match maze.tip(from, direction) {
    some(to) => is_at_most(costs, to, toll.after(cost, to))
    none => true
  })
}

fn is_at_most(costs: Map<Position, Int>, position: Position, limit: Int) -> Bool {
  costs.get(position) is some(cost) and cost <= limit
}

spec fn holds_everywhere(maze: Maze, toll: Toll, costs: Map<Position, Int>) -> Bool {
  costs.get(maze.start) is some(first)
    and first <= paid_after(toll, 0, maze.start)
    and every from, cost in costs {
      every to: Position {
        if is_move(maze, from, to) {
          costs.get(to) is some(next) and next <= paid_after(toll, cost, to)
        }
      }
    }
}

spec fn is_covered(toll: Toll, costs: Map<Position, Int>, walk: [Position]) -> Bool {
  walk.last() is some(end) and costs.get(end) is some(cost) and cost <= paid(toll, walk)
}

// No walk pays less than the floor says of its end, by induction on its moves.
proof fn floor_covers(maze: Maze, toll: Toll, costs: Map<Position, Int>, walk: [Position]) {
  require holds_everywhere(maze, toll, costs), is_walk(maze, walk)
  claim is_covered(toll, costs, walk)

  if walk.size > 1 { floor_covers(maze, toll, costs, walk[..walk.size - 1]) }
}
