// A maze with its key. Only this module can make one, and only a Puzzle is ever drawn.
import ./bounds { always_pays }
import ./die { Direction, Hand, is_real }
import ./maze { Maze, Place, Position, is_move, is_walk, is_way_home }
import ./recipe { Recipe }
import ./revisit { way_without_revisit }
import ./rules { comes_back, is_same_route, keeps_rules, needs_revisit, visits }
import ./search
import ./twins { are_twins, rules_carry_over, twin_walk, visits_carry_over, way_carries_over }

// Whether every way home comes back to one and the same square, or else to some square.
pub type Revisit = at(Place) | somewhere | avoidable

pub type Puzzle {
  pub readonly maze: Maze,
  pub readonly hand: Hand,
  pub readonly route: List<Position>,  // from the start to home, with both
  pub readonly revisit: Revisit,
}
  // The key is legal, and gets the die home.
  claim is_way_home(@maze, @route)
  // No way home is shorter.
  claim every other: List<Position> {
    if is_way_home(@maze, other) { other.size >= @route.size }
  }
  // A revisit is called avoidable exactly when some way home has none.
  claim (@revisit is :avoidable) == not needs_revisit(@maze)
  // If a square is named, every way home stands on it at least twice.
  claim every other: List<Position> {
    if is_way_home(@maze, other) and @revisit is :at(place) { visits(other, place) >= 2 }
  }
  // The key never asks for a die other than the one that the sheet names.
  claim every position in @route { is_real(position.die, @hand) }

pub fn Puzzle.moves(self) -> Int { @route.size - 1 }

pub fn Puzzle.has_route_of(self, other: Puzzle) -> Bool {
  claim result == is_same_route(@route, other.route)

  @route.map(position => position.place) == other.route.map(position => position.place)
}

// Returns the same puzzle for the mirror-image die.
pub fn Puzzle.twin(self) -> Puzzle {
  claim are_twins(@maze, result.maze) and result.hand != @hand
  claim result.route == twin_walk(@route) and result.revisit == @revisit
  claim result.route.map(position => position.place) == @route.map(position => position.place)
  claim every recipe: Recipe {
    if keeps_rules(@maze, @route, recipe) { keeps_rules(result.maze, result.route, recipe) }
  } by {
    rules_carry_over(@maze, result.maze, @route, recipe)
  }

  maze = @maze.twin()

  // The key carries over to the twin, and a shortcut in the twin would carry back to this maze.
  proof way_carries_over(@maze, maze, @route)
  prove every other: List<Position> {
    if is_way_home(maze, other) {
      other.size >= @route.size
        and if needs_revisit(@maze) { comes_back(other) }
        and if @revisit is :at(place) { visits(other, place) >= 2 }
    }
  } by {
    way_carries_over(maze, @maze, other)
    visits_carry_over(other)
  }

  // So would a way home with no revisit carry over to the twin.
  prove every way: List<Position> {
    if is_way_home(@maze, way) and needs_revisit(maze) { comes_back(way) }
  } by {
    way_carries_over(@maze, maze, way)
    visits_carry_over(way)
  }

  route = @route.map(position => position.twin())
  Puzzle { maze, hand: @hand.other(), route, revisit: @revisit }
}

// Returns none if the maze's die can't exist, or the maze can't be finished. It also does if the
// search's route isn't legal and shortest, which only a bug could cause.
pub fn certify(maze: Maze) -> Puzzle? {
  claim if result is some(puzzle) { puzzle.maze == maze and is_real(maze.start.die, puzzle.hand) }
  claim if result is some(puzzle) { search.shortest_route(maze) == puzzle.route }

  hand = try maze.start.die.hand()
  route = try search.shortest_route(maze)
  if not is_legal(maze, route) or not always_pays(maze, :everywhere, route.size) { return none }
  proof keeps_hand(maze, route, hand)
  for position in route {
    if always_pays(maze, :only(position.place), 2) {
      return Puzzle { maze, hand, route, revisit: :at(position.place) }
    }
  }

  // A star can open a second way home, which has its loops on other squares or has none.
  revisit: Revisit = if way_without_revisit(maze) is none { :somewhere } else { :avoidable }
  Puzzle { maze, hand, route, revisit }
}

fn is_legal(maze: Maze, route: [Position]) -> Bool {
  claim result == is_way_home(maze, route)

  if route.first() != maze.start or route.last()?.place != maze.home { return false }
  for i in 1..route.size {
    if not Direction.all.any(direction => maze.tip(route[i - 1], direction) == route[i]) {
      return false
    }
  }

  true
}

proof fn keeps_hand(maze: Maze, walk: [Position], hand: Hand) {
  require is_walk(maze, walk), is_real(maze.start.die, hand)
  claim every position in walk { is_real(position.die, hand) }

  if walk.size > 1 {
    keeps_hand(maze, walk[..walk.size - 1], hand)
    prove is_move(maze, walk[walk.size - 2], walk[walk.size - 1])
  }
}
