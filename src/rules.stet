// What README.md and NOTES.md promise of mazes, stars and packs, in their own words and numbers,
// for the claims to judge the code by. None of this is built.
import ./maze { Maze, Place, Position, is_way_home, steps_followed }
import ./recipe { Level, Recipe }
import ./review { Review }

// The start is a free square in the bottom row's left half. Home is a numbered square in the top
// row's right half. A middle column is in neither half.
pub spec fn is_laid_out(maze: Maze, side: Int) -> Bool {
  start = maze.start.place
  maze.rows.size == side
    and every row in maze.rows { row.size == side }
    and start.row == side - 1
    and 0 <= start.column
    and 2 * (start.column + 1) <= side
    and maze.rows[start.row][start.column] is :free
    and maze.home.row == 0
    and side <= 2 * maze.home.column
    and maze.home.column < side
    and maze.rows[maze.home.row][maze.home.column] is :number(_)
}

// Every way home goes through all of the key's steps, in order.
pub spec fn is_only_solution(maze: Maze, route: [Position]) -> Bool {
  every other: List<Position> {
    if is_way_home(maze, other) { steps_followed(route, other) >= route.size }
  }
}

pub spec fn free_squares(maze: Maze) -> Int {
  maze.rows.sum(row => row.count(square => square is :free))
}

// At most a fifth of the squares are free, besides the start.
pub spec fn is_mostly_numbered(maze: Maze, side: Int) -> Bool {
  5 * (free_squares(maze) - 1) <= side * side
}

pub spec fn visits(route: [Position], place: Place) -> Int {
  route.count(position => position.place == place)
}

pub spec fn comes_back(walk: [Position]) -> Bool {
  any place: Place { visits(walk, place) >= 2 }
}

// The maze can't be finished without coming back to a square.
pub spec fn needs_revisit(maze: Maze) -> Bool {
  every way: List<Position> {
    if is_way_home(maze, way) { comes_back(way) }
  }
}

// The same squares in the same order, whatever the die.
pub spec fn is_same_route(a: [Position], b: [Position]) -> Bool {
  a.size == b.size and every i in 0..a.size { a[i].place == b[i].place }
}

// How many of a route's moves end on a square that it has been on.
pub spec fn revisits(route: [Position]) -> Int {
  last = route.last() else return 0
  earlier = route[..route.size - 1]
  revisits(earlier) + Int(visits(earlier, last.place) > 0)
}

spec fn target_moves(level: Level, side: Int) -> Int {
  match level {
    :easy => 3 * side
    :medium => 5 * side
    :hard => 7 * side
  }
}

spec fn target_revisits(level: Level, side: Int) -> Int {
  match level {
    :easy => target_moves(level, side) * 15 / 100
    :medium => target_moves(level, side) * 25 / 100
    :hard => target_moves(level, side) * 33 / 100
  }
}

// The route is within a seventh of its level's length, has the level's share of revisits, and is on
// no square more than three times.
pub spec fn suits_level(route: [Position], recipe: Recipe) -> Bool {
  target = target_moves(recipe.level, recipe.side)
  6 * target <= 7 * (route.size - 1) <= 8 * target
    and revisits(route) >= target_revisits(recipe.level, recipe.side)
    and every place: Place { visits(route, place) <= 3 }
}

// The rules for the board and the route of a maze with no added star.
pub spec fn keeps_rules(maze: Maze, route: [Position], recipe: Recipe) -> Bool {
  is_laid_out(maze, recipe.side)
    and is_mostly_numbered(maze, recipe.side)
    and suits_level(route, recipe)
    and is_only_solution(maze, route)
}

// All of the limits, on a maze's measurements.
pub spec fn is_fair(found: Review, recipe: Recipe) -> Bool {
  target = target_moves(recipe.level, recipe.side)
  squares = recipe.side * recipe.side
  found.bypasses == 0
    and 6 * target <= 7 * found.moves <= 8 * target
    and found.revisits >= target_revisits(recipe.level, recipe.side)
    and found.most_visits <= 3
    and found.false_trails.count(depth => depth >= 2) >= target / 5
    and 5 * (found.free_squares - 1) <= squares
    and 8 * found.idle_squares <= squares
}
