// Decides whether a maze can be finished without coming back to a square, by trying every walk that
// keeps to new squares. The numbers end most walks early, so a real maze has only a few hundred.
import ./die { Direction }
import ./maze { Maze, Position, is_tip, is_walk, is_way_home }
import ./rules { comes_back, needs_revisit, visits }

pub fn way_without_revisit(maze: Maze) -> List<Position>? {
  claim if result is some(way) { is_way_home(maze, way) and not comes_back(way) }
  claim if result is none { needs_revisit(maze) }

  finish(maze, [maze.start])
}

// Returns a way home that begins with this walk, and keeps to new squares.
fn finish(maze: Maze, walk: [Position]) -> List<Position>? {
  proved require is_walk(maze, walk), not comes_back(walk)
  claim if result is some(way) { is_way_home(maze, way) and not comes_back(way) }
  claim if result is none { is_dead_end(maze, walk) }

  here = walk[walk.size - 1]
  if here.place == maze.home { return copy walk }
  for direction in Direction.all {
    next = maze.tip(here, direction) else continue
    if walk.any(position => position.place == next.place) {
      proof return_is_dead_end(maze, walk, next)
    } else if finish(maze, walk + [next]) is some(way) {
      return way
    }
  }

  proof no_tip_helps(maze, walk)
  none
}

// Every way home that begins with this walk comes back to a square.
spec fn is_dead_end(maze: Maze, walk: [Position]) -> Bool {
  every way: List<Position> {
    if is_way_home(maze, way) and way.size >= walk.size and way[..walk.size] == walk {
      comes_back(way)
    }
  }
}

spec fn leads_nowhere(maze: Maze, walk: [Position], direction: Direction) -> Bool {
  every next: Position {
    if walk.last() is some(here) and is_tip(maze, here, direction, next) {
      is_dead_end(maze, walk + [next])
    }
  }
}

proof fn return_is_dead_end(maze: Maze, walk: [Position], next: Position) {
  require visits(walk, next.place) > 0
  claim is_dead_end(maze, walk + [next])

  prove every way: List<Position> {
    if way.size > walk.size and way[..walk.size + 1] == walk + [next] { comes_back(way) }
  }
}

// A way home has to go on from a walk that isn't there yet.
proof fn no_tip_helps(maze: Maze, walk: [Position]) {
  require walk.size > 0, walk[walk.size - 1].place != maze.home
  require every direction: Direction { leads_nowhere(maze, walk, direction) }
  claim is_dead_end(maze, walk)

  prove every way: List<Position> {
    if is_way_home(maze, way) and way.size >= walk.size and way[..walk.size] == walk {
      comes_back(way)
    }
  } by {
    prove is_dead_end(maze, walk + [way[walk.size]])
  }
}
