// The board, and the one rule of the game.
import ./die { Die, Direction, Face, twin_face }
import ./twins { are_twins }

pub type Square = number(Face) | free

// Counted from 0, at the top left corner.
pub data Place { column: Int, row: Int }

// All that matters at one moment of a game.
pub data Position { place: Place, die: Die }

// The board is square, and `rows` lists it from the top.
pub data Maze { rows: List<List<Square>>, start: Position, home: Place }

pub fn Maze.side(self) -> Size { @rows.size }

// Returns none for a place that's off the board.
pub fn Maze.square(self, place: Place) -> Square? {
  row = try @rows.get(place.row)
  row.get(place.column)
}

// Lists the board's places in reading order.
pub fn Maze.places(self) -> List<Place> {
  var places = List<Place>()
  for row, squares in @rows {
    for column in 0..squares.size { places.push(Place { column, row }) }
  }

  places
}

// Returns where one tip leaves the die, or none if the rules forbid it.
pub fn Maze.tip(self, from: Position, direction: Direction) -> Position? {
  claim every to: Position { (result == to) == is_tip(self, from, direction, to) }

  place = Place {
    column: from.place.column + direction.columns,
    row: from.place.row + direction.rows,
  }

  square = try @square(place)
  if square is :number(number) and number != from.die.top { return none }
  Position { place, die: from.die.tipped(direction) }
}

pub fn Maze.with_star(self, place: Place) -> Maze {
  require @square(place) is some(:number(_))
  claim adds_star(self, result, place)

  var starred = copy self
  starred.rows[place.row][place.column] = :free
  starred
}

// Returns the same maze for the mirror-image die, with every 3 and 4 exchanged.
pub fn Maze.twin(self) -> Maze {
  claim are_twins(self, result)

  Maze {
    rows: @rows.map(row => row.map(square => square.twin())),
    start: @start.twin(),
    home: @home,
  }
}

fn Square.twin(self) -> Square {
  if self is :number(face) { :number(twin_face(face)) } else { :free }
}

pub fn Position.twin(self) -> Position { Position { place: @place, die: @die.twin() } }

// What follows is the rule in the brief's words, for the claims to judge the code by.

// The die goes over one edge to the next square, and may enter a numbered square only if that
// number is on top before the move.
pub spec fn is_tip(maze: Maze, from: Position, direction: Direction, to: Position) -> Bool {
  Place { column, row } = to.place
  is_next = match direction {
    :north => column == from.place.column and row == from.place.row - 1
    :south => column == from.place.column and row == from.place.row + 1
    :east => column == from.place.column + 1 and row == from.place.row
    :west => column == from.place.column - 1 and row == from.place.row
  }

  is_next
    and to.die == from.die.tipped(direction)
    and 0 <= row < maze.rows.size
    and 0 <= column < maze.rows[row].size
    and (maze.rows[row][column] is :free or maze.rows[row][column] == :number(from.die.top))
}

pub spec fn is_move(maze: Maze, from: Position, to: Position) -> Bool {
  is_tip(maze, from, :north, to)
    or is_tip(maze, from, :east, to)
    or is_tip(maze, from, :south, to)
    or is_tip(maze, from, :west, to)
}

// Whether a player could go through these positions, from the start.
pub spec fn is_walk(maze: Maze, walk: [Position]) -> Bool {
  walk.size > 0
    and walk[0] == maze.start
    and every i in 1..walk.size { is_move(maze, walk[i - 1], walk[i]) }
}

pub spec fn is_way_home(maze: Maze, route: [Position]) -> Bool {
  is_walk(maze, route) and route[route.size - 1].place == maze.home
}

// The two mazes differ in just this square, which has a number in one and a star in the other.
pub spec fn adds_star(plain: Maze, starred: Maze, place: Place) -> Bool {
  starred.start == plain.start
    and starred.home == plain.home
    and starred.rows.size == plain.rows.size
    and 0 <= place.row < plain.rows.size
    and 0 <= place.column < plain.rows[place.row].size
    and every row in 0..plain.rows.size {
      starred.rows[row].size == plain.rows[row].size and every column in 0..plain.rows[row].size {
        if row == place.row and column == place.column {
          plain.rows[row][column] is :number(_) and starred.rows[row][column] is :free
        } else {
          starred.rows[row][column] == plain.rows[row][column]
        }
      }
    }
}

// How many of a route's positions a walk goes through, from the first and in order. It may wander
// in between.
pub spec fn steps_followed(route: [Position], walk: [Position]) -> Int {
  last = walk.last() else return 0
  done = steps_followed(route, walk[..walk.size - 1])
  done + Int(0 <= done < route.size and route[done] == last)
}
