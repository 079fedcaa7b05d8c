// Mazes for the tests, written as text.
import ./die { Face, upright }
import ./maze { Maze, Place, Position, Square }
import ./player { Game, Turn, faces_of }
import ./puzzle { Puzzle, certify }
import ./recipe { Recipe }

// Reads rows such as "*2 36", where a star is a free square. The die starts at the bottom left,
// with 1 on top, 2 to the south and 3 to the east.
pub fn maze_of(text: Str, home: Place) -> Maze {
  rows = text.words().map(word => word.bytes.map(mark => square_of(mark)))
  start = Position { place: Place { column: 0, row: rows.size - 1 }, die: upright(:right) }
  Maze { rows, start, home }
}

fn square_of(mark: u8) -> Square {
  if mark == '*' { :free } else { :number(Face.of(Int(mark) - '0') else panic("not a face")) }
}

pub fn at(column: Int, row: Int) -> Place { Place { column, row } }

// A square of a small maze. All but 1 to 6 are free, so that many mazes can be finished.
pub type Mark = Int where 0 <= it <= 9

// Returns a board of three by three, with home at its top right.
pub fn small_maze(marks: [Mark; 9]) -> Maze {
  text = marks.map(mark => if 1 <= mark <= 6 { "{mark}" } else { "*" })
  maze_of(text.chunks(3).map(row => row.join("")).join(" "), at(2, 0))
}

// Home needs a 2 on top, which takes a lap of the four free squares: east, north, west, south, and
// east twice.
pub fn lap_maze() -> Maze { maze_of("666 **6 **2", at(2, 2)) }

// Every way home comes back to a square, but there's no one square that they all come back to.
pub fn two_loop_maze() -> Maze { maze_of("*51 **2 ***", at(2, 0)) }

// Returns a maze with its key. A test of whether a maze is refused calls certify itself.
pub fn puzzle_of(maze: Maze) -> Puzzle { certify(maze) else panic("refused") }

// For a test that needs a recipe, and doesn't mind which.
pub const easy_recipe = Recipe { level: :easy, side: 5, hand: :right, seed: 3 }

// The same position, route and maze, as the plain model has them.
pub fn turn_of(position: Position) -> Turn {
  Position { place, die } = position
  Turn { square: (place.column, place.row), faces: faces_of(die.top, die.south, die.east) }
}

pub fn turns_of(route: [Position]) -> List<Turn> { route.map(position => turn_of(position)) }

pub fn game_of(maze: Maze) -> Game {
  board = maze.rows.map(row => row.map(square => if square is :number(n) { Int(n) } else { 0 }))
  Game { board, start: turn_of(maze.start), home: (maze.home.column, maze.home.row) }
}
