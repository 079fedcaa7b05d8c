// What NOTES.md promises of a generated maze, in its own words and numbers, for the claims to judge
// the code by. None of this is built.
import ./maze { Maze }

// The start is a free square in the bottom row's left half. Home is a numbered square in the top
// row's right half. A middle column is in neither half.
pub spec fn is_laid_out(maze: Maze, side: Int) -> Bool {
  start = maze.start.place
  maze.rows.size == side
    and every row in maze.rows { row.size == side }
    and start.row == side - 1
    and 0 <= start.column
    and 2 * (start.column + 1) <= side
    and maze.rows[start.row][start.column] is :free
    and maze.home.row == 0
    and side <= 2 * maze.home.column
    and maze.home.column < side
    and maze.rows[maze.home.row][maze.home.column] is :number(_)
}
