// Draws the board, in units of which a square has 100.
import markup
import ./maze { Maze, Place, Square }
import ./square_names { column_name, row_name }
import ./svg { faint_ink, ink }

const start_color = "#1b7a43"
const home_color = "#b3261e"

// The colors only help the eye, so a page still works in black and white.
pub table tint(square: Square) -> Str {
  :free      => "#ffffff"
  :number(1) => "#ffd9d4"
  :number(2) => "#ffe5bd"
  :number(3) => "#fbf5b4"
  :number(4) => "#d3efcd"
  :number(5) => "#cde6fa"
  :number(_) => "#e4d9f7"
}

// The board to play on.
pub fn draw(maze: Maze) -> Html {
  var parts = List<Html>()
  for place in maze.places() {
    square = maze.rows[place.row][place.column]
    parts.push(cell(place, tint(square), contents(maze, place, square)))
  }

  "{parts}{frame(maze)}"
}

const faint_ground = "#f7f8fa"

// The board as a backdrop for a route, with its rows and columns named. Its marks are in the
// corners, and are painted last so that the route can't hide one.
pub fn draw_faintly(maze: Maze, route: Html) -> Html {
  var parts = List<Html>(), marks = List<Html>()
  for place in maze.places() {
    square = maze.rows[place.row][place.column]
    word: Html = if place == maze.start.place {
      corner_word("START", start_color)
    } else if place == maze.home {
      corner_word("HOME", home_color)
    } else {
      ""
    }

    parts.push(cell(place, faint_ground, word))
    marks.push(corner_mark(place, square))
  }

  names = coordinates(
    maze.side(),
    100,
    (x, name) => faint_coordinate(x, -10, name),
    (y, name) => faint_coordinate(-16, y + 7, name),
  )

  "{parts}{names}{frame(maze)}{route}{marks}"
}

// Names the columns and rows of a board whose squares are this wide. `above` draws a column's name
// and `beside` draws a row's, given how far along the board its middle is.
pub fn coordinates(
  side: Int,
  square: Int,
  above: fn(Int, Str) -> Html,
  beside: fn(Int, Str) -> Html,
) -> Html {
  var parts = List<Html>()
  for i in 0..side {
    middle = i * square + square / 2
    parts.push(above(middle, column_name(i)))
    parts.push(beside(middle, row_name(i)))
  }

  "{parts}"
}

fn faint_coordinate(x: Int, y: Int, name: Str) -> Html {
  "<text x='{x}' y='{y}' font-size='20' text-anchor='middle' fill='{faint_ink}'>{name}</text>"
}

// It has a patch of ground to itself, for a crowded square's lines to pass under.
fn corner_mark(place: Place, square: Square) -> Html {
  """
    <g class="mark" transform="translate({100 * place.column} {100 * place.row})"><rect x="78" y="3" width="19" height="19" fill="{faint_ground}"/>{mark(square, 88, 12, 20)}</g>

    """
}

fn corner_word(word: Str, color: Str) -> Html {
  "<text x='6' y='93' font-size='14' font-weight='bold' fill='{color}'>{word}</text>"
}

fn contents(maze: Maze, place: Place, square: Square) -> Html {
  if place == maze.start.place {
    "{mark(square, 50, 40, 50)}{centered_word("START", start_color)}"
  } else if place == maze.home {
    house: Html = "<path d='M24 70V36H14L50 9L86 36H76V70Z' fill='white' stroke='{home_color}' stroke-width='4'/>"
    "{house}{mark(square, 50, 47, 44)}{centered_word("HOME", home_color)}"
  } else {
    mark(square, 50, 50, 60)
  }
}

fn centered_word(word: Str, color: Str) -> Html {
  "<text x='50' y='90' font-size='20' font-weight='bold' text-anchor='middle' fill='{color}'>{word}</text>"
}

fn cell(place: Place, color: Str, inside: Html) -> Html {
  """
    <g class="square" transform="translate({100 * place.column} {100 * place.row})"><rect width="100" height="100" fill="{color}" stroke="{ink}" stroke-width="1.5"/>{inside}</g>

    """
}

// Draws a square's number or star, centered on a point.
fn mark(square: Square, x: Int, y: Int, size: Int) -> Html {
  match square {
    :number(number) => "<text x='{x}' y='{y + size * 36 / 100}' font-size='{size}' font-weight='bold' text-anchor='middle' fill='{ink}'>{number}</text>"
    :free => "<path class='star' transform='translate({x} {y}) scale({svg.scale(size)})' d='M0 -44L12 -13L45 -11L19 11L28 43L0 25L-28 43L-19 11L-45 -11L-12 -13Z' fill='#f5b82e' stroke='{ink}' stroke-width='4'/>"
  }
}

// The board's edge, and the outlines of the start and of home.
fn frame(maze: Maze) -> Html {
  size = 100 * maze.side()
  """
    <rect width="{size}" height="{size}" fill="none" stroke="{ink}" stroke-width="4"/>
    {outline(maze.start.place, start_color)}{outline(maze.home, home_color)}

    """
}

fn outline(place: Place, color: Str) -> Html {
  "<rect x='{100 * place.column}' y='{100 * place.row}' width='100' height='100' fill='none' stroke='{color}' stroke-width='6'/>"
}
