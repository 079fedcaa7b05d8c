// The page to play on. It's given the maze and not its Puzzle, so it can't give the route away.
import markup
import ./board
import ./caption { Caption }
import ./die { Die, Hand, is_real }
import ./die_picture
import ./maze { Maze }
import ./svg { label, page_width, paragraph, placed }

// The widest board, in millimeters, that leaves room on the page for the rules.
pub const max_board_size = 160

const board_top = 230

// A square is exactly as wide as the die, so that each tip lands on the next one.
pub fn draw(caption: Caption, maze: Maze, die_size: Int) -> Html uses nothing {
  // It never tries a move, so it can't find the route for itself.
  claim Die.tipped never called
  claim before die_picture.draw(die, _) {
    die == maze.start.die or is_real(die, caption.recipe.hand)
  }

  square = die_size * 10
  board_size = square * maze.side()
  board_left = (page_width - board_size) / 2
  rules_top = board_top + board_size + 100
  parts = [
    caption.number_label(),
    placed(board_left, board_top, square, board.draw(maze)),
    placed(board_left, board_top, 100, coordinates(maze.side(), square)),
    placed(60, rules_top, 100, starting_die(maze.start.die)),
    placed(740, rules_top, 100, rules(caption.promises_revisit())),
    placed(740, rules_top + 370, 100, required_die(caption.recipe.hand, caption.is_paired)),
    label(
      page_width / 2,
      rules_top + 580,
      "Print at 100%. The squares fit a die of {die_size} mm.",
      :note,
      :middle,
    ),
  ]

  svg.page("Roll the Die Home", caption.description(), rules_top + 610, parts)
}

// These don't scale with the board, or they'd be unreadable for a small die and run into the
// subtitle for a large one.
fn coordinates(side: Int, square: Int) -> Html {
  board.coordinates(
    side,
    square,
    (x, name) => label(x, -16, name, :note, :middle),
    (y, name) => label(-20, y + 10, name, :note, :end),
  )
}

fn starting_die(die: Die) -> Html {
  parts = [
    label(0, 0, "Set your die on START", :heading),
    label(235, 75, "{die.top} on top", :body, :middle),
    placed(60, 100, 190, die_picture.draw(die, board.tint(:number(die.top)))),
    paragraph(360, 230, ["{die.east} to your", "right"], :body),
    label(155, 440, "{die.south} facing you", :body, :middle),
    label(0, 505, "Your pips may slant the other way.", :note),
  ]

  "{parts}"
}

fn rules(promises_revisit: Bool) -> Html {
  moving = [
    "Tip the die over one edge at a time: up, down, left or right.",
    "It may enter a numbered square only if that number is on top",
    "before you tip it. Stars are free, whatever is on top.",
  ]

  finishing = if promises_revisit {
    [
      "Get it HOME, which needs its number too. You'll have to come",
      "back to some squares with the die turned differently.",
      "If you're stuck, start again.",
    ]
  } else {
    [
      "Get it HOME, which needs its number too.",
      "You may have to come back to some squares with the die",
      "turned differently. If you're stuck, start again.",
    ]
  }

  "{label(0, 0, "How to play", :heading)}{paragraph(0, 60, moving[..] + finishing, :body)}"
}

// Pictures the corner where 1, 2 and 3 meet, which tells the two kinds of dice apart.
fn required_die(hand: Hand, is_paired: Bool) -> Html {
  (corner, turn) = match hand {
    :right => (Die { top: 1, south: 2, east: 3 }, "counterclockwise")
    :left => (Die { top: 1, south: 3, east: 2 }, "clockwise")
  }

  other = hand.other().name
  remedy = if is_paired {
    "use the other sheet, for a {other}-handed die"
  } else {
    "make a sheet with --hand {other}"
  }

  lines = [
    "You need a {hand.name}-handed die, like this one: 1, 2 and 3 run",
    "{turn} around their corner. If yours is its mirror",
    "image, {remedy}.",
  ]

  "{placed(0, 0, 85, die_picture.draw(corner, "#ffffff"))}{paragraph(160, 35, lines, :note)}"
}
