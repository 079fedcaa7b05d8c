// The page that gives the answer.
import markup
import ./caption { Caption }
import ./die { is_real }
import ./die_picture
import ./puzzle { Puzzle }
import ./route_map
import ./square_names { name_of }
import ./step_strip
import ./steps { steps_of }
import ./svg { page_width, paragraph, placed }

const map_top = 270
const map_size = 1200
const strip_top = map_top + map_size + 40

// With a printer's usual margins, this fits on both A4 and Letter.
const page_height = 2540

pub fn draw(caption: Caption, puzzle: Puzzle) -> Html uses nothing {
  claim before die_picture.draw(die, _) { is_real(die, puzzle.hand) }

  steps = steps_of(puzzle.route)
  square = map_size / puzzle.maze.side()
  parts = [
    caption.number_label(),
    placed(80, map_top, square, route_map.draw(puzzle.maze, steps)),
    placed(1315, map_top + 35, 100, legend(puzzle)),
    placed(20, strip_top, 100, step_strip.draw(steps, page_width - 40, page_height - strip_top)),
  ]

  svg.page("Roll the Die Home: Key", caption.description(), page_height, parts)
}

fn legend(puzzle: Puzzle) -> Html {
  verdict: List<Text> = match puzzle.revisit {
    :at(place) => no_way_avoids("square {name_of(place)}")
    :somewhere => no_way_avoids("some square")
    :avoidable => ["There's no shorter way home."]
  }

  lines = verdict + [
    "",
    "Follow the numbered spots",
    "from 0, at the start. Each visit",
    "to a square has its own spot.",
    "The color changes where the",
    "route closes a loop.",
    "",
    "Below is the die after each",
    "move, with the way that it was",
    "tipped and the square that it's",
    "now on. Its top face is the",
    "number that it may enter next.",
    "A heavy frame marks a return.",
  ]

  "{svg.label(0, 0, "Home in {puzzle.moves()} moves", :heading)}{paragraph(0, 65, lines, :body)}"
}

fn no_way_avoids(square: Str) -> List<Text> {
  ["There's no shorter way home,", "and none that avoids coming", "back to {square}."]
}
