// Draws a route over the board, in units of which a square has 100. Each visit has a numbered spot
// of its own along the square's diagonal, with the first at the top left.
import markup
import ./board
import ./maze { Maze }
import ./steps { Step }
import ./svg { Point }

const leg_colors: List<Text> = [
  "#1565c0", "#d9480f", "#1b7a43", "#8e24aa", "#00838f", "#c2185b", "#7a5a12", "#37474f",
]

pub fn color(step: Step) -> Text { leg_colors[step.leg % leg_colors.size] }

pub fn draw(maze: Maze, steps: [Step]) -> Html {
  var parts: List<Html> = [board.draw_faintly(maze)]
  for i in 1..steps.size { parts.push(arrow(steps[i - 1], steps[i])) }
  for step in steps { parts.push(spot(center(step), spot_radius(step), step)) }
  "{parts}"
}

// How far a square's spots are from each other, both across and down. Only a starred maze has more
// than three visits to a square.
table spacing(visits: Size) -> Int {
  0..=2 => 32
  3     => 26
  else  => 90 / visits
}

// Two thirds of the spacing keeps spots on a diagonal from touching.
fn spot_radius(step: Step) -> Int { min(14, 2 * spacing(step.visits) / 3) }

fn center(step: Step) -> Point {
  place = step.position.place
  gap = spacing(step.visits)
  offset = 50 - gap * (step.visits - 1) / 2 + gap * step.visit
  Point { x: 100 * place.column + offset, y: 100 * place.row + offset }
}

// Draws a step's number on a disc of its leg's color.
pub fn spot(at: Point, radius: Int, step: Step) -> Html {
  """
    <g class="spot" transform="translate({at.x} {at.y}) scale({svg.scale(radius)})"><circle r="100" fill="{color(step)}" stroke="white" stroke-width="12"/><text y="42" font-size="118" font-weight="bold" text-anchor="middle" fill="white">{step.number}</text></g>

    """
}

// The white edge makes a later move pass over an earlier one where they cross.
fn arrow(from: Step, to: Step) -> Html {
  tail = center(from)
  tip = center(to)
  (dx, dy) = (F64(tip.x - tail.x), F64(tip.y - tail.y))
  angle = dy.atan2(dx).to_degrees().to_fixed(1)
  length = (dx * dx + dy * dy).sqrt() - F64(spot_radius(to))
  shape = "M0 -2H{(length - 13.0).to_fixed(1)}v-5l13 7l-13 7v-5H0Z"
  """
    <path transform="translate({tail.x} {tail.y}) rotate({angle})" d="{shape}" fill="{color(to)}" stroke="white" stroke-width="3" paint-order="stroke"/>

    """
}
