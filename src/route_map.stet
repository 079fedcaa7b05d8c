// Draws a route over the board, in units of which a square has 100. Each visit has a numbered spot
// of its own along the square's diagonal.
import markup
import ./board
import ./maze { Maze }
import ./steps { Step }
import ./svg { Point }

const leg_colors: List<Text> = [
  "#1565c0", "#d9480f", "#1b7a43", "#8e24aa", "#00838f", "#c2185b", "#7a5a12", "#37474f",
]

pub fn color(step: Step) -> Text { leg_colors[step.leg % leg_colors.size] }

pub fn draw(maze: Maze, steps: [Step]) -> Html {
  centers = List.filled_by(steps.size, i => center(steps, i))
  var arrows = List<Html>(), heads = List<Html>(), spots = List<Html>()
  for i, step in steps {
    if i > 0 {
      (whole, head) = arrow(centers[i - 1], centers[i], step)
      arrows.push(whole)
      heads.push(head)
    }

    spots.push(spot(centers[i], spot_radius(step), step))
  }

  // The heads are painted again after all the arrows, so that a line can only pass under one.
  board.draw_faintly(maze, "{arrows}{heads}{spots}")
}

// How far a square's spots are from each other, both across and down. Only a starred maze has more
// than three visits to a square.
table spacing(visits: Size) -> Int {
  0..=2 => 32
  3     => 26
  else  => 90 / visits
}

// Two thirds of the spacing keeps spots on a diagonal from touching.
fn spot_radius(step: Step) -> Int {
  if step.visits <= 2 { 14 } else { min(13, 2 * spacing(step.visits) / 3) }
}

// A head's length, and how far its barbs stand out from its line. With three visits, these and the
// spots' radius are about the largest that keep a slanting head clear of the next spot.
table head_size(visits: Size) -> (F64, F64) {
  0..=2 => (13.0, 5.0)
  else  => (10.0, 3.5)
}

// The visits that come from above or from the left have the spots at that end of the diagonal. So
// two heads never meet in the gap beside their spots.
fn center(steps: [Step], index: Size) -> Point {
  Step { position, visits, .. } = steps[index]
  slot = steps.count(
    other => other.position.place == position.place
      and order(steps, other.number) < order(steps, index)
  )
  gap = spacing(visits)
  offset = 50 - gap * (visits - 1) / 2 + gap * slot
  Point { x: 100 * position.place.column + offset, y: 100 * position.place.row + offset }
}

// Whether a step comes from below or from the right, and then its number.
fn order(steps: [Step], index: Size) -> (Bool, Size) {
  to = steps[index].position.place
  from = steps.get(index - 1)?.position.place else to
  (from.column > to.column or from.row > to.row, index)
}

// Draws a step's number on a disc of its leg's color.
pub fn spot(at: Point, radius: Int, step: Step) -> Html {
  """
    <g class="spot" transform="translate({at.x} {at.y}) scale({svg.scale(radius)})"><circle r="100" fill="{color(step)}" stroke="white" stroke-width="12"/><text y="42" font-size="118" font-weight="bold" text-anchor="middle" fill="white">{step.number}</text></g>

    """
}

// A spot's white rim reaches this many radii from its center.
const rim = 1.06

// Returns the arrow to a step's spot, and its head alone. The white edge makes a later move pass
// over an earlier one where they cross. The head's outline is left open where its line joins it.
fn arrow(from: Point, to: Point, step: Step) -> (Html, Html) {
  (dx, dy) = (F64(to.x - from.x), F64(to.y - from.y))
  placement = "translate({from.x} {from.y}) rotate({dy.atan2(dx).to_degrees().to_fixed(1)})"
  (length, barb) = head_size(step.visits)
  neck = ((dx * dx + dy * dy).sqrt() - rim * F64(spot_radius(step)) - length).to_fixed(2)
  head = "v-{barb}l{length} {barb + 2.0}l-{length} {barb + 2.0}v-{barb}"
  (edged(placement, "M0 -2H{neck}{head}H0Z", step), edged(placement, "M{neck} -2{head}", step))
}

fn edged(placement: Str, outline: Str, step: Step) -> Html {
  """
    <path transform="{placement}" d="{outline}" fill="{color(step)}" stroke="white" stroke-width="3" stroke-linecap="butt" paint-order="stroke"/>

    """
}
