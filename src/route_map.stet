// Draws a route over the board, in units of which a square has 100. Each visit has a numbered spot
// of its own along the square's diagonal.
import markup
import ./board
import ./maze { Maze }
import ./steps { Step }
import ./svg { Point }

const leg_colors: List<Text> = [
  "#1565c0", "#d9480f", "#1b7a43", "#8e24aa", "#00838f", "#c2185b", "#7a5a12", "#37474f",
]

pub fn color(step: Step) -> Text { leg_colors[step.leg % leg_colors.size] }

pub fn draw(maze: Maze, steps: [Step]) -> Html {
  centers = List.filled_by(steps.size, i => center(steps, i))
  var arrows = List<Html>(), heads = List<Html>(), spots = List<Html>()
  for i, step in steps {
    if i > 0 {
      Arrow { whole, head } = arrow(centers[i - 1], centers[i], step)
      arrows.push(whole)
      heads.push(head)
    }

    spots.push(spot(centers[i], layout_for(step.visits).spot_radius, step))
  }

  // The heads are painted again after all the arrows, so that a line can only pass under one.
  board.draw_faintly(maze, "{arrows}{heads}{spots}")
}

// The sizes on one square, which are chosen together so that its spots and heads stay apart.
data Layout {
  spacing: Int,  // from one spot's center to the next, both across and down
  spot_radius: Int,
  head_length: F64,
  barb: F64,  // how far each side of a head stands out from its line
}

fn layout_for(visits: Size) -> Layout {
  match visits {
    0..=2 => Layout { spacing: 32, spot_radius: 14, head_length: 13.0, barb: 5.0 }
    // These are about the largest that keep a slanting head clear of the next spot.
    3 => Layout { spacing: 26, spot_radius: 13, head_length: 10.0, barb: 3.5 }
    // Only a starred maze has more visits. A radius of two thirds of the spacing keeps the spots
    // from touching, but a head may be hidden.
    else => {
      spacing = 90 / visits
      Layout { spacing, spot_radius: min(13, 2 * spacing / 3), head_length: 10.0, barb: 3.5 }
    }
  }
}

// A square's spots are evenly spaced along its diagonal, around its middle.
fn center(steps: [Step], index: Size) -> Point {
  Step { position, visits, .. } = steps[index]
  slot = steps.count(
    other => other.position.place == position.place and has_earlier_slot(steps, other.number, index)
  )
  spacing = layout_for(visits).spacing
  offset = 50 - spacing * (visits - 1) / 2 + spacing * slot
  Point { x: 100 * position.place.column + offset, y: 100 * position.place.row + offset }
}

// Slots run from the top left. A visit's is toward the end of the diagonal that it comes from, so
// two heads never meet in the gap beside their spots. Those from one end are in the route's order.
fn has_earlier_slot(steps: [Step], index: Size, other: Size) -> Bool {
  match (entry_of(steps, index), entry_of(steps, other)) {
    (:top_left, :bottom_right) => true
    (:bottom_right, :top_left) => false
    else => index < other
  }
}

type DiagonalEnd = top_left | bottom_right

// The start comes from nowhere, and counts as coming from the top left.
fn entry_of(steps: [Step], index: Size) -> DiagonalEnd {
  to = steps[index].position.place
  from = steps.get(index - 1)?.position.place else return :top_left
  if from.column > to.column or from.row > to.row { :bottom_right } else { :top_left }
}

// A spot's white rim is a stroke this wide, in hundredths of its radius. Half of it is outside the
// disc, so the rim ends this many radii from the center.
const rim_width = 12
const rim_reach = (100.0 + F64(rim_width) / 2.0) / 100.0

// Draws a step's number on a disc of its leg's color.
pub fn spot(at: Point, radius: Int, step: Step) -> Html {
  """
    <g class="spot" transform="translate({at.x} {at.y}) scale({svg.scale(radius)})"><circle r="100" fill="{color(step)}" stroke="white" stroke-width="{rim_width}"/><text y="42" font-size="118" font-weight="bold" text-anchor="middle" fill="white">{step.number}</text></g>

    """
}

// An arrow, and its head alone.
data Arrow { whole: Html, head: Html }

// Draws the arrow to the rim of a step's spot. The white edge makes a later move pass over an
// earlier one where they cross. The head's outline is left open where its line joins it.
fn arrow(from: Point, to: Point, step: Step) -> Arrow {
  (dx, dy) = (F64(to.x - from.x), F64(to.y - from.y))
  placement = "translate({from.x} {from.y}) rotate({dy.atan2(dx).to_degrees().to_fixed(1)})"
  Layout { spot_radius, head_length, barb, .. } = layout_for(step.visits)
  neck = ((dx * dx + dy * dy).sqrt() - rim_reach * F64(spot_radius) - head_length).to_fixed(2)
  head = "v-{barb}l{head_length} {barb + 2.0}l-{head_length} {barb + 2.0}v-{barb}"
  Arrow {
    whole: edged(placement, "M0 -2H{neck}{head}H0Z", step),
    head: edged(placement, "M{neck} -2{head}", step),
  }
}

fn edged(placement: Str, outline: Str, step: Step) -> Html {
  """
    <path transform="{placement}" d="{outline}" fill="{color(step)}" stroke="white" stroke-width="3" stroke-linecap="butt" paint-order="stroke"/>

    """
}
