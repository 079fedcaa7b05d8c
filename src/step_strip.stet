// Draws the die after every move, on tiles that are read like lines of text.
import markup
import ./board
import ./die_picture
import ./maze { Position }
import ./route_map
import ./square_names { name_of }
import ./steps { Step }
import ./svg { Point, faint_ink, ink, placed }

// A tile has 100 units across, and this many down.
const tile_height = 145

// Fewer would only make a short route's dice needlessly large.
const min_columns = 8

// Draws the tiles as large as they can be in this much of the page.
pub fn draw(steps: [Step], width: Int, height: Int) -> Html {
  var columns = min_columns
  while steps.size.ceil_div(columns) * (width / columns * tile_height / 100) > height {
    columns += 1
  }

  size = width / columns
  var parts = List<Html>()
  for i, step in steps {
    arrival: Html = if i == 0 { "" } else { arrow(steps[i - 1], step) }
    y = i / columns * (size * tile_height / 100)
    parts.push(placed(i % columns * size, y, size, "{tile(step)}{arrival}"))
  }

  "{parts}"
}

fn tile(step: Step) -> Html {
  Position { place, die } = step.position
  """
    <rect x="3" y="3" width="94" height="{tile_height - 6}" rx="8" fill="none" stroke="{route_map.color(step)}" stroke-width="{if step.visit > 0 { 3 } else { 1 }}"/>
    {route_map.spot(Point { x: 20, y: 21 }, 14, step)}
    <text class="place" x="92" y="27" font-size="18" font-weight="bold" text-anchor="end" fill="{ink}">{name_of(place)}</text>
    {placed(13, 41, 51, die_picture.draw(die, board.tint(:number(die.top))))}
    <text x="50" y="135" font-size="15" text-anchor="middle" fill="{faint_ink}">{remark(step)}</text>

    """
}

fn remark(step: Step) -> Text {
  if step.visits > 1 { "visit {step.visit + 1} of {step.visits}" } else { "" }
}

// Points the way that the die was tipped to get here.
fn arrow(from: Step, to: Step) -> Html {
  dx = to.position.place.column - from.position.place.column
  dy = to.position.place.row - from.position.place.row
  """
    <path class="tip" transform="matrix({dx} {dy} {-dy} {dx} 45 21)" d="M-9 -2.5H0V-8L9 0L0 8V2.5H-9Z" fill="{ink}"/>

    """
}
