// Draws a die as its player sees it: from above, in front, and a little to the right.
import markup
import ./die { Die, Face }
import ./svg { ink }

// The picture is 146 units wide and 152 high. The top is tinted, since the rule is about that face.
pub fn draw(die: Die, top_color: Str) -> Html {
  top = face("top", die.top, "1 0 -0.46 0.6 46 0", top_color)
  south = face("south", die.south, "1 0 0 0.92 0 60", "#ffffff")
  east = face("east", die.east, "0.46 -0.6 0 0.92 100 60", "#e3e7eb")
  """
    {top}{south}{east}<path d="M0 60L46 0H146V92L100 152H0ZH100V152M100 60L146 0" fill="none" stroke="{ink}" stroke-width="4"/>

    """
}

// Draws a face as a square of 100 units, which the matrix maps to its side of the cube.
fn face(name: Str, number: Face, matrix: Str, color: Str) -> Html {
  var dots = List<Html>()
  for (x, y) in pips(number) {
    dots.push("<circle cx='{x}' cy='{y}' r='10.5' fill='{ink}'/>")
  }

  """
    <g class="{name}" transform="matrix({matrix})"><rect width="100" height="100" fill="{color}"/>{dots}</g>

    """
}

fn pips(number: Face) -> List<(Int, Int)> {
  claim result.size == number

  var centers = List<(Int, Int)>()
  if number % 2 == 1 { centers.push((50, 50)) }
  if number >= 2 { centers.extend([(76, 24), (24, 76)]) }
  if number >= 4 { centers.extend([(24, 24), (76, 76)]) }
  if number == 6 { centers.extend([(24, 50), (76, 50)]) }
  centers
}
