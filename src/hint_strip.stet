// One maze's hints, to cut out. It's given the hints and not their Puzzle, so it can't show any
// more of the route.
import markup
import ./board
import ./caption { Caption }
import ./die_picture
import ./hints { Hint }
import ./maze { Position }
import ./square_names { name_of }
import ./svg { faint_ink, label, page_width, paragraph, placed }

pub const height = 620

pub fn draw(caption: Caption, hints: [Hint; 3]) -> Html uses nothing {
  claim before die_picture.draw(die, _) {
    any hint in hints { die == hint.position.die }
  }

  how_to_use = [
    "Stuck? Read one hint at a time, from the left. With the sheet upright, set your die on the",
    "square that it names, turned just as shown, and play on from there. It can still get home.",
  ]

  var parts: List<Html> = [
    "<rect class='cut' x='5' y='15' width='{page_width - 10}' height='{height - 30}' fill='none' stroke='{faint_ink}' stroke-width='3' stroke-dasharray='18 14'/>",
    caption.number_label(),
    label(page_width / 2, 85, "Roll the Die Home: Hints", :heading, :middle),
    label(page_width / 2, 140, caption.description(), :note, :middle),
    paragraph(50, 210, how_to_use, :body),
  ]

  for i, hint in hints { parts.push(placed(50 + 600 * i, 345, 100, one_hint(hint))) }
  "{parts}"
}

fn one_hint(hint: Hint) -> Html {
  Position { place, die } = hint.position
  faces = ["{die.top} on top", "{die.south} facing you", "{die.east} to your right"]
  parts = [
    label(0, 0, "After move {hint.move}: {name_of(place)}", :heading),
    placed(0, 35, 125, die_picture.draw(die, board.tint(:number(die.top)))),
    paragraph(215, 95, faces, :body),
  ]

  "{parts}"
}
