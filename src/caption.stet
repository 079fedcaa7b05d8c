// What a page says about its maze, which is all that it takes to make that page again.
import markup
import ./maze { Place }
import ./recipe { Recipe }
import ./square_names { name_of }
import ./svg

// The recipe's hand is the die that the page is for. A paired page is one of the two that
// `--hand both` makes, so even a left-handed one comes from the right-handed maze.
pub data Caption {
  recipe: Recipe,
  is_paired: Bool = false,
  number: Int? = none,
  star: Place? = none,
}

// Draws "Maze 3" in the top left corner, if the maze is one of a pack.
pub fn Caption.number_label(self) -> Html {
  if @number is some(number) { svg.label(50, 85, "Maze {number}", :heading) } else { "" }
}

// Whether the sheet says that the player will have to come back to a square. It doesn't go by the
// route, which that would give away.
pub fn Caption.promises_revisit(self) -> Bool { @star is none or @recipe.level != :easy }

pub fn Caption.description(self) -> Text {
  Recipe { level, side, hand, seed } = @recipe
  pairing = if @is_paired { " · made with --hand both" } else { "" }
  star = if @star is some(place) { " · star on {name_of(place)}" } else { "" }
  "Level {level.name} · size {side} · seed {seed} · {hand.name}-handed die{pairing}{star}"
}
