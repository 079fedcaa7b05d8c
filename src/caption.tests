import ./die { Hand }
import ./key
import ./layout { expect_fits_paper, expect_printable }
import ./pinned { pinned }
import ./reader { texts_in }
import ./recipe { Level, Side }
import ./samples { at, puzzle_of }
import ./sheet

test "the longest caption fits on both pages" {
  (recipe, maze) = pinned(:medium, 10)
  caption = Caption {
    recipe: Recipe { ..recipe, hand: :right, seed: u64.max_value() },
    is_paired: true,
    star: at(9, 9),
  }

  puzzle = puzzle_of(maze)
  for page in [sheet.draw(caption, maze, 16).xml(), key.draw(caption, puzzle).xml()] {
    expect texts_in(page).has(
      "Level medium · size 10 · seed 18446744073709551615 · right-handed die · made with --hand both · star on J10"
    )
    expect_printable(page)
  }
}

// All digits are as wide as each other, and no column's letter is wider than G.
test "every subtitle fits on its page, with all its words" {
  set_time_limit(120s)
  side: Side = each(5, 10)
  star: Place? = each(none, at(6, 0), at(6, 9))
  (level, hand, is_paired) = (each(Level.all), each(Hand.all), each(false, true))
  for digits in 1..=20 {
    recipe = Recipe { level, side, hand, seed: u64(10).pow(digits - 1) }
    subtitle = Caption { recipe, is_paired, star }.description()
    page = svg.page("Roll the Die Home", subtitle, 200, []).xml()
    expect texts_in(page).has(subtitle)
    expect_fits_paper(page)
  }
}
