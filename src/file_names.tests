import ./die { Hand }
import ./maze { Place }
import ./pinned { pinned }

test "no two stars or hands share a file's name, even where case is ignored" {
  (recipe, maze) = pinned(:easy, 10)
  var stars: List<Place?> = [none], names = List<Text>()
  for place in maze.places() { stars.push(place) }
  for star in stars {
    for hand in Hand.all {
      for is_paired in [false, true] {
        caption = Caption { recipe: Recipe { ..recipe, hand }, is_paired, star }
        names.extend([sheet(caption, 16).lower_ascii(), key(caption).lower_ascii()])
      }
    }
  }

  expect Set.of(names).size == 101 * 4 * 2
}
