// Reads a page back as a player would, from what's drawn on it.
import ./player { Faces, faces_of }

// Returns every die that's pictured, in order, by counting the pips on its faces.
pub fn dice_in(page: Str) -> List<Faces> {
  tops = pip_counts(page, "top")
  souths = pip_counts(page, "south")
  easts = pip_counts(page, "east")
  List.filled_by(tops.size, i => faces_of(tops[i], souths[i], easts[i]))
}

fn pip_counts(page: Str, face: Str) -> List<Int> {
  drawn = page.lines().filter(line => line.contains("class=\"{face}\""))
  drawn.map(line => Set.of(line.split('<').filter(tag => tag.starts_with("circle"))).size)
}
