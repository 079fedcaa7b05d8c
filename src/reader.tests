// Reads a page back as a player would, from what's drawn on it.
import ./player { Faces, Game, Turn, faces_of }

// Returns every die that's pictured, in order, by counting the pips on its faces.
pub fn dice_in(page: Str) -> List<Faces> {
  tops = pip_counts(page, "top")
  souths = pip_counts(page, "south")
  easts = pip_counts(page, "east")
  List.filled_by(tops.size, i => faces_of(tops[i], souths[i], easts[i]))
}

fn pip_counts(page: Str, face: Str) -> List<Int> {
  drawn = page.lines().filter(line => line.contains("class=\"{face}\""))
  drawn.map(line => Set.of(line.split('<').filter(tag => tag.starts_with("circle"))).size)
}

// Reads the board, and the first die that's pictured as the one to start with.
pub fn game_in(page: Str) -> Game {
  squares = page.lines().filter(line => line.contains(`class="square"`))
  side = squares.size.isqrt()
  var board = List.filled(side, List.filled(side, -1))
  for line in squares {
    (x, y) = square_of(line)
    board[y][x] = if line.contains("star") { 0 } else { number(texts_in(line)[0]) }
  }

  start = squares.first_where(line => texts_in(line).has("START")) else panic("no start")
  home = squares.first_where(line => texts_in(line).has("HOME")) else panic("no home")
  Game {
    board,
    start: Turn { square: square_of(start), faces: dice_in(page)[0] },
    home: square_of(home),
  }
}

pub fn texts_in(page: Str) -> List<Text> {
  tags = page.split('<').filter(tag => tag.starts_with("text "))
  tags.filter_map(tag => tag.cut('>').1.map(text => "{text}"))
}

fn square_of(line: Str) -> (Int, Int) {
  (x, y) = offset_of(line)
  (x / 100, y / 100)
}

fn offset_of(line: Str) -> (Int, Int) {
  offsets = between(line, "translate(", ')').words().list()
  (number(offsets[0]), number(offsets[1]))
}

fn between(text: Str, before: Str, after: u8) -> Text {
  rest = text.cut_text(before).1 else panic("not found")
  "{rest[..rest.find_or_end(after)]}"
}

fn number(text: Str) -> Int { text.to_int() else panic("not a number") }

// Returns where each of the key's numbered spots is, in units of which a square has 100. They're
// listed from 0 up.
pub fn spots_in(map: Str) -> List<(Int, Int)> {
  spots = map.lines().filter(line => line.contains(`class="spot"`))
  for index, line in spots { expect texts_in(line) == ["{index}"] }
  spots.map(line => offset_of(line))
}

// Returns the square that each of the key's tiles names.
pub fn squares_named_in(key: Str) -> List<(Int, Int)> {
  names = key.lines().filter(line => line.contains(`class="place"`)).map(line => texts_in(line)[0])
  names.map(name => (Int(name[0]) - 'A', number(name[1..]) - 1))
}

// Returns the way that each tile's arrow points, as columns and rows.
pub fn tips_in(key: Str) -> List<(Int, Int)> {
  key.lines().filter(line => line.contains(`class="tip"`)).map(line => {
    matrix = between(line, "matrix(", ')').words().list()
    (number(matrix[0]), number(matrix[1]))
  })
}
