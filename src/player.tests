// A plain model of someone playing, written from SPEC.md. It calls none of the program's code.

// A board has 0 for a free square. Squares are (column, row).
pub data Game { board: List<List<Int>>, start: Turn, home: (Int, Int) }

pub data Turn { square: (Int, Int), faces: Faces }
pub data Faces { top: Int, bottom: Int, north: Int, south: Int, east: Int, west: Int }

pub fn faces_of(top: Int, south: Int, east: Int) -> Faces {
  Faces { top, bottom: 7 - top, south, north: 7 - south, east, west: 7 - east }
}

pub fn Game.with_3_and_4_exchanged(self) -> Game {
  exchanged = [0, 1, 2, 4, 3, 5, 6]
  Faces { top, south, east, .. } = @start.faces
  Game {
    board: @board.map(row => row.map(number => exchanged[number])),
    start: Turn { ..@start, faces: faces_of(exchanged[top], exchanged[south], exchanged[east]) },
    home: @home,
  }
}

pub fn Game.with_star(self, square: (Int, Int)) -> Game {
  var game = copy self
  game.board[square.1][square.0] = 0
  game
}

pub fn Game.choices(self, turn: Turn) -> List<Turn> {
  (x, y) = turn.square
  f = turn.faces
  tips = [
    ((x, y - 1), Faces { ..f, north: f.top, bottom: f.north, south: f.bottom, top: f.south }),
    ((x, y + 1), Faces { ..f, south: f.top, bottom: f.south, north: f.bottom, top: f.north }),
    ((x + 1, y), Faces { ..f, east: f.top, bottom: f.east, west: f.bottom, top: f.west }),
    ((x - 1, y), Faces { ..f, west: f.top, bottom: f.west, east: f.bottom, top: f.east }),
  ]

  var choices = List<Turn>()
  for (square, faces) in tips {
    number = @board.get(square.1)?.get(square.0) else continue
    if number == 0 or number == f.top { choices.push(Turn { square, faces }) }
  }

  choices
}

pub fn Game.fewest_moves(self) -> Int? {
  var seen = Set.of([@start]), now: List<Turn> = [@start], moves = 0
  while not now.is_empty() {
    if now.any(turn => turn.square == @home) { return moves }
    now = Set.of(now.flat_map(turn => @choices(turn))).difference(seen).keys()
    seen.extend(now)
    moves += 1
  }

  none
}

// Tries every walk that keeps to new squares.
pub fn Game.can_finish_without_revisit(self) -> Bool { @goes_on_from(@start, []) }

fn Game.goes_on_from(self, turn: Turn, used: [(Int, Int)]) -> Bool {
  if used.has(turn.square) { return false }
  turn.square == @home or @choices(turn).any(next => @goes_on_from(next, used + [turn.square]))
}

// Tries every walk that stands on this square once at most.
pub fn Game.can_finish_without_returning_to(self, square: (Int, Int)) -> Bool {
  var pending: List<(Turn, Bool)> = [(@start, @start.square == square)], seen = Set.of(pending)
  while pending.pop() is some((turn, has_been)) {
    if turn.square == @home { return true }
    for next in @choices(turn) {
      if has_been and next.square == square { continue }
      state = (next, has_been or next.square == square)
      if seen.has(state) { continue }
      seen.add(state)
      pending.push(state)
    }
  }

  false
}

pub fn Game.is_solved_by(self, turns: [Turn]) -> Bool {
  if turns.first() != @start or turns.last()?.square != @home { return false }
  for i in 1..turns.size {
    if not @choices(turns[i - 1]).has(turns[i]) { return false }
  }

  true
}

// Spreads out from a turn a move at a time, around those in `seen`, and adds what it reaches to
// them. The game ends at home. Returns how many moves the farthest takes.
fn Game.spread(self, from: Turn, edit seen: Set<Turn>) -> Int {
  var now: List<Turn> = [from], moves = 0
  seen.add(from)
  loop {
    next = now.filter(turn => turn.square != @home).flat_map(turn => @choices(turn))
    now = Set.of(next).difference(seen).keys()
    if now.is_empty() { return moves }
    seen.extend(now)
    moves += 1
  }
}

// Whether every way home goes through all of these turns, in order. It does if nothing that comes
// after one of them can be reached without it.
pub fn Game.has_no_way_but(self, route: [Turn]) -> Bool {
  for i in 1..route.size {
    var seen = Set.of([route[i]])
    _ = @spread(@start, edit seen)
    _ = seen.swap_remove(route[i])
    if seen.any(turn => turn.square == @home or route[i..].has(turn)) { return false }
  }

  true
}

// For each step where a player can stray from the route, how many moves they can go on finding
// something that no earlier step leads to.
pub fn Game.false_trails(self, route: [Turn]) -> List<Int> {
  var seen = Set.of(route), trails = List<Int>()
  for turn in route { trails.push(@spread(turn, edit seen)) }
  trails.filter(moves => moves > 0)
}

pub fn Game.squares_never_entered(self) -> Int {
  var seen = Set<Turn>()
  _ = @spread(@start, edit seen)
  @board.sum(row => row.size) - Set.of(seen.map(turn => turn.square)).size
}
