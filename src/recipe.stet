// What was asked for, and how well a maze answers it.
import ./die { Hand }
import ./review { Review }
import ./rules { is_fair }

// Below 5 there's no room for a hard route, and above 10 the board doesn't fit on a page.
pub type Side = Int where 5 <= it <= 10

// The targets grow with the board. `trail` is how long a false trail is worth making, in moves.
pub table Level | usual_side: Side | moves_per_side: Int | revisit_percent: Int | trail: Int {
  easy          | 5                | 3                   | 15                   | 2
  medium        | 6                | 5                   | 25                   | 4
  hard          | 7                | 7                   | 33                   | 6
}

pub data Recipe { level: Level, side: Side, hand: Hand, seed: u64 }

// More than this would crowd a square of the key.
const max_visits = 3

fn Recipe.moves(self) -> Int { @level.moves_per_side * @side }
fn Recipe.revisits(self) -> Int { @moves() * @level.revisit_percent / 100 }
fn Recipe.max_free_squares(self) -> Int { @side * @side / 5 + 1 }

// Whether a maze is good enough to print. With no bypass, every way home has all of the route's
// positions in it, and so all of its revisits.
pub fn Recipe.accepts(self, found: Review) -> Bool {
  claim result == is_fair(found, self)

  found.bypasses == 0
    and (found.moves - @moves()).abs() <= @moves() / 7
    and found.revisits >= @revisits()
    and found.most_visits <= max_visits
    and found.false_trails.count(depth => depth >= 2) >= @moves() / 5
    and found.free_squares <= @max_free_squares()
    and found.idle_squares <= @side * @side / 8
}

// Leads the search toward mazes that are accepted, and ranks those. The weights were found by
// trial.
pub fn Recipe.score(self, found: Review) -> Int {
  10 * min(found.revisits, @revisits())
    + 4 * found.false_trails.sum(depth => min(depth, @level.trail))
    - 20 * (found.moves - @moves()).abs()
    - 20 * found.bypasses
    - 30 * max(found.most_visits - max_visits, 0)
    - 40 * max(found.free_squares - @max_free_squares(), 0)
    - 8 * found.free_pairs
    - 14 * found.idle_squares
}
