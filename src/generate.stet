// Chooses the numbers and the free squares, by simulated annealing. The search only proposes a
// maze, and `certify` decides whether that's a Puzzle.
import random { Rng }
import ./bounds { always_pays }
import ./die { Direction, is_real, upright }
import ./maze { Maze, Place, Position, Square }
import ./puzzle { Puzzle, certify }
import ./recipe { Recipe }
import ./review { review }
import ./rules { is_fair, is_laid_out, is_mostly_numbered, is_only_solution, suits_level }

pub type NoMazeFound {}

const attempts = 200
const changes_per_square = 2500

// The most points that one change may lose, when an attempt begins. It falls to none at the end.
const starting_heat = 240

// It uses no port, so nothing but the recipe can decide which maze this is.
pub fn generate(recipe: Recipe) -> Puzzle uses nothing {
  // The sheet names the recipe's hand, so that has to be the die's.
  claim if succeeds { result.hand == recipe.hand }
  claim if succeeds { is_laid_out(result.maze, recipe.side) }
  claim if succeeds { is_mostly_numbered(result.maze, recipe.side) }
  claim if succeeds { suits_level(result.route, recipe) }
  claim if succeeds { is_only_solution(result.maze, result.route) }
  claim if succeeds { result.revisit is :at(_) }

  var rng = random.new(recipe.seed)
  for _ in 0..attempts {
    maze = anneal(recipe, edit rng) else continue
    puzzle = certify(maze) else panic("a maze that the search accepted failed its check")
    if not always_pays(maze, :along(puzzle.route), puzzle.route.size) {
      panic("a maze with no bypass has a second solution")
    }

    if puzzle.revisit is not :at(_) {
      panic("a maze with one solution has no square to come back to")
    }

    return puzzle
  }

  fail NoMazeFound {}
}

// Changes one square at a time, and always keeps a way home. Returns the best maze on the way that
// the recipe accepts.
fn anneal(recipe: Recipe, edit rng: Rng) -> Maze? {
  claim if result is some(found) { is_real(found.start.die, recipe.hand) }
  claim if result is some(found) { is_laid_out(found, recipe.side) }
  claim if result is some(found) {
    review(found) is some(measured) and is_fair(measured, recipe)
  }

  var maze = open_board(recipe, edit rng)
  var score = recipe.score(review(maze) else panic("an open board has no way home"))
  var best: Maze? = none, best_score = Int.min_value()
  changes = changes_per_square * recipe.side * recipe.side
  for remaining in reverse 0..changes {
    invariant is_laid_out(maze, recipe.side)

    place = Place { column: rng.below(recipe.side), row: rng.below(recipe.side) }
    square = if rng.below(7) == 0 { Square.free } else { any_number(edit rng) }
    if not may_change(maze, place, square) { continue }

    before = replace(edit maze.rows[place.row][place.column], square)
    lowest = score - tolerated_loss(starting_heat * remaining / changes, edit rng)
    if review(maze) is some(found) and recipe.score(found) >= lowest {
      score = recipe.score(found)
      if score > best_score and recipe.accepts(found) {
        best = maze
        best_score = score
      }
    } else {
      maze.rows[place.row][place.column] = before
    }
  }

  best
}

// The start stays free, and home keeps a number, so that getting next to it isn't enough.
fn may_change(maze: Maze, place: Place, square: Square) -> Bool {
  maze.square(place) != square
    and place != maze.start.place
    and not (place == maze.home and square is :free)
}

// Draws a number up to `heat` that's usually small. It uses no floats, so that a seed gives the
// same maze on every machine.
fn tolerated_loss(heat: Int, edit rng: Rng) -> Int {
  var loss = heat
  for _ in 0..3 { loss = rng.between(0, loss) }
  loss
}

fn any_number(edit rng: Rng) -> Square { :number(rng.between(1, 6)) }

// A board that's free everywhere but at home. The start is toward the bottom left, near the player,
// and home is toward the top right.
fn open_board(recipe: Recipe, edit rng: Rng) -> Maze {
  claim is_real(result.start.die, recipe.hand)
  claim is_laid_out(result, recipe.side)

  last = recipe.side - 1
  place = Place { column: rng.below(recipe.side / 2), row: last }
  home = Place { column: last - rng.below(recipe.side / 2), row: 0 }

  // An even number of tips only reaches half of the ways to sit.
  var die = upright(recipe.hand)
  for _ in 0..rng.between(20, 21) { die = die.tipped(Direction.all[rng.below(4)]) }

  var rows = List.filled(recipe.side, List.filled(recipe.side, Square.free))
  rows[home.row][home.column] = any_number(edit rng)
  Maze { rows, start: Position { place, die }, home }
}
