// Chooses a pack's mazes, so that no two have the same route.
import ./caption { Caption }
import ./counts { Counts }
import ./generate { NoMazeFound }
import ./handout { Handout }
import ./options { Options, has_size_and_hand }
import ./puzzle { Puzzle }
import ./recipe { Level, Recipe }
import ./rules { is_same_route }

pub data MissingMaze { number: Int }

pub fn make(options: Options, counts: Counts, seed: u64) -> List<Handout> uses nothing {
  claim if succeeds {
    result.size == counts.easy + counts.medium + counts.hard
      and every i in 0..result.size { is_maze_k(result[i].caption, i + 1, options, counts, seed) }
  }

  // A maze passes over a seed only if that seed's route is already in the pack.
  claim if succeeds {
    every i in 0..result.size {
      every skipped: u64 {
        if is_seed_of(skipped, i + 1, seed) and skipped < result[i].caption.recipe.seed {
          gives_repeat(Recipe { ..result[i].caption.recipe, seed: skipped }, result[..i])
        }
      }
    }
  }

  // Nobody who has solved one maze has the answer to another.
  claim if succeeds {
    every i in 0..result.size { not repeats(result[i].puzzle, result[..i]) }
  }

  claim every handout.make(asked) failed _ {
    fails MissingMaze(missing) and asked.number == missing.number
  }

  var mazes = List<Handout>()
  for level in counts.levels() { mazes.push(next_maze(options, level, seed, mazes)) }

  mazes
}

// A pack has at most 30 mazes, so no two of them try the same seed.
const seed_offsets = [0, 30, 60]

// Returns the next maze of a pack, from the first of its seeds that gives a new route.
fn next_maze(options: Options, level: Level, seed: u64, earlier: [Handout]) -> Handout {
  number = earlier.size + 1
  for offset in seed_offsets {
    caption = options.caption(level, 100 * seed + u64(number + offset), number)
    made = handout.make(caption) catch NoMazeFound(_) { fail MissingMaze { number } }
    if not earlier.any(other => other.puzzle.has_route_of(made.puzzle)) { return made }
  }

  fail MissingMaze { number }
}

// What follows says which mazes a pack has, for the claims to judge the code by.

spec fn is_seed_of(own_seed: Int, k: Int, pack_seed: Int) -> Bool {
  first = 100 * pack_seed + k
  own_seed == first or own_seed == first + 30 or own_seed == first + 60
}

spec fn gives_repeat(recipe: Recipe, earlier: [Handout]) -> Bool {
  generate.generate(recipe) returns puzzle and repeats(puzzle, earlier)
}

spec fn repeats(puzzle: Puzzle, earlier: [Handout]) -> Bool {
  any other in earlier { is_same_route(other.puzzle.route, puzzle.route) }
}

spec fn is_maze_k(caption: Caption, k: Int, options: Options, counts: Counts, seed: Int) -> Bool {
  level = if k <= counts.easy {
    Level.easy
  } else if k <= counts.easy + counts.medium {
    Level.medium
  } else {
    Level.hard
  }

  caption.number is some(number)
    and number == k
    and caption.recipe.level == level
    and is_seed_of(caption.recipe.seed, k, seed)
    and has_size_and_hand(caption.recipe, options)
    and caption.is_paired == (options.hand == :both)
    and caption.star is none
}
