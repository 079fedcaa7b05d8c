import cli
import io
import ./die { Hand, is_real }
import ./die_picture
import ./generate { NoMazeFound, generate }
import ./key
import ./recipe { Level, Recipe, Side }
import ./sheet

// Makes a maze for a real die, and saves its sheet and its key as SVG.
data Options {
  level: Level = :medium,
  size: Side?,             // squares along a side, which is 5, 6 or 7 by level
  seed: u64?,              // the same seed and options give the same maze (default: random)
  hand: Hand = :right,     // right if your die's 1, 2 and 3 run counterclockwise
  die_size: DieSize = 16,  // your die's width in millimeters
  out: cli.File?,          // the folder to save in (default: this one)
}
  where (size else level.usual_side) * die_size <= sheet.max_board_size,
    "the board doesn't fit on a page: --size times --die-size can be at most 160"

Options is cli.Cli {
  level as "-l --level",
  size as "--size N",
  seed as "-s --seed N",
  hand as "--hand",
  die_size as "--die-size MM",
  out as "-o --out FOLDER"
}

// A smaller square can't be read, and even the smallest board can't hold a larger one.
type DieSize = Int where 5 <= it <= 32

// A seed that the program picks is short, since a player may have to type it from the page.
const random_seeds = 1_000_000

fn run(options: Options) {
  // One maze is made, as it was asked for, and both pages are drawn from it and name its recipe.
  claim generate.generate.calls.size <= 1
  claim before generate(asked) { follows(asked, options) }
  claim before sheet.draw(named, maze, die_size) {
    die_size == options.die_size
      and any generate(asked) returned made { named == asked and maze == made.maze }
  }

  claim before key.draw(named, solved) {
    any generate(asked) returned made { named == asked and solved == made }
  }

  // No die on either page is the mirror image of the one that was asked for.
  claim before die_picture.draw(die, _) { is_real(die, options.hand) }

  recipe = Recipe {
    level: options.level,
    side: options.size else options.level.usual_side,
    hand: options.hand,
    seed: options.seed else u64(Random.below(random_seeds)),
  }

  puzzle = generate(recipe)
  if options.out is some(folder) { io.make_folders(folder.path()) }

  // The name has the whole recipe, so one maze never replaces another.
  name = "{recipe.level.name}-{recipe.side}x{recipe.side}-{recipe.seed}-{recipe.hand.name}"
  save(options.out, "{name}-sheet", sheet.draw(recipe, puzzle.maze, options.die_size))
  save(options.out, "{name}-key", key.draw(recipe, puzzle))
}

spec fn follows(recipe: Recipe, options: Options) -> Bool {
  recipe.level == options.level
    and recipe.hand == options.hand
    and recipe.side == (options.size else options.level.usual_side)
    and if options.seed is some(seed) { recipe.seed == seed } else { recipe.seed < 1_000_000 }
}

fn save(out: cli.File?, name: Str, page: Str) {
  path: Path = if out is some(folder) { "{folder.path()}/{name}.svg" } else { "./{name}.svg" }
  io.save(path, page)
  Console.print("{path}")
}

fn main() -> u8 {
  options = cli.read<Options>("roll-home") catch e { return cli.report(e) }
  run(options) catch failure {
    return match failure {
      NoMazeFound(_) => io.report(1, "roll-home: this seed gave no maze, so try another")
      io.Error(e) => io.report(1, "roll-home: {e}")
    }
  }

  0
}
