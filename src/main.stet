import cli
import io
import ./caption { Caption }
import ./die { Hand, is_real }
import ./die_picture
import ./generate { NoMazeFound }
import ./handout { Handout }
import ./key
import ./recipe { Level, Recipe, Side }
import ./sheet

// Makes a maze for a real die, and saves its sheet and its key as SVG.
data Options {
  level: Level = :medium,
  size: Side?,             // squares along a side, which is 5, 6 or 7 by level
  seed: u64?,              // the same seed and options give the same maze (default: random)
  hand: Hands = :right,    // right if your die's 1, 2 and 3 run counterclockwise, or both for twins
  die_size: DieSize = 16,  // your die's width in millimeters
  out: cli.File?,          // the folder to save in (default: this one)
}
  where (size else level.usual_side) * die_size <= sheet.max_board_size,
    "the board doesn't fit on a page: --size times --die-size can be at most 160"

Options is cli.Cli {
  level as "-l --level",
  size as "--size N",
  seed as "-s --seed N",
  hand as "--hand",
  die_size as "--die-size MM",
  out as "-o --out FOLDER"
}

// `first` is the die that a maze is made for. With both, its twin is for the other.
table Hands | first: Hand {
  right     | :right
  left      | :left
  both      | :right
}

// A smaller square can't be read, and even the smallest board can't hold a larger one.
type DieSize = Int where 5 <= it <= 32

// A seed that the program picks is short, since a player may have to type it from the page.
const random_seeds = 1_000_000

fn run(options: Options) {
  // One maze is made, as it was asked for, and every page is drawn from it or from its twin.
  claim generate.generate.calls.size <= 1
  claim before generate.generate(asked) { follows(asked, options) }
  claim before save_pages(_, drawn, die_size) {
    die_size == options.die_size
      and any handout.make(_) returned made { is_asked_for(drawn, made, options) }
  }

  claim never uses sheet.draw except [save_pages]
  claim never uses key.draw except [save_pages]

  recipe = Recipe {
    level: options.level,
    side: options.size else options.level.usual_side,
    hand: options.hand.first,
    seed: options.seed else u64(Random.below(random_seeds)),
  }

  made = handout.make(Caption { recipe, is_paired: options.hand == :both })
  if options.out is some(folder) { io.make_folders(folder.path()) }
  save_pages(options.out, made, options.die_size)
  if options.hand == :both { save_pages(options.out, made.twin(), options.die_size) }
}

spec fn follows(recipe: Recipe, options: Options) -> Bool {
  recipe.level == options.level
    and recipe.hand == (if options.hand == :left { Hand.left } else { Hand.right })
    and recipe.side == (options.size else options.level.usual_side)
    and if options.seed is some(seed) { recipe.seed == seed } else { recipe.seed < 1_000_000 }
}

spec fn is_asked_for(drawn: Handout, made: Handout, options: Options) -> Bool {
  drawn.caption.is_paired == (options.hand == :both)
    and (drawn == made
      or options.hand == :both
        and drawn.caption.recipe == Recipe { ..made.caption.recipe, hand: :left })
}

fn save_pages(out: cli.File?, made: Handout, die_size: Int) {
  // Both pages are drawn from one maze, and carry its caption.
  claim before sheet.draw(named, maze, size) {
    named == made.caption and maze == made.puzzle.maze and size == die_size
  }

  claim before key.draw(named, solved) { named == made.caption and solved == made.puzzle }

  // No die on either page is the mirror image of the one that they name.
  claim before die_picture.draw(die, _) { is_real(die, made.caption.recipe.hand) }

  // The name has the whole caption, so one maze never replaces another.
  Recipe { level, side, seed, .. } = made.caption.recipe
  name = "{level.name}-{side}x{side}-{seed}-{made.caption.hand_name()}"
  save(out, "{name}-sheet", sheet.draw(made.caption, made.puzzle.maze, die_size).xml())
  save(out, "{name}-key", key.draw(made.caption, made.puzzle).xml())
}

fn save(out: cli.File?, name: Str, page: Str) {
  path: Path = if out is some(folder) { "{folder.path()}/{name}.svg" } else { "./{name}.svg" }
  io.save(path, page)
  Console.print("{path}")
}

fn main() -> u8 {
  options = cli.read<Options>("roll-home") catch e { return cli.report(e) }
  run(options) catch failure {
    return match failure {
      NoMazeFound(_) => io.report(1, "roll-home: this seed gave no maze, so try another")
      io.Error(e) => io.report(1, "roll-home: {e}")
    }
  }

  0
}
