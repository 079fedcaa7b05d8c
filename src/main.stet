import cli
import io
import ./board
import ./booklet
import ./caption { Caption }
import ./die { Hand, is_real }
import ./die_picture
import ./generate { NoMazeFound }
import ./handout { Handout }
import ./key
import ./pack { Counts }
import ./puzzle { Puzzle }
import ./recipe { Level, Recipe, Side }
import ./rules { is_same_route }
import ./sheet
import ./star

// Makes a maze for a real die, and saves its sheet and its key as SVG, or a pack of mazes as HTML.
data Options {
  pack: Counts?,           // how many easy, medium and hard mazes to put in booklets, with hints
  level: Level?,           // for a single maze (default: medium)
  size: Side?,             // squares along a side, which is 5, 6 or 7 by level
  seed: u64?,              // the same seed and options give the same maze (default: random)
  hand: Hands = :right,    // right if your die's 1, 2 and 3 run counterclockwise, or both for twins
  star: Text?,             // a numbered square, such as C3, to turn into a star (needs --seed)
  die_size: DieSize = 16,  // your die's width in millimeters
  out: cli.File?,          // the folder to save in (default: this one)
}
  where star is none or pack is none,
    "--star can't be given with --pack, since it changes one maze",
    star is none or seed is not none, "--star needs --seed, to say which maze to change",
    pack is none or level is none, "--level can't be given with --pack, which sets the levels",
    pack is none or (seed else 0) <= 999_999_999, "--seed can be at most 999999999 with --pack",
    (size else hardest_level(level, pack).usual_side) * die_size <= sheet.max_board_size,
    "the board doesn't fit on a page: --size times --die-size can be at most 160"

Options is cli.Cli {
  pack as "--pack E,M,H",
  level as "-l --level",
  size as "--size N",
  seed as "-s --seed N",
  hand as "--hand",
  star as "--star SQUARE",
  die_size as "--die-size MM",
  out as "-o --out FOLDER"
}

// `first` is the die that a maze is made for. With both, its twin is for the other.
table Hands | first: Hand {
  right     | :right
  left      | :left
  both      | :right
}

// A smaller square can't be read, and even the smallest board can't hold a larger one.
type DieSize = Int where 5 <= it <= 32

// A seed that the program picks is short, since a player may have to type it from the page.
const random_seeds = 1_000_000
const random_pack_seeds = 10_000

// The hardest level that's asked for, which has the largest usual board.
fn hardest_level(level: Level?, pack: Counts?) -> Level {
  if pack is some(counts) { counts.hardest() } else { level else :medium }
}

fn Options.caption(self, level: Level, seed: u64, number: Int?) -> Caption {
  recipe = Recipe { level, side: @size else level.usual_side, hand: @hand.first, seed }
  Caption { recipe, is_paired: @hand == :both, number }
}

fn run_single(options: Options) {
  // One maze is made, as it was asked for, and every page is drawn from it or from its twin.
  claim generate.generate.calls.size <= 1
  claim before generate.generate(asked) { follows(asked, options) }
  claim before save_pages(_, drawn, die_size) {
    die_size == options.die_size and any handout.make(_) returned plain {
      if options.star is some(name) {
        is_starred_as_asked(drawn.caption, plain.caption, name, options)
      } else {
        is_asked_for(drawn, plain, options)
      }
    }
  }

  // A star that's refused prints and saves nothing.
  claim if fails star.Refusal(_) {
    Console.print never called and io.make_folders never called and io.save never called
  }

  claim never uses sheet.draw except [save_pages]
  claim never uses key.draw except [save_pages]

  seed = options.seed else u64(Random.below(random_seeds))
  plain = handout.make(options.caption(options.level else :medium, seed, none))
  made = if options.star is some(name) {
    plain.with_star(star.place_named(plain.puzzle.maze, name))
  } else {
    copy plain
  }

  if options.out is some(folder) { io.make_folders(folder.path()) }
  if made.caption.star is some(place) {
    Console.print(
      "star on {board.name_of(place)}: {made.puzzle.moves()} moves, was {plain.puzzle.moves()}"
    )
  }

  save_pages(options.out, made, options.die_size)
  if options.hand == :both { save_pages(options.out, made.twin(), options.die_size) }
}

spec fn follows(recipe: Recipe, options: Options) -> Bool {
  recipe.level == (options.level else :medium)
    and has_size_and_hand(recipe, options)
    and if options.seed is some(seed) { recipe.seed == seed } else { recipe.seed < 1_000_000 }
}

spec fn has_size_and_hand(recipe: Recipe, options: Options) -> Bool {
  recipe.side == (options.size else recipe.level.usual_side)
    and recipe.hand == (if options.hand == :left { Hand.left } else { Hand.right })
}

spec fn is_asked_for(drawn: Handout, made: Handout, options: Options) -> Bool {
  drawn.caption.is_paired == (options.hand == :both)
    and (drawn == made
      or options.hand == :both
        and drawn.caption
          == Caption { ..made.caption, recipe: Recipe { ..made.caption.recipe, hand: :left } })
}

// A Handout's own claims tie its maze to its caption.
spec fn is_starred_as_asked(drawn: Caption, plain: Caption, name: Str, options: Options) -> Bool {
  drawn.star is some(place)
    and board.name_of(place) == name.upper_ascii()
    and drawn.is_paired == (options.hand == :both)
    and drawn.number is none
    and (drawn.recipe == plain.recipe
      or options.hand == :both and drawn.recipe == Recipe { ..plain.recipe, hand: :left })
}

fn save_pages(out: cli.File?, made: Handout, die_size: Int) {
  // Both pages are drawn from one maze, and carry its caption.
  claim before sheet.draw(named, maze, size) {
    named == made.caption and maze == made.puzzle.maze and size == die_size
  }

  claim before key.draw(named, solved) { named == made.caption and solved == made.puzzle }

  // No die on either page is the mirror image of the one that they name.
  claim before die_picture.draw(die, _) { is_real(die, made.caption.recipe.hand) }

  name = made.caption.file_stem()
  sheet_page = sheet.draw(made.caption, made.puzzle.maze, die_size)
  save(out, "{name}-sheet{size_suffix(die_size)}.svg", sheet_page.xml())
  save(out, "{name}-key.svg", key.draw(made.caption, made.puzzle).xml())
}

type MissingMaze { number: Int }

fn run_pack(options: Options, counts: Counts) {
  // The mazes are made once, and nothing is printed or saved unless they're all found.
  claim make_pack.calls.size <= 1
  claim before Console.print(_) { make_pack returned _ }
  claim before io.make_folders(_) { make_pack returned _ }
  claim before io.save(_, _) { make_pack returned _ }

  // Each set of booklets has the mazes that were asked for, or else their twins, in order.
  claim before make_pack(asked, wanted, seed) {
    identical(asked, options)
      and wanted == counts
      and if options.seed is some(given) { seed == given } else { seed < 10_000 }
  }

  claim before save_booklets(_, _, drawn, die_size) {
    die_size == options.die_size and any make_pack(_, _, _) returned mazes {
      drawn.size == mazes.size
        and every i in 0..mazes.size { is_asked_for(drawn[i], mazes[i], options) }
    }
  }

  seed = options.seed else u64(Random.below(random_pack_seeds))
  mazes = make_pack(options, counts, seed)
  if options.out is some(folder) { io.make_folders(folder.path()) }
  for index, made in mazes {
    Recipe { level, side, seed: own_seed, .. } = made.caption.recipe
    Console.print(
      "{index + 1}: {level.name} {side}x{side}, seed {own_seed}, {made.puzzle.moves()} moves"
    )
  }

  size = if options.size is some(side) { "{side}x{side}-" } else { "" }
  name = "pack-{counts.easy}-{counts.medium}-{counts.hard}-{size}{seed}"
  save_booklets(options.out, name, mazes, options.die_size)
  if options.hand == :both {
    save_booklets(options.out, name, mazes.map(made => made.twin()), options.die_size)
  }
}

fn make_pack(options: Options, counts: Counts, seed: u64) -> List<Handout> uses nothing {
  claim if succeeds {
    result.size == counts.easy + counts.medium + counts.hard
      and every i in 0..result.size { is_maze_k(result[i].caption, i + 1, options, counts, seed) }
  }

  // A maze passes over a seed only if that seed's route is already in the pack.
  claim if succeeds {
    every i in 0..result.size {
      every skipped: u64 {
        if is_seed_of(skipped, i + 1, seed) and skipped < result[i].caption.recipe.seed {
          gives_repeat(Recipe { ..result[i].caption.recipe, seed: skipped }, result[..i])
        }
      }
    }
  }

  // Nobody who has solved one maze has the answer to another.
  claim if succeeds {
    every i in 0..result.size { not repeats(result[i].puzzle, result[..i]) }
  }

  claim every handout.make(asked) failed _ {
    fails MissingMaze(missing) and asked.number == missing.number
  }

  var mazes = List<Handout>()
  for level in counts.levels() { mazes.push(next_maze(options, level, seed, mazes)) }

  mazes
}

// A pack has at most 30 mazes, so no two of them try the same seed.
const seed_offsets = [0, 30, 60]

// Returns the next maze of a pack, from the first of its seeds that gives a new route.
fn next_maze(options: Options, level: Level, seed: u64, earlier: [Handout]) -> Handout {
  number = earlier.size + 1
  for offset in seed_offsets {
    caption = options.caption(level, 100 * seed + u64(number + offset), number)
    made = handout.make(caption) catch NoMazeFound(_) { fail MissingMaze { number } }
    if not earlier.any(other => other.puzzle.has_route_of(made.puzzle)) { return made }
  }

  fail MissingMaze { number }
}

spec fn is_seed_of(own_seed: Int, k: Int, pack_seed: Int) -> Bool {
  first = 100 * pack_seed + k
  own_seed == first or own_seed == first + 30 or own_seed == first + 60
}

spec fn gives_repeat(recipe: Recipe, earlier: [Handout]) -> Bool {
  generate.generate(recipe) returns puzzle and repeats(puzzle, earlier)
}

spec fn repeats(puzzle: Puzzle, earlier: [Handout]) -> Bool {
  any other in earlier { is_same_route(other.puzzle.route, puzzle.route) }
}

spec fn is_maze_k(caption: Caption, k: Int, options: Options, counts: Counts, seed: Int) -> Bool {
  level = if k <= counts.easy {
    Level.easy
  } else if k <= counts.easy + counts.medium {
    Level.medium
  } else {
    Level.hard
  }

  caption.number is some(number)
    and number == k
    and caption.recipe.level == level
    and is_seed_of(caption.recipe.seed, k, seed)
    and has_size_and_hand(caption.recipe, options)
    and caption.is_paired == (options.hand == :both)
    and caption.star is none
}

fn save_booklets(out: cli.File?, pack_name: Str, mazes: [Handout], die_size: Int) {
  // All three are drawn from the same mazes.
  claim before booklet.sheets(drawn, size) { drawn == mazes and size == die_size }
  claim before booklet.hint_strips(drawn) { drawn == mazes }
  claim before booklet.keys(drawn) { drawn == mazes }

  // No die in them is the mirror image of the one that their mazes name.
  claim before die_picture.draw(die, _) {
    any made in mazes { is_real(die, made.caption.recipe.hand) }
  }

  name = "{pack_name}-{mazes[0].caption.hand_name()}"
  save(out, "{name}-sheets{size_suffix(die_size)}.html", booklet.sheets(mazes, die_size))
  save(out, "{name}-hints.html", booklet.hint_strips(mazes))
  save(out, "{name}-keys.html", booklet.keys(mazes))
}

// What a sheet's name ends with, so that it never replaces one for another die. The usual size
// goes without saying.
fn size_suffix(die_size: Int) -> Text {
  if die_size == 16 { "" } else { "-{die_size}mm" }
}

fn save(out: cli.File?, name: Str, page: Str) {
  path: Path = if out is some(folder) { "{folder.path()}/{name}" } else { "./{name}" }
  io.save(path, page)
  Console.print("{path}")
}

fn run(options: Options) {
  if options.pack is some(counts) { run_pack(options, counts) } else { run_single(options) }
}

fn main() -> u8 {
  options = cli.read<Options>("roll-home") catch e { return cli.report(e) }
  run(options) catch failure {
    return match failure {
      NoMazeFound(_) => io.report(1, "roll-home: this seed gave no maze, so try another")
      MissingMaze(missing) =>
        io.report(1, "roll-home: maze {missing.number} wasn't found, so try another seed")
      star.Refusal(refusal) => cli.report(cli.invalid("roll-home", refusal.reason))
      io.Error(e) => io.report(1, "roll-home: {e}")
    }
  }

  0
}
