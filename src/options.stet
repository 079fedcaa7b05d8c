// The command line, and what it asks for.
import cli
import ./caption { Caption }
import ./counts { Counts }
import ./die { Hand, usual_die_size }
import ./handout { Handout }
import ./recipe { Level, Recipe, Side }
import ./sheet
import ./square_names { name_of }

// Makes a maze for a real die, and saves its sheet and its key as SVG, or a pack of mazes as HTML.
pub data Options {
  pack: Counts?,  // how many easy, medium and hard mazes to put in booklets, with hints
  level: Level?,  // for a single maze (default: medium)
  size: Side?,  // squares along a side, which is 5, 6 or 7 by level
  seed: u64?,  // the same seed and options give the same maze (default: random)
  hand: Hands = :right,  // right if your die's 1, 2 and 3 run counterclockwise, or both for twins
  star: Text?,  // a numbered square, such as C3, to turn into a star (needs --seed)
  die_size: DieSize = usual_die_size,  // your die's width in millimeters
  out: cli.File?,  // the folder to save in (default: this one)
}
  where star is none or pack is none,
    "--star can't be given with --pack, since it changes one maze",
    star is none or seed is not none, "--star needs --seed, to say which maze to change",
    pack is none or level is none, "--level can't be given with --pack, which sets the levels",
    pack is none or (seed else 0) <= 999_999_999, "--seed can be at most 999999999 with --pack",
    (size else hardest_level(level, pack).usual_side) * die_size <= sheet.max_board_size,
    "the board doesn't fit on a page: --size times --die-size can be at most 160"

pub Options is cli.Cli {
  pack as "--pack E,M,H",
  level as "-l --level",
  size as "--size N",
  seed as "-s --seed N",
  hand as "--hand",
  star as "--star SQUARE",
  die_size as "--die-size MM",
  out as "-o --out FOLDER"
}

// `first` is the die that a maze is made for. With both, its twin is for the other.
pub table Hands | first: Hand {
  right         | :right
  left          | :left
  both          | :right
}

// A smaller square can't be read, and even the smallest board can't hold a larger one.
pub type DieSize = Int where 5 <= it <= 32

// The hardest level that's asked for, which has the largest usual board.
fn hardest_level(level: Level?, pack: Counts?) -> Level {
  if pack is some(counts) { counts.hardest() } else { level else :medium }
}

pub fn Options.caption(self, level: Level, seed: u64, number: Int?) -> Caption {
  recipe = Recipe { level, side: @size else level.usual_side, hand: @hand.first, seed }
  Caption { recipe, is_paired: @hand == :both, number }
}

// What follows says what the options ask for, for the claims to judge the code by.

pub spec fn follows(recipe: Recipe, options: Options) -> Bool {
  recipe.level == (options.level else :medium)
    and has_size_and_hand(recipe, options)
    and if options.seed is some(seed) { recipe.seed == seed } else { recipe.seed < 1_000_000 }
}

pub spec fn has_size_and_hand(recipe: Recipe, options: Options) -> Bool {
  recipe.side == (options.size else recipe.level.usual_side)
    and recipe.hand == (if options.hand == :left { Hand.left } else { Hand.right })
}

pub spec fn is_asked_for(drawn: Handout, made: Handout, options: Options) -> Bool {
  drawn.caption.is_paired == (options.hand == :both)
    and (drawn == made
      or options.hand == :both
        and drawn.caption
          == Caption { ..made.caption, recipe: Recipe { ..made.caption.recipe, hand: :left } })
}

// A Handout's own claims tie its maze to its caption.
pub spec fn is_starred_as_asked(
  drawn: Caption,
  plain: Caption,
  name: Str,
  options: Options,
) -> Bool {
  drawn.star is some(place)
    and name_of(place) == name.upper_ascii()
    and drawn.is_paired == (options.hand == :both)
    and drawn.number is none
    and (drawn.recipe == plain.recipe
      or options.hand == :both and drawn.recipe == Recipe { ..plain.recipe, hand: :left })
}
