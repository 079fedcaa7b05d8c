// A puzzle with its caption. Only this module can put the two together, so no page can name one
// maze and show another.
import ./caption { Caption }
import ./generate { generate }
import ./puzzle { Puzzle }
import ./recipe { Recipe }
import ./rules { keeps_rules }
import ./twins { are_twins, twin_walk }

pub type Handout { pub readonly caption: Caption, pub readonly puzzle: Puzzle }
  claim @puzzle.hand == @caption.recipe.hand
  claim keeps_rules(@puzzle.maze, @puzzle.route, @caption.recipe)
  claim @puzzle.crossing is not none
  // It's the maze that its caption gives anyone, or for the second of a pair, that maze's twin.
  claim if is_twin(@caption) {
    generate(Recipe { ..@caption.recipe, hand: :right }) returns made
      and are_twins(made.maze, @puzzle.maze)
      and @puzzle.route == twin_walk(made.route)
  } else {
    generate(@caption.recipe) returns made and @puzzle == made
  }

spec fn is_twin(caption: Caption) -> Bool { caption.is_paired and caption.recipe.hand == :left }

pub fn make(caption: Caption) -> Handout {
  proved require not is_twin(caption)
  claim if succeeds { result.caption == caption }

  Handout { caption, puzzle: generate(caption.recipe) }
}

pub fn Handout.twin(self) -> Handout {
  proved require @caption.is_paired and @caption.recipe.hand == :right

  caption = Caption { ..@caption, recipe: Recipe { ..@caption.recipe, hand: :left } }
  Handout { caption, puzzle: @puzzle.twin() }
}
