// A puzzle with its caption. Only this module can put the two together, so no page can name one
// maze and show another.
import ./caption { Caption }
import ./generate { generate }
import ./maze { Place, adds_star }
import ./puzzle { Puzzle }
import ./recipe { Recipe }
import ./rules { keeps_rules, needs_revisit }
import ./star
import ./twins { are_twins, twin_walk }

pub type Handout { pub readonly caption: Caption, pub readonly puzzle: Puzzle }
  claim @puzzle.hand == @caption.recipe.hand
  claim if @caption.star is none {
    keeps_rules(@puzzle.maze, @puzzle.route, @caption.recipe) and @puzzle.revisit is :at(_)
  }
  // Every way home comes back to a square, unless it's an easy maze with a star.
  claim needs_revisit(@puzzle.maze) or @caption.recipe.level == :easy and @caption.star is not none
  // Its sheet never promises a revisit that can be avoided.
  claim if @caption.promises_revisit() { needs_revisit(@puzzle.maze) }
  // It's the maze that its caption gives anyone, or for the second of a pair, that maze's twin. A
  // starred one differs from that in just the square that its caption names.
  claim if is_twin(@caption) {
    generate(Recipe { ..@caption.recipe, hand: :right }) returns made and match @caption.star {
      none => are_twins(made.maze, @puzzle.maze) and @puzzle.route == twin_walk(made.route)
      some(place) => adds_star(made.maze.twin(), @puzzle.maze, place)
    }
  } else {
    generate(@caption.recipe) returns made and match @caption.star {
      none => @puzzle == made
      some(place) => adds_star(made.maze, @puzzle.maze, place)
    }
  }

spec fn is_twin(caption: Caption) -> Bool { caption.is_paired and caption.recipe.hand == :left }

pub fn make(caption: Caption) -> Handout {
  proved require not is_twin(caption) and caption.star is none
  claim if succeeds { result.caption == caption }

  Handout { caption, puzzle: generate(caption.recipe) }
}

pub fn Handout.with_star(self, place: Place) -> Handout {
  proved require not is_twin(@caption) and @caption.star is none
  claim if succeeds { result.caption == Caption { ..@caption, star: place } }

  // An easy maze takes a star on any numbered square but home. The others have to keep a revisit.
  claim succeeds
    == (@puzzle.maze.square(place) is some(:number(_))
      and place != @puzzle.maze.home
      and (@caption.recipe.level == :easy or needs_revisit(@puzzle.maze.with_star(place))))

  puzzle = star.add(@puzzle, place, @caption.recipe.level)
  Handout { caption: Caption { ..@caption, star: place }, puzzle }
}

pub fn Handout.twin(self) -> Handout {
  proved require @caption.is_paired and @caption.recipe.hand == :right
  claim result.puzzle.route == twin_walk(@puzzle.route)

  caption = Caption { ..@caption, recipe: Recipe { ..@caption.recipe, hand: :left } }
  Handout { caption, puzzle: @puzzle.twin() }
}
