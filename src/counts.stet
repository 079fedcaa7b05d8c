// How many mazes of each level are in a pack.
import ./recipe { Level }

type Count = Int where 0 <= it <= 30

pub data Counts { easy: Count, medium: Count, hard: Count } where 1 <= easy + medium + hard <= 30

pub Counts is Shown {
  fn text(self) -> Text { "{@easy},{@medium},{@hard}" }
}

pub Counts is FromText {
  misfit = "must be three counts, such as 4,2,0, that add up to between 1 and 30"

  fn read(text: Str) -> Counts? {
    [some(easy), some(medium), some(hard)] =
      text.split(',').map(part => count_in(part)) else return none
    if not 1 <= easy + medium + hard <= 30 { return none }
    Counts { easy, medium, hard }
  }
}

fn count_in(text: Str) -> Count? { Count.of(try text.parse_digits(10)) }

// Returns each maze's level, in the pack's order.
pub fn Counts.levels(self) -> List<Level> {
  List.filled(@easy, Level.easy)
    + List.filled(@medium, Level.medium)
    + List.filled(@hard, Level.hard)
}

pub fn Counts.hardest(self) -> Level {
  claim @levels().has(result)
  claim every level in @levels() { level.usual_side <= result.usual_side }

  if @hard > 0 { :hard } else if @medium > 0 { :medium } else { :easy }
}
