import ./player { faces_of }
import ./reader { dice_in }

test "each face is drawn with its own number of separate pips" (die: Die) {
  expect dice_in(draw(die, "white").text()) == [faces_of(die.top, die.south, die.east)]
}
