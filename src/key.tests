import ./puzzle { certify }
import ./reader { texts_in }
import ./samples { lap_maze }

const easy = Recipe { level: :easy, side: 5, hand: :right, seed: 3 }

test "the key counts the moves, and names a square that has to be revisited" {
  texts = texts_in(draw(easy, certify(lap_maze()) else panic("refused")))
  expect texts.has("Home in 6 moves") and texts.has("back to square A3.")
}
