test "a pack has its easy mazes first, and its hard ones last" {
  expect Counts.read("2,0,1")?.levels() == [:easy, :easy, :hard]
  expect Counts.read("1,28,1")?.levels()
    == [Level.easy][..] + List.filled(28, Level.medium) + [Level.hard]
}

test "counts are three whole numbers that add up to between 1 and 30" (
  easy: Count,
  medium: Count,
  hard: Count,
) {
  counts = Counts.read("{easy},{medium},{hard}")
  expect (counts is not none) == (1 <= easy + medium + hard <= 30)
  if counts is some(given) {
    expect (given.easy, given.medium, given.hard) == (easy, medium, hard)
  }
}
