fn ways_to_sit(hand: Hand) -> Set<Die> {
  var found = Set.of([upright(hand)])
  for _ in 0..6 {
    for die in found.keys() {
      for direction in Direction.all { found.add(die.tipped(direction)) }
    }
  }

  found
}

test "each hand of die sits in 24 ways, and shares none with its mirror image" {
  right = ways_to_sit(:right)
  left = ways_to_sit(:left)
  expect right.size == 24 and left.size == 24
  expect not right.has_any(left)
}

test "a Western die with 1 on top and 2 in front" {
  die = upright(:right)
  expect die == Die { top: 1, south: 2, east: 3 }
  expect Direction.all.map(direction => die.tipped(direction).top) == [2, 4, 5, 3]
}

test "a loop around four squares brings the die back turned differently" {
  // Top, south and east go from 1 2 3 to 2 6 3, then 4 6 2, then 1 4 2.
  die = upright(:right).tipped(:north).tipped(:east).tipped(:south).tipped(:west)
  expect die == Die { top: 2, south: 4, east: 6 }
}
