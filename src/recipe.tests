const medium = Recipe { level: :medium, side: 6, hand: :right, seed: 0 }

// At every limit at once, for a target of 30 moves on 36 squares.
fn barely_fair() -> Review {
  Review {
    moves: 34,
    revisits: 7,
    most_visits: 3,
    bypasses: 0,
    false_trails: [2, 2, 1, 2, 2, 2, 2],
    free_squares: 8,
    free_pairs: 0,
    idle_squares: 4,
  }
}

test "a maze is accepted at each limit, and refused one past it" {
  fair = barely_fair()
  expect medium.accepts(fair) and medium.accepts(Review { ..fair, moves: 26 })
  expect not medium.accepts(
    each(
      Review { ..fair, moves: 35 },
      Review { ..fair, moves: 25 },
      Review { ..fair, revisits: 6 },
      Review { ..fair, most_visits: 4 },
      Review { ..fair, bypasses: 1 },
      Review { ..fair, false_trails: [1, 2, 1, 2, 2, 2, 9] },
      Review { ..fair, free_squares: 9 },
      Review { ..fair, idle_squares: 5 },
    )
  )
}
