// Shows that exchanging every 3 and 4 changes nothing about how a maze is played. None of this is
// built.
import ./die { Direction }
import ./maze { Maze, Place, Position, Square, is_move, is_tip, is_way_home, steps_followed }
import ./recipe { Recipe }
import ./rules { is_only_solution, keeps_rules, revisits, visits }

spec fn are_exchanged(a: Int, b: Int) -> Bool {
  if a == 3 or a == 4 { a + b == 7 } else { a == b }
}

spec fn are_twin_squares(a: Square, b: Square) -> Bool {
  if a is :number(m) { b is :number(n) and are_exchanged(m, n) } else { b is :free }
}

// The same board and starting die, with every 3 and 4 exchanged.
pub spec fn are_twins(a: Maze, b: Maze) -> Bool {
  a.home == b.home
    and a.start.place == b.start.place
    and are_exchanged(a.start.die.top, b.start.die.top)
    and are_exchanged(a.start.die.south, b.start.die.south)
    and are_exchanged(a.start.die.east, b.start.die.east)
    and a.rows.size == b.rows.size
    and every row in 0..a.rows.size {
      a.rows[row].size == b.rows[row].size and every column in 0..a.rows[row].size {
        are_twin_squares(a.rows[row][column], b.rows[row][column])
      }
    }
}

pub spec fn twin_walk(walk: [Position]) -> [Position] { walk.map(position => position.twin()) }

proof fn tip_carries_over(a: Maze, b: Maze, from: Position, direction: Direction, to: Position) {
  require are_twins(a, b)
  claim if is_tip(a, from, direction, to) { is_tip(b, from.twin(), direction, to.twin()) }
}

proof fn move_carries_over(a: Maze, b: Maze, from: Position, to: Position) {
  require are_twins(a, b), is_move(a, from, to)
  claim is_move(b, from.twin(), to.twin())

  // A move is a tip in one of the four directions.
  tip_carries_over(a, b, from, :north, to)
  tip_carries_over(a, b, from, :east, to)
  tip_carries_over(a, b, from, :south, to)
  tip_carries_over(a, b, from, :west, to)
}

pub proof fn way_carries_over(a: Maze, b: Maze, way: [Position]) {
  require are_twins(a, b), is_way_home(a, way)
  claim is_way_home(b, twin_walk(way))

  prove every i in 1..way.size { is_move(b, twin_walk(way)[i - 1], twin_walk(way)[i]) } by {
    move_carries_over(a, b, way[i - 1], way[i])
  }
}

pub proof fn visits_carry_over(walk: [Position]) {
  claim every place: Place { visits(twin_walk(walk), place) == visits(walk, place) }
  claim revisits(twin_walk(walk)) == revisits(walk)

  if walk.size > 0 {
    visits_carry_over(walk[..walk.size - 1])
    prove twin_walk(walk)[..walk.size - 1] == twin_walk(walk[..walk.size - 1])
  }
}

proof fn steps_carry_over(route: [Position], walk: [Position]) {
  claim steps_followed(twin_walk(route), walk) == steps_followed(route, twin_walk(walk))

  if walk.size > 0 { steps_carry_over(route, walk[..walk.size - 1]) }
}

proof fn only_solution_carries_over(a: Maze, b: Maze, route: [Position]) {
  require are_twins(a, b), is_only_solution(a, route)
  claim is_only_solution(b, twin_walk(route))

  prove every other: List<Position> {
    if is_way_home(b, other) { steps_followed(twin_walk(route), other) >= route.size }
  } by {
    way_carries_over(b, a, other)
    steps_carry_over(route, other)
  }
}

pub proof fn rules_carry_over(a: Maze, b: Maze, route: [Position], recipe: Recipe) {
  require are_twins(a, b), keeps_rules(a, route, recipe)
  claim keeps_rules(b, twin_walk(route), recipe)

  visits_carry_over(route)
  only_solution_carries_over(a, b, route)
}
