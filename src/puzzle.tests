import ./die { Die }
import ./samples { Mark, at, game_of, lap_maze, maze_of, puzzle_of, small_maze, two_loop_maze }

test "a maze that needs a lap is certified, with its shortest route" {
  puzzle = puzzle_of(lap_maze())
  expect puzzle.route.map(position => position.place)
    == [at(0, 2), at(1, 2), at(1, 1), at(0, 1), at(0, 2), at(1, 2), at(2, 2)]
  expect puzzle.moves() == 6 and puzzle.hand == :right and puzzle.revisit == :at(at(0, 2))
}

test "a maze is refused if it can't be finished, but not if it can be without a revisit" {
  expect certify(maze_of("666 **6 **5", at(2, 2))) is none
  expect certify(maze_of("666 **6 **4", at(2, 2)))?.revisit == :avoidable
}

test "a maze whose ways home come back to different squares is certified, with none named" {
  puzzle = puzzle_of(two_loop_maze())
  expect puzzle.moves() == 8 and puzzle.revisit is :somewhere
}

test "a maze is certified if a player can finish it, and says whether they need a revisit" (
  marks: [Mark; 9],
) {
  maze = small_maze(marks)
  game = game_of(maze)
  found = certify(maze)
  expect (found is not none) == (game.fewest_moves() is not none)
  expect (found?.revisit == :avoidable) == game.can_finish_without_revisit()
}

test "a maze is refused if its die can't exist" {
  var maze = lap_maze()
  maze.start.die = Die { top: 1, south: 6, east: 3 }
  expect certify(maze) is none
}

test "a route isn't legal if it's empty, or any of its steps is left out" {
  maze = lap_maze()
  var route = search.shortest_route(maze) else panic("no route")
  expect is_legal(maze, route) and not is_legal(maze, [])
  _ = route.remove(each(0..7))
  expect not is_legal(maze, route)
}
