import ./samples { Mark, at, game_of, lap_maze, maze_of, small_maze, turns_of }
import ./search

test "there's no way without a revisit through a maze that needs a lap" {
  expect way_without_revisit(lap_maze()) is none
}

test "a way is found even if the shortest route has a revisit" {
  maze = maze_of("514 4** ***", at(2, 0))
  shortest = search.shortest_route(maze) else panic("no route")
  expect Set.of(shortest.map(position => position.place)).size < shortest.size
  expect way_without_revisit(maze) is not none
}

test "finds a way exactly when a player does" (marks: [Mark; 9]) {
  maze = small_maze(marks)
  game = game_of(maze)
  found = way_without_revisit(maze)
  expect (found is not none) == game.can_finish_without_revisit()
  if found is some(way) {
    expect game.is_solved_by(turns_of(way))
    expect Set.of(way.map(position => position.place)).size == way.size
  }
}
