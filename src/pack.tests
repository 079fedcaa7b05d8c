// No pack is known to repeat all three, so the earlier mazes are made to match.
test "a maze takes the first of its seeds with a new route, and is missing if there's none" {
  set_time_limit(120s)
  (seeds, taken): ([u64; 3], u64?) = each(
    ([701, 734, 764], 704),
    ([704, 702, 764], 734),
    ([734, 702, 704], 764),
    ([764, 704, 734], none),
  )

  options = Options { pack: none, level: none, size: none, seed: none, star: none, out: none }
  earlier = seeds.map(seed => handout.make(options.caption(:easy, seed, none)))
  if taken is some(seed) {
    expect next_maze(options, :easy, 7, earlier).caption == options.caption(:easy, seed, 4)
  } else {
    expect next_maze(options, :easy, 7, earlier) fails MissingMaze { number: 4 }
  }
}
