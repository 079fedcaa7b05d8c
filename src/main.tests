// Runs the command for a single maze. Packs, stars and saving are in main_packs.tests,
// main_stars.tests and main_saving.tests.
import server/scenarios { CommandResult, run_command }
import ./answer { expect_key_solves }
import ./command { expect_refused, page_paths_in, saved, saved_pages, sheet_and_key, with_tool }
import ./helpers { number }
import ./layout { expect_heads_show, map_in }
import ./picture { shapes_in }
import ./pinned { pinned }
import ./player { faces_of }
import ./reader { dice_in, game_in, subtitle_of, texts_in }
import ./samples { game_of }

test "saves a maze that can be played from its sheet" with scenarios {
  set_time_limit(120s)
  with_tool(() => {
    name = "a/b/hard-5x5-9-left"
    expect run_command("--level hard --size 5 --seed 9 --hand left --die-size 19 --out a/b")
      == CommandResult { stdout: "{name}-sheet-19mm.svg\n{name}-key.svg\n" }
    page = saved("{name}-sheet-19mm.svg")
    game = game_in(page)
    expect game.board.size == 5 and game.fewest_moves() is not none
    expect not game.can_finish_without_revisit()
    expect page.contains("Level hard · size 5 · seed 9 · left-handed die")
    expect page.contains("a die of 19 mm")
  })
}

test "the key that's saved solves the sheet that's saved with it" with scenarios {
  set_time_limit(120s)
  options = each("-l easy", "-l medium --size 5 --hand left", "-l hard --size 5 -s 9 --die-size 32")
  with_tool(() => {
    [sheet_page, key_page] = sheet_and_key(options)
    expect_key_solves(sheet_page, key_page)
  })
}

test "a key shows every arrow's head, with up to three visits to a square" with scenarios {
  set_time_limit(120s)
  with_tool(() => expect_heads_show(map_in(shapes_in(saved_pages("-l hard -s 7")[1]))))
}

test "each level's usual size gives its pinned maze" with scenarios {
  set_time_limit(120s)
  (recipe, maze) = each(pinned(:easy, 5), pinned(:medium, 6), pinned(:hard, 7))
  with_tool(() => {
    pages = saved_pages("-l {recipe.level.name} -s {recipe.seed} --hand {recipe.hand.name}")
    expect game_in(pages[0]) == game_of(maze)
  })
}

test "each page says all that it takes to make both again" with scenarios {
  set_time_limit(120s)
  with_tool(() => {
    pages = saved_pages("-l easy --size 6 --hand left")
    for page in pages {
      subtitle = subtitle_of(page)
      ["Level", level, _, "size", size, _, "seed", seed, _, hand, "die"] =
        subtitle.words().list() else panic("can't read {subtitle}")
      options = "-l {level} --size {size} -s {seed} --hand {hand.trim_suffix("-handed")} -o again"
      expect saved_pages(options) == pages
    }
  })
}

test "a maze with a random seed can be made again from its name" with scenarios {
  set_time_limit(120s)
  with_tool(() => {
    paths = page_paths_in(run_command("-l easy").stdout)
    expect paths.size == 2
    seed = paths[0].split('-').get(2) else panic("no seed")
    expect number(seed) < 1_000_000
    expect run_command("-l easy -s {seed} -o again").exit_code == 0
    for path in paths { expect saved("again/{path}") == saved(path) }
  })
}

test "two runs with no seed make different mazes" with scenarios {
  with_tool(() => {
    expect game_in(saved_pages("-l easy")[0]) != game_in(saved_pages("-l easy")[0])
  })
}

test "both hands give the right-handed maze, and then its twin" with scenarios {
  with_tool(() => {
    name = "easy-5x5-701-both"
    names = ["{name}-right-sheet", "{name}-right-key", "{name}-left-sheet", "{name}-left-key"]
    expect run_command("--level easy --seed 701 --hand both")
      == CommandResult { stdout: names.map(file => "./{file}.svg\n").join("") }
    pages = names.map(file => saved("{file}.svg"))
    expect game_in(pages[0]) == game_in(saved_pages("-l easy -s 701")[0])
    expect game_in(pages[2]) == game_in(pages[0]).with_3_and_4_exchanged()
    expect_key_solves(pages[0], pages[1])
    expect_key_solves(pages[2], pages[3])
    expect dice_in(pages[2])[1] == faces_of(1, 3, 2)
    for i, hand in ["right", "right", "left", "left"] {
      expect texts_in(pages[i])
        .has("Level easy · size 5 · seed 701 · {hand}-handed die · made with --hand both")
    }
  })
}

test "a wrong option is refused, and nothing is saved" with scenarios {
  (options, message) = each(
    ("--size 4", "--size must be 5 to 10"),
    ("--size 11", "--size must be 5 to 10"),
    ("--seed -1", "--seed is out of range"),
    ("--die-size 0", "--die-size must be 5 to 32"),
    ("--size 10 --die-size 17", "doesn't fit on a page"),
    ("--size 10 --seed 1 --die-size 17", "doesn't fit on a page"),
    ("--level hard --die-size 23", "doesn't fit on a page"),
    ("--level tricky", "easy, medium"),
  )

  with_tool(() => expect_refused(options, message))
}
