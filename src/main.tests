// These tests run the real main on a simulated machine.
import server/scenarios { CommandResult, main_host, read_file, run_command, write_file }
import ./answer { expect_key_solves }
import ./player { faces_of }
import ./printed { printed }
import ./reader { dice_in, game_in, only, texts_in }
import ./samples { game_of }

fn with_tool(scene: fn()) { scenarios.run(main, autostart: false, scene) }

fn saved(path: Str) -> Text { read_file(path) else panic("{path} wasn't saved") }

// Runs the command, and returns its sheet and its key.
fn saved_pages(options: Str) -> [Text; 2] {
  outcome = run_command(options)
  [first, second] =
    outcome.stdout.lines().map(line => line.trim_prefix("./")) else panic("expected two files")
  expect outcome.exit_code == 0 and first.ends_with("-sheet.svg") and second.ends_with("-key.svg")
  [saved(first), saved(second)]
}

test "saves a maze that can be played from its sheet" with scenarios {
  set_time_limit(120s)
  with_tool(() => {
    name = "a/b/hard-5x5-9-left"
    expect run_command("--level hard --size 5 --seed 9 --hand left --die-size 19 --out a/b")
      == CommandResult { stdout: "{name}-sheet.svg\n{name}-key.svg\n" }
    page = saved("{name}-sheet.svg")
    game = game_in(page)
    expect game.board.size == 5 and game.fewest_moves() is not none
    expect not game.can_finish_without_revisit()
    expect page.contains("Level hard · size 5 · seed 9 · left-handed die")
    expect page.contains("a die of 19 mm")
  })
}

test "the key that's saved solves the sheet that's saved with it" with scenarios {
  set_time_limit(120s)
  options = each("-l easy", "-l medium --size 5 --hand left", "-l hard --size 5 -s 9 --die-size 32")
  with_tool(() => {
    [sheet_page, key_page] = saved_pages(options)
    expect_key_solves(sheet_page, key_page)
  })
}

test "each page says all that it takes to make both again" with scenarios {
  set_time_limit(120s)
  with_tool(() => {
    pages = saved_pages("-l easy --size 6 --hand left")
    for page in pages {
      subtitle = only(texts_in(page).filter(text => text.starts_with("Level ")))
      ["Level", level, _, "size", size, _, "seed", seed, _, hand, "die"] =
        subtitle.words().list() else panic("can't read {subtitle}")
      options = "-l {level} --size {size} -s {seed} --hand {hand.trim_suffix("-handed")} -o again"
      expect saved_pages(options) == pages
    }
  })
}

test "a maze with a random seed can be made again from its name" with scenarios {
  set_time_limit(120s)
  with_tool(() => {
    paths = run_command("-l easy").stdout.lines().map(line => line.trim_prefix("./"))
    seed = paths[0].split('-').get(2) else panic("no seed")
    expect (seed.to_int() else panic("not a number")) < 1_000_000
    expect run_command("-l easy -s {seed} -o again").exit_code == 0
    for path in paths { expect saved("again/{path}") == saved(path) }
  })
}

test "two runs with no seed make different mazes" with scenarios {
  with_tool(() => {
    expect game_in(saved_pages("-l easy")[0]) != game_in(saved_pages("-l easy")[0])
  })
}

test "another die size replaces the sheet, with the same maze and the same key" with scenarios {
  with_tool(() => {
    [small, first_key] = saved_pages("-l easy -s 5")
    [large, second_key] = saved_pages("-l easy -s 5 --die-size 32")
    expect small.contains("a die of 16 mm") and large.contains("a die of 32 mm")
    expect game_in(large) == game_in(small) and second_key == first_key
    expect saved("easy-5x5-5-right-sheet.svg") == large
  })
}

test "each level's usual size gives the maze that was printed" with scenarios {
  set_time_limit(120s)
  (recipe, maze) = each(printed(:easy, 5), printed(:medium, 6), printed(:hard, 7))
  with_tool(() => {
    pages = saved_pages("-l {recipe.level.name} -s {recipe.seed} --hand {recipe.hand.name}")
    expect game_in(pages[0]) == game_of(maze)
  })
}

test "both hands give the right-handed maze, and then its twin" with scenarios {
  with_tool(() => {
    name = "easy-5x5-701-both"
    names = ["{name}-right-sheet", "{name}-right-key", "{name}-left-sheet", "{name}-left-key"]
    expect run_command("--level easy --seed 701 --hand both")
      == CommandResult { stdout: names.map(file => "./{file}.svg\n").join("") }
    pages = names.map(file => saved("{file}.svg"))
    expect game_in(pages[0]) == game_in(saved_pages("-l easy -s 701")[0])
    expect game_in(pages[2]) == game_in(pages[0]).with_3_and_4_exchanged()
    expect_key_solves(pages[0], pages[1])
    expect_key_solves(pages[2], pages[3])
    expect dice_in(pages[2])[1] == faces_of(1, 3, 2)
    for i, hand in ["right", "right", "left", "left"] {
      expect texts_in(pages[i])
        .has("Level easy · size 5 · seed 701 · {hand}-handed die · made with --hand both")
    }
  })
}

test "a wrong option is refused" with scenarios {
  (arguments, message) = each(
    ("--size 4", "--size must be 5 to 10"),
    ("--size 11", "--size must be 5 to 10"),
    ("--seed -1", "--seed is out of range"),
    ("--die-size 0", "--die-size must be 5 to 32"),
    ("--size 10 --die-size 17", "doesn't fit on a page"),
    ("--level hard --die-size 23", "doesn't fit on a page"),
    ("--level tricky", "easy, medium"),
  )

  with_tool(() => {
    outcome = run_command(arguments)
    expect outcome.exit_code == 2 and outcome.stdout == "" and outcome.stderr.contains(message)
  })
}

test "a failure to save is reported" with scenarios {
  with_tool(() => {
    write_file("taken", "")
    expect run_command("-l easy -s 1 -o taken")
      == CommandResult { exit_code: 1, stderr: "roll-home: \"taken\": it isn't a folder\n" }
  })
}

test "a key that can't be saved is reported, after its sheet" with scenarios {
  with_tool(() => {
    write_file("out/easy-5x5-1-right-key.svg/taken", "")
    outcome = run_command("-l easy -s 1 -o out")
    expect outcome.exit_code == 1 and outcome.stdout == "out/easy-5x5-1-right-sheet.svg\n"
    expect outcome.stderr.contains("easy-5x5-1-right-key.svg")
  })
}

test "a full disk is reported, and leaves the pages from an earlier run whole" with scenarios {
  with_tool(() => {
    pages = saved_pages("-l easy -s 1")
    main_host().edit_disk(disk => { disk.free_bytes = 1000 })
    outcome = run_command("-l easy -s 1 --die-size 19")
    expect outcome.exit_code == 1 and outcome.stdout == "" and outcome.stderr.contains("full")
    expect [saved("easy-5x5-1-right-sheet.svg"), saved("easy-5x5-1-right-key.svg")] == pages
  })
}
