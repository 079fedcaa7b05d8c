// These tests run the real main on a simulated machine.
import server/scenarios { CommandResult, main_host, run_command, write_file }
import ./answer { expect_hints_help, expect_key_solves }
import ./command {
  expect_pack_saved, expect_refused, page_paths_in, pages_listed_in, saved, saved_files,
  saved_pages, sheet_and_key,
}
import ./helpers { number, only }
import ./layout { expect_heads_show, expect_marks_show, expect_printable, map_in }
import ./picture { shapes_in }
import ./pinned { pinned }
import ./player { faces_of }
import ./reader {
  Clue, clues_in, dice_in, game_in, pages_in, strips_in, subtitle_of, texts_in, texts_of, tiles_in,
}
import ./samples { game_of }

fn with_tool(scene: fn()) { scenarios.run(main, autostart: false, scene) }

test "saves a maze that can be played from its sheet" with scenarios {
  set_time_limit(120s)
  with_tool(() => {
    name = "a/b/hard-5x5-9-left"
    expect run_command("--level hard --size 5 --seed 9 --hand left --die-size 19 --out a/b")
      == CommandResult { stdout: "{name}-sheet-19mm.svg\n{name}-key.svg\n" }
    page = saved("{name}-sheet-19mm.svg")
    game = game_in(page)
    expect game.board.size == 5 and game.fewest_moves() is not none
    expect not game.can_finish_without_revisit()
    expect page.contains("Level hard · size 5 · seed 9 · left-handed die")
    expect page.contains("a die of 19 mm")
  })
}

test "the key that's saved solves the sheet that's saved with it" with scenarios {
  set_time_limit(120s)
  options = each("-l easy", "-l medium --size 5 --hand left", "-l hard --size 5 -s 9 --die-size 32")
  with_tool(() => {
    [sheet_page, key_page] = sheet_and_key(options)
    expect_key_solves(sheet_page, key_page)
  })
}

test "each page says all that it takes to make both again" with scenarios {
  set_time_limit(120s)
  with_tool(() => {
    pages = saved_pages("-l easy --size 6 --hand left")
    for page in pages {
      subtitle = subtitle_of(page)
      ["Level", level, _, "size", size, _, "seed", seed, _, hand, "die"] =
        subtitle.words().list() else panic("can't read {subtitle}")
      options = "-l {level} --size {size} -s {seed} --hand {hand.trim_suffix("-handed")} -o again"
      expect saved_pages(options) == pages
    }
  })
}

test "a maze with a random seed can be made again from its name" with scenarios {
  set_time_limit(120s)
  with_tool(() => {
    paths = page_paths_in(run_command("-l easy").stdout)
    expect paths.size == 2
    seed = paths[0].split('-').get(2) else panic("no seed")
    expect number(seed) < 1_000_000
    expect run_command("-l easy -s {seed} -o again").exit_code == 0
    for path in paths { expect saved("again/{path}") == saved(path) }
  })
}

test "two runs with no seed make different mazes" with scenarios {
  with_tool(() => {
    expect game_in(saved_pages("-l easy")[0]) != game_in(saved_pages("-l easy")[0])
  })
}

test "another die size adds a sheet, with the same maze and the same key" with scenarios {
  with_tool(() => {
    [small, first_key] = sheet_and_key("-l easy -s 5")
    [large, second_key] = sheet_and_key("-l easy -s 5 --die-size 32")
    expect small.contains("a die of 16 mm") and large.contains("a die of 32 mm")
    expect game_in(large) == game_in(small) and second_key == first_key
    expect saved("easy-5x5-5-right-sheet.svg") == small
  })
}

test "a sheet's name ends with its die's size, unless that's 16 mm" with scenarios {
  (size, sheet_name) = each((16, "sheet.svg"), (19, "sheet-19mm.svg"))
  with_tool(() => {
    expect run_command("--level easy --seed 5 --die-size {size}")
      == CommandResult { stdout: "./easy-5x5-5-right-{sheet_name}\n./easy-5x5-5-right-key.svg\n" }
  })
}

test "each level's usual size gives its pinned maze" with scenarios {
  set_time_limit(120s)
  (recipe, maze) = each(pinned(:easy, 5), pinned(:medium, 6), pinned(:hard, 7))
  with_tool(() => {
    pages = saved_pages("-l {recipe.level.name} -s {recipe.seed} --hand {recipe.hand.name}")
    expect game_in(pages[0]) == game_of(maze)
  })
}

test "both hands give the right-handed maze, and then its twin" with scenarios {
  with_tool(() => {
    name = "easy-5x5-701-both"
    names = ["{name}-right-sheet", "{name}-right-key", "{name}-left-sheet", "{name}-left-key"]
    expect run_command("--level easy --seed 701 --hand both")
      == CommandResult { stdout: names.map(file => "./{file}.svg\n").join("") }
    pages = names.map(file => saved("{file}.svg"))
    expect game_in(pages[0]) == game_in(saved_pages("-l easy -s 701")[0])
    expect game_in(pages[2]) == game_in(pages[0]).with_3_and_4_exchanged()
    expect_key_solves(pages[0], pages[1])
    expect_key_solves(pages[2], pages[3])
    expect dice_in(pages[2])[1] == faces_of(1, 3, 2)
    for i, hand in ["right", "right", "left", "left"] {
      expect texts_in(pages[i])
        .has("Level easy · size 5 · seed 701 · {hand}-handed die · made with --hand both")
    }
  })
}

test "a wrong option is refused, and nothing is saved" with scenarios {
  (options, message) = each(
    ("--size 4", "--size must be 5 to 10"),
    ("--size 11", "--size must be 5 to 10"),
    ("--seed -1", "--seed is out of range"),
    ("--die-size 0", "--die-size must be 5 to 32"),
    ("--size 10 --die-size 17", "doesn't fit on a page"),
    ("--size 10 --seed 1 --die-size 17", "doesn't fit on a page"),
    ("--level hard --die-size 23", "doesn't fit on a page"),
    ("--level tricky", "easy, medium"),
  )

  with_tool(() => expect_refused(options, message))
}

test "a failure to save is reported" with scenarios {
  with_tool(() => {
    write_file("taken", "")
    expect run_command("-l easy -s 1 -o taken")
      == CommandResult { exit_code: 1, stderr: "roll-home: \"taken\": it isn't a folder\n" }
  })
}

test "a key that can't be saved is reported, after its sheet" with scenarios {
  with_tool(() => {
    write_file("out/easy-5x5-1-right-key.svg/taken", "kept\n")
    outcome = run_command("--level easy --seed 1 --out out")
    expect outcome.exit_code == 1 and outcome.stdout == "out/easy-5x5-1-right-sheet.svg\n"
    expect outcome.stderr.contains("easy-5x5-1-right-key.svg")
    expect saved_files().sorted()
      == ["out/easy-5x5-1-right-key.svg/taken", "out/easy-5x5-1-right-sheet.svg"]
    expect saved("out/easy-5x5-1-right-key.svg/taken") == "kept\n"
  })
}

test "a full disk is reported, and leaves the pages from an earlier run whole" with scenarios {
  with_tool(() => {
    pages = saved_pages("-l easy -s 2")
    write_file("easy-5x5-1-right-sheet.svg", pages[0])
    write_file("easy-5x5-1-right-key.svg", pages[1])
    main_host().edit_disk(disk => { disk.free_bytes = 1000 })
    outcome = run_command("-l easy -s 1")
    expect outcome.exit_code == 1 and outcome.stdout == "" and outcome.stderr.contains("full")
    expect [saved("easy-5x5-1-right-sheet.svg"), saved("easy-5x5-1-right-key.svg")] == pages
  })
}

test "a pack prints its mazes, and saves three booklets for each die" with scenarios {
  set_time_limit(120s)
  (options, mazes, name, hands) = each(
    (
      "--pack 2,1,1 --seed 7",
      "1: easy 5x5, seed 701, 16 moves\n2: easy 5x5, seed 702, 16 moves\n3: medium 6x6, seed 703, 30 moves\n4: hard 7x7, seed 704, 48 moves",
      "./pack-2-1-1-7",
      "right",
    ),
    (
      "--pack 0,0,2 --seed 0 --size 5 --hand left --out club",
      "1: hard 5x5, seed 1, 32 moves\n2: hard 5x5, seed 2, 31 moves",
      "club/pack-0-0-2-5x5-0",
      "left",
    ),
    (
      "--pack 0,2,0 --seed 41 --size 8 --hand left --die-size 20 --out club",
      "1: medium 8x8, seed 4101, 40 moves\n2: medium 8x8, seed 4102, 40 moves",
      "club/pack-0-2-0-8x8-41",
      "left",
    ),
    (
      "--pack 1,1,0 --seed 7 --hand both",
      "1: easy 5x5, seed 701, 16 moves\n2: medium 6x6, seed 702, 30 moves",
      "./pack-1-1-0-7",
      "both-right both-left",
    ),
    (
      "--pack 1,0,0 --seed 999999999 --die-size 32",
      "1: easy 5x5, seed 99999999901, 16 moves",
      "./pack-1-0-0-999999999",
      "right",
    ),
  )

  with_tool(() => expect_pack_saved(options, mazes, hands.words().map(hand => "{name}-{hand}")))
}

test "easy seed 701 has the hints that the owner worked out" with scenarios {
  with_tool(() => {
    expect run_command("--pack 1,0,0 --seed 7").exit_code == 0
    page = only(pages_in(saved("pack-1-0-0-7-right-hints.html")))
    expect clues_in(only(strips_in(page))) == [
      Clue { move: 4, square_name: "D3", faces: faces_of(2, 4, 6) },
      Clue { move: 8, square_name: "A4", faces: faces_of(1, 5, 4) },
      Clue { move: 12, square_name: "C2", faces: faces_of(2, 4, 6) },
    ]
  })
}

test "maze k is the same in all three booklets, and when it's made alone from its caption"
    with scenarios {
  set_time_limit(120s)
  (hand, name) = each(("left", "left"), ("both", "both-right"), ("both", "both-left"))
  with_tool(() => {
    expect run_command("--pack 1,1,0 -s 3 --size 5 --hand {hand} --die-size 20").exit_code == 0
    sheets = pages_in(saved("pack-1-1-0-5x5-3-{name}-sheets-20mm.html"))
    strips = strips_in(only(pages_in(saved("pack-1-1-0-5x5-3-{name}-hints.html"))))
    keys = pages_in(saved("pack-1-1-0-5x5-3-{name}-keys.html"))
    expect sheets.size == 2 and strips.size == 2 and keys.size == 2
    for i, level in ["easy", "medium"] {
      expect_key_solves(sheets[i], keys[i])
      expect_hints_help(strips[i], sheets[i], keys[i])

      pairing = if hand == "both" { " · made with --hand both" } else { "" }
      caption =
        "Level {level} · size 5 · seed {301 + i} · {name.trim_prefix("both-")}-handed die{pairing}"
      for texts in [texts_in(sheets[i]), texts_of(strips[i]), texts_in(keys[i])] {
        expect texts.has("Maze {i + 1}") and texts.has(caption)
      }

      expect run_command("-l {level} --size 5 -s {301 + i} --hand {hand} --die-size 20").exit_code
        == 0
      for (kind, page) in [("sheet-20mm", sheets[i]), ("key", keys[i])] {
        alone = saved("{level}-5x5-{301 + i}-{name}-{kind}.svg")
        expect page.lines().filter(line => not line.contains(">Maze {i + 1}<")) == alone.lines()
      }
    }
  })
}

test "a pack with a random seed can be made again from its name" with scenarios {
  with_tool(() => {
    outcome = run_command("--pack 1,0,0")
    seed = outcome.stdout.lines()[1].split('-').get(4)?.to_int() else panic("no seed")
    expect seed < 10_000 and run_command("--pack 1,0,0 -s {seed}") == outcome
  })
}

test "a wrong pack is refused, and nothing is saved" with scenarios {
  bad_counts = [
    "10,10,11", "0,0,0", "31,0,0", "1,1", "1,1,1,1", "1,1,1,", "1,,1", "-1,1,1", "+1,1,1",
    "1.5,0,0", "a,b,c", "9223372036854775807,9223372036854775807,3",
  ]
  others = [
    ("--pack 1,1,1 --seed 7 --level medium", "--level"),
    ("--pack 1,0,0 --seed 1000000000", "--seed"),
    ("--pack 1,0,0 --seed 18446744073709551615", "--seed"),
    ("--pack 1,0,1 --seed 7 --die-size 25", "doesn't fit"),
    ("--pack 1,1,0 --die-size 27", "doesn't fit"),
    ("--pack 1,0,0 --size 10 --die-size 17", "doesn't fit"),
  ]

  with_tool(() => {
    for counts in bad_counts {
      expect_refused("--pack {counts}", "--pack must be three counts")
    }

    for (options, message) in others { expect_refused(options, message) }
  })
}

test "the die only has to fit the boards that are in the pack" with scenarios {
  set_time_limit(120s)
  options = each("--pack 0,1,0 --die-size 26", "--pack 0,0,1 --size 5 --die-size 32")
  with_tool(() => { expect run_command("{options} -s 0").exit_code == 0 })
}

test "a star changes just its square, and the new key solves the new sheet" with scenarios {
  set_time_limit(120s)
  (options, name, square, printout) = each(
    (
      "--level easy --seed 701",
      "C3",
      (2, 2),
      "star on C3: 10 moves, was 16\n./easy-5x5-701-star-C3-right-sheet.svg\n./easy-5x5-701-star-C3-right-key.svg\n",
    ),
    (
      "--level hard --seed 7 --hand both --out club",
      "b4",
      (1, 3),
      "star on B4: 28 moves, was 48\nclub/hard-7x7-7-star-B4-both-right-sheet.svg\nclub/hard-7x7-7-star-B4-both-right-key.svg\nclub/hard-7x7-7-star-B4-both-left-sheet.svg\nclub/hard-7x7-7-star-B4-both-left-key.svg\n",
    ),
    (
      "--size 10 --seed 12 --hand left",
      "J10",
      (9, 9),
      "star on J10: 51 moves, was 51\n./medium-10x10-12-star-J10-left-sheet.svg\n./medium-10x10-12-star-J10-left-key.svg\n",
    ),
    (
      "-l easy --size 6 -s 4 --hand left --die-size 5",
      "e3",
      (4, 2),
      "star on E3: 14 moves, was 18\n./easy-6x6-4-star-E3-left-sheet-5mm.svg\n./easy-6x6-4-star-E3-left-key.svg\n",
    ),
    (
      "--seed 92",
      "D2",
      (3, 1),
      "star on D2: 11 moves, was 29\n./medium-6x6-92-star-D2-right-sheet.svg\n./medium-6x6-92-star-D2-right-key.svg\n",
    ),
  )

  with_tool(() => {
    plain = saved_pages(options)
    expect run_command("{options} --star {name}") == CommandResult { stdout: printout }
    pages = pages_listed_in(printout)
    for i, page in pages {
      expect game_in(page) == game_in(plain[i]).with_star(square)
      expect subtitle_of(page) == "{subtitle_of(plain[i])} · star on {name.upper_ascii()}"
    }

    for pair in pages.chunks(2) { expect_key_solves(pair[0], pair[1]) }
  })
}

test "a key is true and printable when a star adds visits, or leaves no one square to come back to"
    with scenarios {
  set_time_limit(120s)
  (options, words) = each(
    ("-l hard -s 16 --star D1", "visit 6 of 6"),
    ("-l medium -s 92 --star D2", "back to some square."),
  )

  with_tool(() => {
    [sheet_page, key_page] = sheet_and_key(options)
    expect texts_in(key_page).has(words)
    expect_key_solves(sheet_page, key_page)
    expect_printable(key_page)
  })
}

test "a starred maze replaces neither the plain pages nor those with another star" with scenarios {
  set_time_limit(120s)
  options = "-l easy -s 701 --hand {each("right", "both")}"
  with_tool(() => {
    pages = ["", " --star C3", " --star C1"].flat_map(extra => saved_pages("{options}{extra}"))
    expect saved_files().map(path => saved(path)).sorted() == pages.sorted()
  })
}

test "a wrong star is refused, and nothing is saved" with scenarios {
  set_time_limit(120s)
  (options, message) = each(
    ("--level easy --seed 701 --star C4", "--star names a square that's already a star"),
    ("--level easy --seed 701 --star B5", "--star names a square that's already a star"),
    ("--level easy --seed 701 --star D1", "--star can't go on HOME"),
    ("--level easy --seed 701 --star F1", "--star must name a square of this board"),
    ("--level easy --seed 701 --star C03", "--star must name a square of this board"),
    ("--level easy --star C3", "--star needs --seed"),
    ("--pack 1,0,0 --seed 7 --star C3", "--star can't be given with --pack"),
    ("--pack 1,0,0 --star C3", "--star can't be given with --pack"),
  )

  with_tool(() => expect_refused(options, message))
}

// With the last, the shortest route still has a revisit, but a longer one has none.
test "a star is refused if a medium or hard maze could then be finished without a revisit"
    with scenarios {
  set_time_limit(120s)
  options = each(
    "--level medium --seed 1 --star C5",
    "--level hard --seed 1 --star C3",
    "-l medium --size 5 -s 28 --star B3 --hand both",
  )

  with_tool(
    () => expect_refused(options, "--star there would let the die get home without coming back")
  )
}

test "an easy maze takes a star that opens a way home with no revisit" with scenarios {
  set_time_limit(120s)
  (options, printout) = each(
    (
      "--level easy --seed 5 --star C3",
      "star on C3: 7 moves, was 15\n./easy-5x5-5-star-C3-right-sheet.svg\n./easy-5x5-5-star-C3-right-key.svg\n",
    ),
    (
      "--level easy --seed 701 --star D2 --hand both --die-size 19",
      "star on D2: 8 moves, was 16\n./easy-5x5-701-star-D2-both-right-sheet-19mm.svg\n./easy-5x5-701-star-D2-both-right-key.svg\n./easy-5x5-701-star-D2-both-left-sheet-19mm.svg\n./easy-5x5-701-star-D2-both-left-key.svg\n",
    ),
  )

  with_tool(() => {
    expect run_command(options) == CommandResult { stdout: printout }
    pages = pages_listed_in(printout)
    for pair in pages.chunks(2) {
      expect game_in(pair[0]).can_finish_without_revisit()
      expect_key_solves(pair[0], pair[1])
      for page in pair { expect_printable(page) }
    }
  })
}

test "a key doesn't call its own revisit unavoidable if a longer way has none" with scenarios {
  with_tool(() => {
    [sheet_page, key_page] = sheet_and_key("-l easy -s 10 --star B3")
    expect game_in(sheet_page).can_finish_without_revisit()
    expect texts_in(key_page).has("visit 2 of 2")
    expect_key_solves(sheet_page, key_page)
  })
}

test "a maze whose route is already in the pack takes its next seed" with scenarios {
  set_time_limit(120s)
  (options, mazes, name, hands) = each(
    (
      "--pack 5,0,0 --seed 84 --hand left",
      """
        1: easy 5x5, seed 8401, 15 moves
        2: easy 5x5, seed 8402, 16 moves
        3: easy 5x5, seed 8403, 15 moves
        4: easy 5x5, seed 8404, 16 moves
        5: easy 5x5, seed 8435, 16 moves
        """,
      "./pack-5-0-0-84",
      "left",
    ),
    (
      "--pack 9,0,0 --seed 12",
      """
        1: easy 5x5, seed 1201, 16 moves
        2: easy 5x5, seed 1202, 15 moves
        3: easy 5x5, seed 1203, 15 moves
        4: easy 5x5, seed 1204, 16 moves
        5: easy 5x5, seed 1205, 15 moves
        6: easy 5x5, seed 1206, 16 moves
        7: easy 5x5, seed 1207, 14 moves
        8: easy 5x5, seed 1208, 16 moves
        9: easy 5x5, seed 1239, 15 moves
        """,
      "./pack-9-0-0-12",
      "right",
    ),
    (
      "--pack 13,1,0 --seed 90 --hand both",
      """
        1: easy 5x5, seed 9001, 15 moves
        2: easy 5x5, seed 9002, 14 moves
        3: easy 5x5, seed 9003, 15 moves
        4: easy 5x5, seed 9004, 14 moves
        5: easy 5x5, seed 9005, 15 moves
        6: easy 5x5, seed 9006, 15 moves
        7: easy 5x5, seed 9007, 15 moves
        8: easy 5x5, seed 9038, 15 moves
        9: easy 5x5, seed 9009, 16 moves
        10: easy 5x5, seed 9010, 14 moves
        11: easy 5x5, seed 9011, 16 moves
        12: easy 5x5, seed 9012, 16 moves
        13: easy 5x5, seed 9043, 14 moves
        14: medium 6x6, seed 9014, 29 moves
        """,
      "./pack-13-1-0-90",
      "both-right both-left",
    ),
  )

  with_tool(() => {
    stems = hands.words().map(hand => "{name}-{hand}")
    expect_pack_saved(options, mazes, stems)
    for stem in stems {
      keys = pages_in(saved("{stem}-keys.html"))
      routes = keys.map(page => tiles_in(shapes_in(page)).map(tile => tile.square_name()))
      expect Set.of(routes).size == mazes.lines().size
    }
  })
}

test "a maze whose seed was passed over is remade alone from the one that its pages show"
    with scenarios {
  set_time_limit(120s)
  with_tool(() => {
    expect run_command("--pack 9,0,0 --seed 12").exit_code == 0
    [sheets, hints, keys] = ["sheets", "hints", "keys"].map(
      kind => pages_in(saved("pack-9-0-0-12-right-{kind}.html"))
    ) else panic("expected three booklets")
    strip = only(strips_in(hints[2]))
    for texts in [texts_in(sheets[8]), texts_of(strip), texts_in(keys[8])] {
      expect texts.has("Maze 9") and texts.has("Level easy · size 5 · seed 1239 · right-handed die")
    }

    [sheet_alone, key_alone] = sheet_and_key("-l easy -s 1239")
    expect_key_solves(sheet_alone, keys[8])
    expect_key_solves(sheets[8], key_alone)
    expect_hints_help(strip, sheet_alone, key_alone)
  })
}

test "whatever the dice's sizes, saving for one changes no file that was saved for another"
    with scenarios {
  set_time_limit(120s)
  (options, dice) = each(
    ("-l easy -s 5", 1),
    ("-l easy -s 5 --star C3 --hand both", 2),
    ("--pack 1,0,0 -s 7 --hand both", 2),
  )

  with_tool(() => {
    var kept = Map<Text, Text>()
    for size in 5..=32 {
      expect run_command("{options} --die-size {size}").exit_code == 0
      expect kept.filter_map((path, page) => if saved(path) == page { none } else { path }) == []
      for path in saved_files() { kept[path] = saved(path) }
      expect kept.count((_, page) => page.contains("a die of {size} mm")) == dice
    }
  })
}

test "hard seed 7's key shows every arrow's head" with scenarios {
  set_time_limit(120s)
  with_tool(() => expect_heads_show(map_in(shapes_in(saved_pages("-l hard -s 7")[1]))))
}

test "hard seed 1's key shows every star, where a star on A3 crowds its squares" with scenarios {
  set_time_limit(120s)
  with_tool(() => expect_marks_show(map_in(shapes_in(saved_pages("-l hard -s 1 --star A3")[1]))))
}

test "the longest subtitle fits on every page in DejaVu Sans" with scenarios {
  set_time_limit(120s)
  with_tool(() => {
    for page in saved_pages("--size 10 --seed 18446744073709551615 --star J10 --hand both") {
      expect subtitle_of(page).ends_with("· star on J10")
      expect_printable(page)
    }
  })
}
