// Runs the command with --star.
import server/scenarios { CommandResult, run_command }
import ./answer { expect_key_solves }
import ./command { expect_refused, pages_listed_in, saved_pages, sheet_and_key, with_tool }
import ./layout { expect_marks_show, expect_printable, map_in }
import ./picture { shapes_in }
import ./reader { game_in, subtitle_of, texts_in }

test "a star changes just its square, and the new key solves the new sheet" with scenarios {
  set_time_limit(120s)
  (options, name, square, printout) = each(
    (
      "--level easy --seed 701",
      "C3",
      (2, 2),
      "star on C3: 10 moves, was 16\n./easy-5x5-701-star-C3-right-sheet.svg\n./easy-5x5-701-star-C3-right-key.svg\n",
    ),
    (
      "--level hard --seed 7 --hand both --out club",
      "b4",
      (1, 3),
      "star on B4: 28 moves, was 48\nclub/hard-7x7-7-star-B4-both-right-sheet.svg\nclub/hard-7x7-7-star-B4-both-right-key.svg\nclub/hard-7x7-7-star-B4-both-left-sheet.svg\nclub/hard-7x7-7-star-B4-both-left-key.svg\n",
    ),
    (
      "--size 10 --seed 12 --hand left",
      "J10",
      (9, 9),
      "star on J10: 51 moves, was 51\n./medium-10x10-12-star-J10-left-sheet.svg\n./medium-10x10-12-star-J10-left-key.svg\n",
    ),
    (
      "-l easy --size 6 -s 4 --hand left --die-size 5",
      "e3",
      (4, 2),
      "star on E3: 14 moves, was 18\n./easy-6x6-4-star-E3-left-sheet-5mm.svg\n./easy-6x6-4-star-E3-left-key.svg\n",
    ),
    (
      "--seed 92",
      "D2",
      (3, 1),
      "star on D2: 11 moves, was 29\n./medium-6x6-92-star-D2-right-sheet.svg\n./medium-6x6-92-star-D2-right-key.svg\n",
    ),
  )

  with_tool(() => {
    plain = saved_pages(options)
    expect run_command("{options} --star {name}") == CommandResult { stdout: printout }
    pages = pages_listed_in(printout)
    for i, page in pages {
      expect game_in(page) == game_in(plain[i]).with_star(square)
      expect subtitle_of(page) == "{subtitle_of(plain[i])} · star on {name.upper_ascii()}"
    }

    for pair in pages.chunks(2) { expect_key_solves(pair[0], pair[1]) }
  })
}

test "an easy maze takes a star that opens a way home with no revisit" with scenarios {
  set_time_limit(120s)
  (options, printout) = each(
    (
      "--level easy --seed 5 --star C3",
      "star on C3: 7 moves, was 15\n./easy-5x5-5-star-C3-right-sheet.svg\n./easy-5x5-5-star-C3-right-key.svg\n",
    ),
    (
      "--level easy --seed 701 --star D2 --hand both --die-size 19",
      "star on D2: 8 moves, was 16\n./easy-5x5-701-star-D2-both-right-sheet-19mm.svg\n./easy-5x5-701-star-D2-both-right-key.svg\n./easy-5x5-701-star-D2-both-left-sheet-19mm.svg\n./easy-5x5-701-star-D2-both-left-key.svg\n",
    ),
  )

  with_tool(() => {
    expect run_command(options) == CommandResult { stdout: printout }
    pages = pages_listed_in(printout)
    for pair in pages.chunks(2) {
      expect game_in(pair[0]).can_finish_without_revisit()
      expect_key_solves(pair[0], pair[1])
      for page in pair { expect_printable(page) }
    }
  })
}

test "a key doesn't call its own revisit unavoidable if a longer way has none" with scenarios {
  with_tool(() => {
    [sheet_page, key_page] = sheet_and_key("-l easy -s 10 --star B3")
    expect game_in(sheet_page).can_finish_without_revisit()
    expect texts_in(key_page).has("visit 2 of 2")
    expect_key_solves(sheet_page, key_page)
  })
}

test "a key is true and printable when a star adds visits, or leaves no one square to come back to"
    with scenarios {
  set_time_limit(120s)
  (options, words) = each(
    ("-l hard -s 16 --star D1", "visit 6 of 6"),
    ("-l medium -s 92 --star D2", "back to some square."),
  )

  with_tool(() => {
    [sheet_page, key_page] = sheet_and_key(options)
    expect texts_in(key_page).has(words)
    expect_key_solves(sheet_page, key_page)
    expect_printable(key_page)
  })
}

test "a key shows every number and star, even where a new star crowds its squares" with scenarios {
  set_time_limit(120s)
  with_tool(() => expect_marks_show(map_in(shapes_in(saved_pages("-l hard -s 1 --star A3")[1]))))
}

test "the longest subtitle fits on every page in DejaVu Sans" with scenarios {
  set_time_limit(120s)
  with_tool(() => {
    for page in saved_pages("--size 10 --seed 18446744073709551615 --star J10 --hand both") {
      expect subtitle_of(page).ends_with("· star on J10")
      expect_printable(page)
    }
  })
}

test "a wrong star is refused, and nothing is saved" with scenarios {
  set_time_limit(120s)
  (options, message) = each(
    ("--level easy --seed 701 --star C4", "--star names a square that's already a star"),
    ("--level easy --seed 701 --star B5", "--star names a square that's already a star"),
    ("--level easy --seed 701 --star D1", "--star can't go on HOME"),
    ("--level easy --seed 701 --star F1", "--star must name a square of this board"),
    ("--level easy --seed 701 --star C03", "--star must name a square of this board"),
    ("--level easy --star C3", "--star needs --seed"),
    ("--pack 1,0,0 --seed 7 --star C3", "--star can't be given with --pack"),
    ("--pack 1,0,0 --star C3", "--star can't be given with --pack"),
  )

  with_tool(() => expect_refused(options, message))
}

// With the last, the shortest route still has a revisit, but a longer one has none.
test "a star is refused if a medium or hard maze could then be finished without a revisit"
    with scenarios {
  set_time_limit(120s)
  options = each(
    "--level medium --seed 1 --star C5",
    "--level hard --seed 1 --star C3",
    "-l medium --size 5 -s 28 --star B3 --hand both",
  )

  with_tool(
    () => expect_refused(options, "--star there would let the die get home without coming back")
  )
}
