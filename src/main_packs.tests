// Runs the command with --pack.
import server/scenarios { run_command }
import ./answer { expect_hints_help, expect_key_solves }
import ./command { expect_pack_saved, expect_refused, saved, sheet_and_key, with_tool }
import ./helpers { only }
import ./picture { shapes_in }
import ./player { faces_of }
import ./reader { Clue, clues_in, pages_in, strips_in, texts_in, texts_of, tiles_in }

test "a pack prints its mazes, and saves three booklets for each die" with scenarios {
  set_time_limit(120s)
  (options, mazes, name, hands) = each(
    (
      "--pack 2,1,1 --seed 7",
      "1: easy 5x5, seed 701, 16 moves\n2: easy 5x5, seed 702, 16 moves\n3: medium 6x6, seed 703, 30 moves\n4: hard 7x7, seed 704, 48 moves",
      "./pack-2-1-1-7",
      "right",
    ),
    (
      "--pack 0,0,2 --seed 0 --size 5 --hand left --out club",
      "1: hard 5x5, seed 1, 32 moves\n2: hard 5x5, seed 2, 31 moves",
      "club/pack-0-0-2-5x5-0",
      "left",
    ),
    (
      "--pack 0,2,0 --seed 41 --size 8 --hand left --die-size 20 --out club",
      "1: medium 8x8, seed 4101, 40 moves\n2: medium 8x8, seed 4102, 40 moves",
      "club/pack-0-2-0-8x8-41",
      "left",
    ),
    (
      "--pack 1,1,0 --seed 7 --hand both",
      "1: easy 5x5, seed 701, 16 moves\n2: medium 6x6, seed 702, 30 moves",
      "./pack-1-1-0-7",
      "both-right both-left",
    ),
    (
      "--pack 1,0,0 --seed 999999999 --die-size 32",
      "1: easy 5x5, seed 99999999901, 16 moves",
      "./pack-1-0-0-999999999",
      "right",
    ),
  )

  with_tool(() => expect_pack_saved(options, mazes, hands.words().map(hand => "{name}-{hand}")))
}

test "maze k is the same in all three booklets, and when it's made alone from its caption"
    with scenarios {
  set_time_limit(120s)
  (hand, name) = each(("left", "left"), ("both", "both-right"), ("both", "both-left"))
  with_tool(() => {
    expect run_command("--pack 1,1,0 -s 3 --size 5 --hand {hand} --die-size 20").exit_code == 0
    sheets = pages_in(saved("pack-1-1-0-5x5-3-{name}-sheets-20mm.html"))
    strips = strips_in(only(pages_in(saved("pack-1-1-0-5x5-3-{name}-hints.html"))))
    keys = pages_in(saved("pack-1-1-0-5x5-3-{name}-keys.html"))
    expect sheets.size == 2 and strips.size == 2 and keys.size == 2
    for i, level in ["easy", "medium"] {
      expect_key_solves(sheets[i], keys[i])
      expect_hints_help(strips[i], sheets[i], keys[i])

      pairing = if hand == "both" { " · made with --hand both" } else { "" }
      caption =
        "Level {level} · size 5 · seed {301 + i} · {name.trim_prefix("both-")}-handed die{pairing}"
      for texts in [texts_in(sheets[i]), texts_of(strips[i]), texts_in(keys[i])] {
        expect texts.has("Maze {i + 1}") and texts.has(caption)
      }

      expect run_command("-l {level} --size 5 -s {301 + i} --hand {hand} --die-size 20").exit_code
        == 0
      for (kind, page) in [("sheet-20mm", sheets[i]), ("key", keys[i])] {
        alone = saved("{level}-5x5-{301 + i}-{name}-{kind}.svg")
        expect page.lines().filter(line => not line.contains(">Maze {i + 1}<")) == alone.lines()
      }
    }
  })
}

// These hints were worked out apart from the program.
test "a strip gives the die's square and faces at each quarter of the route" with scenarios {
  with_tool(() => {
    expect run_command("--pack 1,0,0 --seed 7").exit_code == 0
    page = only(pages_in(saved("pack-1-0-0-7-right-hints.html")))
    expect clues_in(only(strips_in(page))) == [
      Clue { move: 4, square_name: "D3", faces: faces_of(2, 4, 6) },
      Clue { move: 8, square_name: "A4", faces: faces_of(1, 5, 4) },
      Clue { move: 12, square_name: "C2", faces: faces_of(2, 4, 6) },
    ]
  })
}

test "a pack with a random seed can be made again from its name" with scenarios {
  with_tool(() => {
    outcome = run_command("--pack 1,0,0")
    seed = outcome.stdout.lines()[1].split('-').get(4)?.to_int() else panic("no seed")
    expect seed < 10_000 and run_command("--pack 1,0,0 -s {seed}") == outcome
  })
}

test "a maze whose route is already in the pack takes its next seed" with scenarios {
  set_time_limit(120s)
  (options, mazes, name, hands) = each(
    (
      "--pack 5,0,0 --seed 84 --hand left",
      """
        1: easy 5x5, seed 8401, 15 moves
        2: easy 5x5, seed 8402, 16 moves
        3: easy 5x5, seed 8403, 15 moves
        4: easy 5x5, seed 8404, 16 moves
        5: easy 5x5, seed 8435, 16 moves
        """,
      "./pack-5-0-0-84",
      "left",
    ),
    (
      "--pack 9,0,0 --seed 12",
      """
        1: easy 5x5, seed 1201, 16 moves
        2: easy 5x5, seed 1202, 15 moves
        3: easy 5x5, seed 1203, 15 moves
        4: easy 5x5, seed 1204, 16 moves
        5: easy 5x5, seed 1205, 15 moves
        6: easy 5x5, seed 1206, 16 moves
        7: easy 5x5, seed 1207, 14 moves
        8: easy 5x5, seed 1208, 16 moves
        9: easy 5x5, seed 1239, 15 moves
        """,
      "./pack-9-0-0-12",
      "right",
    ),
    (
      "--pack 13,1,0 --seed 90 --hand both",
      """
        1: easy 5x5, seed 9001, 15 moves
        2: easy 5x5, seed 9002, 14 moves
        3: easy 5x5, seed 9003, 15 moves
        4: easy 5x5, seed 9004, 14 moves
        5: easy 5x5, seed 9005, 15 moves
        6: easy 5x5, seed 9006, 15 moves
        7: easy 5x5, seed 9007, 15 moves
        8: easy 5x5, seed 9038, 15 moves
        9: easy 5x5, seed 9009, 16 moves
        10: easy 5x5, seed 9010, 14 moves
        11: easy 5x5, seed 9011, 16 moves
        12: easy 5x5, seed 9012, 16 moves
        13: easy 5x5, seed 9043, 14 moves
        14: medium 6x6, seed 9014, 29 moves
        """,
      "./pack-13-1-0-90",
      "both-right both-left",
    ),
  )

  with_tool(() => {
    stems = hands.words().map(hand => "{name}-{hand}")
    expect_pack_saved(options, mazes, stems)
    for stem in stems {
      keys = pages_in(saved("{stem}-keys.html"))
      routes = keys.map(page => tiles_in(shapes_in(page)).map(tile => tile.square_name()))
      expect Set.of(routes).size == mazes.lines().size
    }
  })
}

test "a maze whose seed was passed over is remade alone from the one that its pages show"
    with scenarios {
  set_time_limit(120s)
  with_tool(() => {
    expect run_command("--pack 9,0,0 --seed 12").exit_code == 0
    [sheets, hints, keys] = ["sheets", "hints", "keys"].map(
      kind => pages_in(saved("pack-9-0-0-12-right-{kind}.html"))
    ) else panic("expected three booklets")
    strip = only(strips_in(hints[2]))
    for texts in [texts_in(sheets[8]), texts_of(strip), texts_in(keys[8])] {
      expect texts.has("Maze 9") and texts.has("Level easy · size 5 · seed 1239 · right-handed die")
    }

    [sheet_alone, key_alone] = sheet_and_key("-l easy -s 1239")
    expect_key_solves(sheet_alone, keys[8])
    expect_key_solves(sheets[8], key_alone)
    expect_hints_help(strip, sheet_alone, key_alone)
  })
}

test "the die only has to fit the boards that are in the pack" with scenarios {
  set_time_limit(120s)
  options = each("--pack 0,1,0 --die-size 26", "--pack 0,0,1 --size 5 --die-size 32")
  with_tool(() => { expect run_command("{options} -s 0").exit_code == 0 })
}

test "a wrong pack is refused, and nothing is saved" with scenarios {
  bad_counts = [
    "10,10,11", "0,0,0", "31,0,0", "1,1", "1,1,1,1", "1,1,1,", "1,,1", "-1,1,1", "+1,1,1",
    "1.5,0,0", "a,b,c", "9223372036854775807,9223372036854775807,3",
  ]
  others = [
    ("--pack 1,1,1 --seed 7 --level medium", "--level"),
    ("--pack 1,0,0 --seed 1000000000", "--seed"),
    ("--pack 1,0,0 --seed 18446744073709551615", "--seed"),
    ("--pack 1,0,1 --seed 7 --die-size 25", "doesn't fit"),
    ("--pack 1,1,0 --die-size 27", "doesn't fit"),
    ("--pack 1,0,0 --size 10 --die-size 17", "doesn't fit"),
  ]

  with_tool(() => {
    for counts in bad_counts {
      expect_refused("--pack {counts}", "--pack must be three counts")
    }

    for (options, message) in others { expect_refused(options, message) }
  })
}
