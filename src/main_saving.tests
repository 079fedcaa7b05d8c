// Runs the command to see that its files' names keep stars and dice's sizes apart, and that a
// failure to save is reported.
import server/scenarios { CommandResult, main_host, run_command, write_file }
import ./command { saved, saved_files, saved_pages, sheet_and_key, with_tool }
import ./reader { game_in }

test "a starred maze replaces neither the plain pages nor those with another star" with scenarios {
  set_time_limit(120s)
  options = "-l easy -s 701 --hand {each("right", "both")}"
  with_tool(() => {
    pages = ["", " --star C3", " --star C1"].flat_map(extra => saved_pages("{options}{extra}"))
    expect saved_files().map(path => saved(path)).sorted() == pages.sorted()
  })
}

test "a sheet's name ends with its die's size, unless that's 16 mm" with scenarios {
  (size, sheet_name) = each((16, "sheet.svg"), (19, "sheet-19mm.svg"))
  with_tool(() => {
    expect run_command("--level easy --seed 5 --die-size {size}")
      == CommandResult { stdout: "./easy-5x5-5-right-{sheet_name}\n./easy-5x5-5-right-key.svg\n" }
  })
}

test "another die size adds a sheet, with the same maze and the same key" with scenarios {
  with_tool(() => {
    [small, first_key] = sheet_and_key("-l easy -s 5")
    [large, second_key] = sheet_and_key("-l easy -s 5 --die-size 32")
    expect small.contains("a die of 16 mm") and large.contains("a die of 32 mm")
    expect game_in(large) == game_in(small) and second_key == first_key
    expect saved("easy-5x5-5-right-sheet.svg") == small
  })
}

test "whatever the dice's sizes, saving for one changes no file that was saved for another"
    with scenarios {
  set_time_limit(120s)
  (options, dice) = each(
    ("-l easy -s 5", 1),
    ("-l easy -s 5 --star C3 --hand both", 2),
    ("--pack 1,0,0 -s 7 --hand both", 2),
  )

  with_tool(() => {
    var kept = Map<Text, Text>()
    for size in 5..=32 {
      expect run_command("{options} --die-size {size}").exit_code == 0
      expect kept.filter_map((path, page) => if saved(path) == page { none } else { path }) == []
      for path in saved_files() { kept[path] = saved(path) }
      expect kept.count((_, page) => page.contains("a die of {size} mm")) == dice
    }
  })
}

test "a failure to save is reported" with scenarios {
  with_tool(() => {
    write_file("taken", "")
    expect run_command("-l easy -s 1 -o taken")
      == CommandResult { exit_code: 1, stderr: "roll-home: \"taken\": it isn't a folder\n" }
  })
}

test "a key that can't be saved is reported, after its sheet" with scenarios {
  with_tool(() => {
    write_file("out/easy-5x5-1-right-key.svg/taken", "kept\n")
    outcome = run_command("--level easy --seed 1 --out out")
    expect outcome.exit_code == 1 and outcome.stdout == "out/easy-5x5-1-right-sheet.svg\n"
    expect outcome.stderr.contains("easy-5x5-1-right-key.svg")
    expect saved_files().sorted()
      == ["out/easy-5x5-1-right-key.svg/taken", "out/easy-5x5-1-right-sheet.svg"]
    expect saved("out/easy-5x5-1-right-key.svg/taken") == "kept\n"
  })
}

test "a full disk is reported, and leaves the pages from an earlier run whole" with scenarios {
  with_tool(() => {
    pages = saved_pages("-l easy -s 2")
    write_file("easy-5x5-1-right-sheet.svg", pages[0])
    write_file("easy-5x5-1-right-key.svg", pages[1])
    main_host().edit_disk(disk => { disk.free_bytes = 1000 })
    outcome = run_command("-l easy -s 1")
    expect outcome.exit_code == 1 and outcome.stdout == "" and outcome.stderr.contains("full")
    expect [saved("easy-5x5-1-right-sheet.svg"), saved("easy-5x5-1-right-key.svg")] == pages
  })
}
