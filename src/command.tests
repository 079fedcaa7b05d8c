// Runs the real main on a simulated machine, and reads back what it saved.
import server/scenarios { CommandResult, main_host, read_file, run_command }
import ./main

pub fn with_tool(scene: fn()) { scenarios.run(main.main, autostart: false, scene) }

// The command prints "./" before a name in the working folder, which the simulated disk leaves out.
fn on_disk(path: Str) -> Text { path.trim_prefix("./") }

pub fn saved(path: Str) -> Text { read_file(on_disk(path)) else panic("{path} wasn't saved") }

pub fn saved_files() -> List<Text> {
  var names = List<Text>()
  main_host().edit_disk(disk => { names = disk.files.keys() })
  names
}

// Returns the paths of the single pages that a printout lists, in order.
pub fn page_paths_in(printout: Str) -> List<Text> {
  printout.lines().filter(line => line.ends_with(".svg")).map(path => on_disk(path))
}

pub fn pages_listed_in(printout: Str) -> List<Text> {
  page_paths_in(printout).map(path => saved(path))
}

// Runs the command for a single maze, and returns its sheet and its key, and then any twin's.
pub fn saved_pages(options: Str) -> List<Text> {
  outcome = run_command(options)
  paths = page_paths_in(outcome.stdout)
  expect outcome.exit_code == 0
  expect paths.size == if options.contains("--hand both") { 4 } else { 2 }
  expect outcome.stdout.lines().size == paths.size + options.count("--star")
  for pair in paths.chunks(2) {
    stem = pair[1].strip_suffix("-key.svg") else panic("{pair[1]} isn't a key")
    expect pair[0] == "{stem}-sheet{suffix_for(options)}.svg"
  }

  pages_listed_in(outcome.stdout)
}

// The same, for a maze with no twin.
pub fn sheet_and_key(options: Str) -> [Text; 2] {
  [sheet, key] = saved_pages(options) else panic("expected two pages")
  [sheet, key]
}

// Runs the command for a pack. It has to print these lines about its mazes, and then list and save
// just the three booklets whose paths begin with each of these stems.
pub fn expect_pack_saved(options: Str, mazes: Str, stems: [Text]) {
  kinds: List<Text> = ["sheets{suffix_for(options)}", "hints", "keys"]
  paths = stems.flat_map(stem => kinds.map(kind => "{stem}-{kind}.html"))
  expect run_command(options) == CommandResult { stdout: "{mazes}\n{paths.join("\n")}\n" }
  expect saved_files().sorted() == paths.map(path => on_disk(path)).sorted()
}

pub fn expect_refused(options: Str, message: Str) {
  outcome = run_command("{options} --out club")
  expect outcome.exit_code == 2 and outcome.stdout == "" and outcome.stderr.contains(message)
  expect saved_files().is_empty()
}

// What the names of the sheets end with, for these options.
fn suffix_for(options: Str) -> Text {
  size = options.cut_text("--die-size ").1?.words().first() else "16"
  if size == "16" { "" } else { "-{size}mm" }
}
