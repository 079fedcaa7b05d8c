// Draws the pages and booklets, and saves them. This is a part of main, since package.stet lets no
// other module use files.
part of main

fn save_pages(out: cli.File?, made: Handout, die_size: Int) {
  // Both pages are drawn from one maze, and carry its caption.
  claim before sheet.draw(named, maze, size) {
    named == made.caption and maze == made.puzzle.maze and size == die_size
  }

  claim before key.draw(named, solved) { named == made.caption and solved == made.puzzle }

  // No die on either page is the mirror image of the one that they name.
  claim before die_picture.draw(die, _) { is_real(die, made.caption.recipe.hand) }

  sheet_page = sheet.draw(made.caption, made.puzzle.maze, die_size)
  save(out, file_names.sheet(made.caption, die_size), sheet_page.xml())
  save(out, file_names.key(made.caption), key.draw(made.caption, made.puzzle).xml())
}

fn save_booklets(out: cli.File?, id: PackId, mazes: [Handout], die_size: Int) {
  // All three are drawn from the same mazes.
  claim before booklet.sheets(drawn, size) { drawn == mazes and size == die_size }
  claim before booklet.hint_strips(drawn) { drawn == mazes }
  claim before booklet.keys(drawn) { drawn == mazes }

  // No die in them is the mirror image of the one that their mazes name.
  claim before die_picture.draw(die, _) {
    any made in mazes { is_real(die, made.caption.recipe.hand) }
  }

  caption = mazes[0].caption
  save(out, file_names.sheets_booklet(id, caption, die_size), booklet.sheets(mazes, die_size))
  save(out, file_names.hints_booklet(id, caption), booklet.hint_strips(mazes))
  save(out, file_names.keys_booklet(id, caption), booklet.keys(mazes))
}

fn make_folder(out: cli.File?) {
  if out is some(folder) { io.make_folders(folder.path()) }
}

// Replaces any file of this name, without looking at it. file_names.stet keeps the names apart.
fn save(out: cli.File?, name: Str, page: Str) {
  path: Path = if out is some(folder) { "{folder.path()}/{name}" } else { "./{name}" }
  io.save(path, page)
  Console.print("{path}")
}
