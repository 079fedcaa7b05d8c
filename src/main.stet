import cli
import io
import ./board
import ./booklet
import ./counts { Counts }
import ./die { is_real }
import ./die_picture
import ./file_names { PackId }
import ./generate { NoMazeFound }
import ./handout { Handout }
import ./key
import ./options { Options, follows, is_asked_for, is_starred_as_asked }
import ./pack { MissingMaze }
import ./recipe { Recipe }
import ./sheet
import ./star

// A seed that the program picks is short, since a player may have to type it from the page.
const random_seeds = 1_000_000
const random_pack_seeds = 10_000

fn run_single(options: Options) {
  // One maze is made, as it was asked for, and every page is drawn from it or from its twin.
  claim generate.generate.calls.size <= 1
  claim before generate.generate(asked) { follows(asked, options) }
  claim before save_pages(_, drawn, die_size) {
    die_size == options.die_size and any handout.make(_) returned plain {
      if options.star is some(name) {
        is_starred_as_asked(drawn.caption, plain.caption, name, options)
      } else {
        is_asked_for(drawn, plain, options)
      }
    }
  }

  // A star that's refused prints and saves nothing.
  claim if fails star.Refusal(_) {
    Console.print never called and io.make_folders never called and io.save never called
  }

  claim never uses sheet.draw except [save_pages]
  claim never uses key.draw except [save_pages]

  seed = options.seed else u64(Random.below(random_seeds))
  plain = handout.make(options.caption(options.level else :medium, seed, none))
  made = if options.star is some(name) {
    plain.with_star(star.place_named(plain.puzzle.maze, name))
  } else {
    copy plain
  }

  if options.out is some(folder) { io.make_folders(folder.path()) }
  if made.caption.star is some(place) {
    Console.print(
      "star on {board.name_of(place)}: {made.puzzle.moves()} moves, was {plain.puzzle.moves()}"
    )
  }

  save_pages(options.out, made, options.die_size)
  if options.hand == :both { save_pages(options.out, made.twin(), options.die_size) }
}

fn save_pages(out: cli.File?, made: Handout, die_size: Int) {
  // Both pages are drawn from one maze, and carry its caption.
  claim before sheet.draw(named, maze, size) {
    named == made.caption and maze == made.puzzle.maze and size == die_size
  }

  claim before key.draw(named, solved) { named == made.caption and solved == made.puzzle }

  // No die on either page is the mirror image of the one that they name.
  claim before die_picture.draw(die, _) { is_real(die, made.caption.recipe.hand) }

  sheet_page = sheet.draw(made.caption, made.puzzle.maze, die_size)
  save(out, file_names.sheet(made.caption, die_size), sheet_page.xml())
  save(out, file_names.key(made.caption), key.draw(made.caption, made.puzzle).xml())
}

fn run_pack(options: Options, counts: Counts) {
  // The mazes are made once, and nothing is printed or saved unless they're all found.
  claim pack.make.calls.size <= 1
  claim before Console.print(_) { pack.make returned _ }
  claim before io.make_folders(_) { pack.make returned _ }
  claim before io.save(_, _) { pack.make returned _ }

  // Each set of booklets has the mazes that were asked for, or else their twins, in order.
  claim before pack.make(asked, wanted, seed) {
    identical(asked, options)
      and wanted == counts
      and if options.seed is some(given) { seed == given } else { seed < 10_000 }
  }

  claim before save_booklets(_, _, drawn, die_size) {
    die_size == options.die_size and any pack.make(_, _, _) returned mazes {
      drawn.size == mazes.size
        and every i in 0..mazes.size { is_asked_for(drawn[i], mazes[i], options) }
    }
  }

  seed = options.seed else u64(Random.below(random_pack_seeds))
  mazes = pack.make(options, counts, seed)
  if options.out is some(folder) { io.make_folders(folder.path()) }
  for index, made in mazes {
    Recipe { level, side, seed: own_seed, .. } = made.caption.recipe
    Console.print(
      "{index + 1}: {level.name} {side}x{side}, seed {own_seed}, {made.puzzle.moves()} moves"
    )
  }

  id = PackId { counts, side: options.size, seed }
  save_booklets(options.out, id, mazes, options.die_size)
  if options.hand == :both {
    save_booklets(options.out, id, mazes.map(made => made.twin()), options.die_size)
  }
}

fn save_booklets(out: cli.File?, id: PackId, mazes: [Handout], die_size: Int) {
  // All three are drawn from the same mazes.
  claim before booklet.sheets(drawn, size) { drawn == mazes and size == die_size }
  claim before booklet.hint_strips(drawn) { drawn == mazes }
  claim before booklet.keys(drawn) { drawn == mazes }

  // No die in them is the mirror image of the one that their mazes name.
  claim before die_picture.draw(die, _) {
    any made in mazes { is_real(die, made.caption.recipe.hand) }
  }

  caption = mazes[0].caption
  save(out, file_names.sheets_booklet(id, caption, die_size), booklet.sheets(mazes, die_size))
  save(out, file_names.hints_booklet(id, caption), booklet.hint_strips(mazes))
  save(out, file_names.keys_booklet(id, caption), booklet.keys(mazes))
}

fn save(out: cli.File?, name: Str, page: Str) {
  path: Path = if out is some(folder) { "{folder.path()}/{name}" } else { "./{name}" }
  io.save(path, page)
  Console.print("{path}")
}

fn run(options: Options) {
  if options.pack is some(counts) { run_pack(options, counts) } else { run_single(options) }
}

fn main() -> u8 {
  options = cli.read<Options>("roll-home") catch e { return cli.report(e) }
  run(options) catch failure {
    return match failure {
      NoMazeFound(_) => io.report(1, "roll-home: this seed gave no maze, so try another")
      MissingMaze(missing) =>
        io.report(1, "roll-home: maze {missing.number} wasn't found, so try another seed")
      star.Refusal(refusal) => cli.report(cli.invalid("roll-home", refusal.reason))
      io.Error(e) => io.report(1, "roll-home: {e}")
    }
  }

  0
}
