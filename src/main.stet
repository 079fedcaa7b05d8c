// Runs the command, which makes either a single maze or a pack.
part saving

import cli
import io
import ./booklet
import ./counts { Counts }
import ./die { is_real }
import ./die_picture
import ./file_names { PackId }
import ./generate { NoMazeFound }
import ./handout { Handout }
import ./key
import ./options { Options, follows, is_asked_for, is_starred_as_asked }
import ./pack { MissingMaze }
import ./recipe { Recipe }
import ./sheet
import ./square_names { name_of }
import ./star

// A seed that the program picks is short, since a player may have to type it from the page.
const random_seeds = 1_000_000
const random_pack_seeds = 10_000

fn main() -> u8 {
  options = cli.read<Options>("roll-home") catch e { return cli.report(e) }
  run(options) catch failure {
    return match failure {
      NoMazeFound(_) => io.report(1, "roll-home: this seed gave no maze, so try another")
      MissingMaze(missing) =>
        io.report(1, "roll-home: maze {missing.number} wasn't found, so try another seed")
      star.Refusal(refusal) => cli.report(cli.invalid("roll-home", refusal.reason))
      io.Error(e) => io.report(1, "roll-home: {e}")
    }
  }

  0
}

fn run(options: Options) {
  if options.pack is some(counts) { run_pack(options, counts) } else { run_single(options) }
}

fn run_single(options: Options) {
  // One maze is made, as it was asked for, and every page is drawn from it or from its twin.
  claim generate.generate.calls.size <= 1
  claim before generate.generate(asked) { follows(asked, options) }
  claim before save_pages(_, drawn, die_size) {
    die_size == options.die_size and any handout.make(_) returned plain {
      if options.star is some(name) {
        is_starred_as_asked(drawn.caption, plain.caption, name, options)
      } else {
        is_asked_for(drawn, plain, options)
      }
    }
  }

  // A star that's refused prints and saves nothing.
  claim if fails star.Refusal(_) {
    Console.print never called and io.make_folders never called and io.save never called
  }

  claim never uses sheet.draw except [save_pages]
  claim never uses key.draw except [save_pages]

  seed = options.seed else u64(Random.below(random_seeds))
  plain = handout.make(options.caption(options.level else :medium, seed, none))
  made = if options.star is some(name) {
    plain.with_star(star.place_named(plain.puzzle.maze, name))
  } else {
    copy plain
  }

  make_folder(options.out)
  if made.caption.star is some(place) {
    Console.print(
      "star on {name_of(place)}: {made.puzzle.moves()} moves, was {plain.puzzle.moves()}"
    )
  }

  save_pages(options.out, made, options.die_size)
  if options.hand == :both { save_pages(options.out, made.twin(), options.die_size) }
}

fn run_pack(options: Options, counts: Counts) {
  // The mazes are made once, and nothing is printed or saved unless they're all found.
  claim pack.make.calls.size <= 1
  claim before Console.print(_) { pack.make returned _ }
  claim before io.make_folders(_) { pack.make returned _ }
  claim before io.save(_, _) { pack.make returned _ }

  // Each set of booklets has the mazes that were asked for, or else their twins, in order.
  claim before pack.make(asked, wanted, seed) {
    identical(asked, options)
      and wanted == counts
      and if options.seed is some(given) { seed == given } else { seed < 10_000 }
  }

  claim before save_booklets(_, _, drawn, die_size) {
    die_size == options.die_size and any pack.make(_, _, _) returned mazes {
      drawn.size == mazes.size
        and every i in 0..mazes.size { is_asked_for(drawn[i], mazes[i], options) }
    }
  }

  seed = options.seed else u64(Random.below(random_pack_seeds))
  mazes = pack.make(options, counts, seed)
  make_folder(options.out)
  for index, made in mazes {
    Recipe { level, side, seed: own_seed, .. } = made.caption.recipe
    Console.print(
      "{index + 1}: {level.name} {side}x{side}, seed {own_seed}, {made.puzzle.moves()} moves"
    )
  }

  id = PackId { counts, side: options.size, seed }
  save_booklets(options.out, id, mazes, options.die_size)
  if options.hand == :both {
    save_booklets(options.out, id, mazes.map(made => made.twin()), options.die_size)
  }
}
