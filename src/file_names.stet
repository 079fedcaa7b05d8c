// Names every file that's saved. Saving replaces a file of the same name, so it's these names alone
// that keep one maze, star or die from replacing another's pages.
//
// The limits in package.stet only allow *.svg and pack-*.html in the working folder.
import ./caption { Caption }
import ./counts { Counts }
import ./die { usual_die_size }
import ./recipe { Recipe, Side }
import ./square_names { name_of }

pub fn sheet(caption: Caption, die_size: Int) -> Text {
  "{maze_stem(caption)}-sheet{size_suffix(die_size)}.svg"
}

pub fn key(caption: Caption) -> Text { "{maze_stem(caption)}-key.svg" }

// What tells one pack from another. It only has a side if --size was given.
pub data PackId { counts: Counts, side: Side?, seed: u64 }

// A booklet is named for its pack, and for the die in the caption of any of its mazes.
pub fn sheets_booklet(pack: PackId, caption: Caption, die_size: Int) -> Text {
  "{pack_stem(pack, caption)}-sheets{size_suffix(die_size)}.html"
}

pub fn hints_booklet(pack: PackId, caption: Caption) -> Text {
  "{pack_stem(pack, caption)}-hints.html"
}

pub fn keys_booklet(pack: PackId, caption: Caption) -> Text {
  "{pack_stem(pack, caption)}-keys.html"
}

// It has all that a single maze's caption says, so one maze never replaces another.
fn maze_stem(caption: Caption) -> Text {
  Recipe { level, side, seed, .. } = caption.recipe
  star = if caption.star is some(place) { "star-{name_of(place)}-" } else { "" }
  "{level.name}-{side}x{side}-{seed}-{star}{hand_name(caption)}"
}

fn pack_stem(pack: PackId, caption: Caption) -> Text {
  Counts { easy, medium, hard } = pack.counts
  size = if pack.side is some(side) { "{side}x{side}-" } else { "" }
  "pack-{easy}-{medium}-{hard}-{size}{pack.seed}-{hand_name(caption)}"
}

// A left-handed twin isn't the maze that --hand left gives, so a pair has names of its own.
fn hand_name(caption: Caption) -> Text {
  hand = caption.recipe.hand.name
  if caption.is_paired { "both-{hand}" } else { hand }
}

// A sheet never replaces one for another size of die. Keys and hints are the same for every size.
fn size_suffix(die_size: Int) -> Text {
  if die_size == usual_die_size { "" } else { "-{die_size}mm" }
}
