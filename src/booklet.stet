// Binds a pack's pages into HTML files, for a browser to print.
import markup
import ./handout { Handout }
import ./hint_strip
import ./hints { hints_for }
import ./key
import ./sheet
import ./svg { placed }

// Four strips are no taller than a key.
const strips_per_page = 4

pub fn sheets(pack: [Handout], die_size: Int) -> Text uses nothing {
  claim before sheet.draw(named, maze, size) {
    size == die_size and any made in pack { named == made.caption and maze == made.puzzle.maze }
  }

  claim key.draw never called and hint_strip.draw never called

  bind("Sheets", pack.map(made => sheet.draw(made.caption, made.puzzle.maze, die_size)))
}

pub fn hint_strips(pack: [Handout]) -> Text uses nothing {
  claim before hint_strip.draw(named, shown) {
    any made in pack { named == made.caption and shown == hints_for(made.puzzle) }
  }

  strips = pack.map(made => hint_strip.draw(made.caption, hints_for(made.puzzle)))
  bind("Hints", strips.chunks(strips_per_page).map(few => page_of_strips(few)))
}

fn page_of_strips(strips: [Html]) -> Html {
  var parts = List<Html>()
  for i, strip in strips { parts.push(placed(0, i * hint_strip.height, 100, strip)) }
  svg.picture("Hints to cut out", strips.size * hint_strip.height, parts)
}

pub fn keys(pack: [Handout]) -> Text uses nothing {
  claim before key.draw(named, solved) {
    any made in pack { named == made.caption and solved == made.puzzle }
  }

  bind("Keys", pack.map(made => key.draw(made.caption, made.puzzle)))
}

// The margins leave a few millimeters to spare on both A4 and Letter, so that a browser neither
// shrinks a page nor spills it onto another. A break comes only between pages, so none is blank.
fn bind(title: Str, pages: [Html]) -> Text {
  file: Html = """
    <!doctype html>
    <html lang="en">
    <head>
    <meta charset="utf-8">
    <title>Roll the Die Home: {title}</title>
    <style>
    @page \{ margin: 10mm }
    body \{ margin: 0 }
    svg \{ display: block; margin: 0 auto; break-inside: avoid }
    svg + svg \{ break-before: page }
    @media screen \{ svg \{ margin: 10mm auto } }
    </style>
    </head>
    <body>
    {pages}</body>
    </html>

    """
  file.into_text()
}
