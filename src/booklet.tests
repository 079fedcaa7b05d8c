import ./caption { Caption }
import ./layout { expect_fits_paper, expect_printable }
import ./pinned { pinned }
import ./reader { pages_in, strips_in, texts_in, texts_of }

fn handout_of(number: Int) -> Handout {
  handout.make(Caption { recipe: pinned(:easy, 5).0, number })
}

test "sheets and keys are the usual pages, with their maze's number and nothing more" {
  made = handout_of(30)
  alone = Caption { ..made.caption, number: none }
  for (booklet, usual) in [
    (sheets([made], 32), sheet.draw(alone, made.puzzle.maze, 32)),
    (keys([made]), key.draw(alone, made.puzzle)),
  ] {
    [page] = pages_in(booklet) else panic("expected one page")
    expect_printable(page)
    expect page.lines().filter(line => not line.contains(">Maze 30<")) == usual.xml().lines()
    expect texts_in(page).has("Maze 30")
  }
}

test "strips come four to a page, in order, and no page is empty" {
  pack = [handout_of(1), handout_of(2)]
  count = each(1, 3, 4, 5, 8, 30)
  pages = pages_in(hint_strips(List.filled_by(count, i => pack[i % 2])))
  expect pages.size == count.ceil_div(4)
  for page in pages { expect_fits_paper(page) }
  names = pages.flat_map(page => strips_in(page)).map(strip => texts_of(strip)[0])
  expect names == List.filled_by(count, i => "Maze {i % 2 + 1}")
}

test "outside its pages, a booklet has only its title and style" {
  pack = [handout_of(1), handout_of(2)]
  for (title, booklet) in [
    ("Sheets", sheets(pack, 16)),
    ("Hints", hint_strips(pack)),
    ("Keys", keys(pack)),
  ] {
    expect booklet == bind(title, []).replace("<body>\n", "<body>\n" + pages_in(booklet).join(""))
    expect not ["<script", "href", "src=", "url(", "@import"].any(word => booklet.contains(word))
  }
}
