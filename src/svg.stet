// What the pages are drawn with. A page's unit is a tenth of a millimeter.
import markup

// With a printer's usual margins, this fits on both A4 and Letter.
pub const page_width = 1860

pub const ink = "#22303c"
pub const faint_ink = "#5d6b78"

pub data Point { x: Int, y: Int }

pub table Style | size: Int | weight: Str | color: Str {
  title         | 92        | "bold"      | ink
  heading       | 42        | "bold"      | ink
  body          | 34        | "normal"    | ink
  small         | 29        | "normal"    | ink
  note          | 29        | "normal"    | faint_ink
}

pub type Anchor = start | middle | end

// Draws one line of text, with its baseline at y.
pub fn label(x: Int, y: Int, text: Str, style: Style, anchor: Anchor = :start) -> Html {
  """
    <text x="{x}" y="{y}" font-size="{style.size}" font-weight="{style.weight}" fill="{style.color}" text-anchor="{anchor.name}">{text}</text>

    """
}

pub fn paragraph(x: Int, y: Int, lines: [Str], style: Style) -> Html {
  var parts = List<Html>()
  for index, line in lines {
    parts.push(label(x, y + index * style.size * 4 / 3, line, style))
  }

  "{parts}"
}

// Places a drawing that has units of its own, so that 100 of them take `size` of the page's.
pub fn placed(x: Int, y: Int, size: Int, drawing: Html) -> Html {
  """
    <g transform="translate({x} {y}) scale({scale(size)})">
    {drawing}</g>

    """
}

pub fn scale(percent: Int) -> Text { (F64(percent) / 100.0).to_fixed(2) }

// A longer subtitle could run off the page in a wide font, such as DejaVu Sans.
const max_body_subtitle = 100

// Returns a whole picture, with its title and subtitle drawn at the top.
pub fn page(title: Str, subtitle: Str, height: Int, parts: [Html]) -> Html {
  middle = page_width / 2
  style: Style = if subtitle.char_count() <= max_body_subtitle { :body } else { :small }
  top = [label(middle, 105, title, :title, :middle), label(middle, 170, subtitle, style, :middle)]
  picture("{title}: {subtitle}", height, top[..] + parts)
}

// Returns an svg element of true size, which can be a file of its own or a page of a booklet.
pub fn picture(name: Str, height: Int, parts: [Html]) -> Html {
  """
    <svg xmlns="http://www.w3.org/2000/svg" width="{millimeters(page_width)}" height="{millimeters(height)}" viewBox="0 0 {page_width} {height}" font-family="Helvetica, Arial, sans-serif" stroke-linejoin="round" stroke-linecap="round">
    <title>{name}</title>
    <rect width="{page_width}" height="{height}" fill="white"/>
    {parts}</svg>

    """
}

fn millimeters(units: Int) -> Text { "{units / 10}.{units % 10}mm" }
