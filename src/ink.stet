// The colors and symbols that the screens share, and ways to write with them.
import extra/tui { Frame, Run, Style }
import ./family { Family, Resource }

// Every screen is drawn on a page of this size.
pub const page_columns = 80
pub const page_rows = 24

// Each style has the page's background, so the colors can be read on a light terminal too.
fn color(number: u8) -> Style {
  Style { color: :numbered(number), background: :numbered(233) }
}

pub const plain = color(253)
pub const soft = color(246)
pub const faint = color(239)
pub const stone = color(144)
pub const gold = color(220)
pub const good = color(120)
pub const bad = color(203)

pub fn bold(style: Style) -> Style { Style { ..style, bold: true } }
pub fn inverted(style: Style) -> Style { Style { ..style, reverse: true, bold: true } }

pub table of_family(family: Family) -> Style {
  :langurs   => color(147)
  :macaques  => color(211)
  :howlers   => color(208)
  :tamarins  => color(185)
  :capuchins => color(80)
}

pub table of_resource(resource: Resource) -> Style {
  :fruit => color(174)
  :water => color(75)
  :shade => color(71)
}

pub table symbol(resource: Resource) -> Str {
  :fruit => "♣"
  :water => "≈"
  :shade => "▲"
}

pub fn face(mood: Int) -> Str {
  if mood > 0 { "@^.^@" } else if mood < 0 { "@>.<@" } else { "@o.o@" }
}

pub fn clear(edit frame: Frame) {
  for row in 0..frame.rows { frame.put(0, row, " ".repeat(frame.columns), plain) }
}

pub fn blank_page() -> Frame {
  var page = Frame.new((page_columns, page_rows))
  clear(edit page)
  page
}

pub fn signed(number: Int) -> Text {
  if number > 0 { "+{number}" } else { "{number}" }
}

pub fn of_sign(number: Int) -> Style {
  if number > 0 { good } else if number < 0 { bad } else { soft }
}

// Wraps text to the page's width, with each family's name in its color.
fn wrapped(text: Str, style: Style) -> List<List<Run>> {
  var runs = List<Run>()
  for word in text.split(' ') {
    named = Family.all.first_where(family => word.starts_with(family.title))
    runs.push(Run { text: "{word} ", style: named.map(family => of_family(family)) else style })
  }

  tui.wrap(runs, page_columns - 2)
}

pub fn prose_rows(text: Str) -> Int { wrapped(text, plain).size }

pub fn put_prose(edit page: Frame, top: Int, text: Str, style: Style = plain) {
  for index, row in wrapped(text, style) { page.put_row(1, top + index, row) }
}

// Lists keys and what they do, on the page's last row. A long list is set closer, so that it fits.
pub fn put_keys(edit page: Frame, keys: [(Str, Str)]) {
  spaced_out = keys.map(((key, action)) => "{key} {action}").join("  ")
  gap = if spaced_out.char_count() < page_columns { "  " } else { " " }
  page.put(0, page_rows - 1, " ", plain)
  for (key, action) in keys {
    page.append(key, gold)
    page.append(" {action}{gap}", soft)
  }
}
