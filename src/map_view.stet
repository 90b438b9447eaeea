// Draws the palace as far as the mapmaker has mapped it.
import extra/tui { Frame, Style }
import ./family { Family, Resource }
import ./forage
import ./game { Game }
import ./grid { Room, throne_room }
import ./ink
import ./palace { Barrier, Subject }

// A room's size on the screen, counting its north and west walls.
const room_width = 10
const room_height = 4

// The map starts below the page's heading.
const top = 1

// The first free column to the right of the map, and the first free row under it.
pub const beside = grid.columns * room_width + 2
pub const below = top + grid.rows * room_height + 1

const pointer = ink.inverted(ink.plain)

// If a family is highlighted, the rooms that it can't reach fade, and those it wants get a heart.
pub fn draw(edit page: Frame, game: Game, highlighted: Family?) {
  draw_outline(edit page, game)
  for (a, b) in grid.adjoining_pairs() {
    if game.knows_barrier(a, b) { draw_barrier(edit page, a, b, game.palace.between(a, b)) }
  }

  for room in grid.all_rooms() { draw_room(edit page, game, room, highlighted) }
}

pub fn draw_legend(edit page: Frame) {
  for index, resource in Resource.all {
    page.put(beside + 9 * index, 0, "{ink.symbol(resource)} {resource}", ink.of_resource(resource))
  }
}

// The room's north-west corner.
fn corner_of(room: Room) -> (Int, Int) {
  (grid.column_of(room) * room_width, top + grid.row_of(room) * room_height)
}

// Sketches all the walls faintly, and then inks those of the rooms that she has been in.
fn draw_outline(edit page: Frame, game: Game) {
  for room in grid.all_rooms() { draw_box(edit page, room, "┄", "┆", ink.faint) }
  for room in grid.all_rooms() {
    if game.map[room] is :visited { draw_box(edit page, room, "─", "│", ink.stone) }
  }
}

fn draw_box(edit page: Frame, room: Room, across: Str, down: Str, style: Style) {
  (x, y) = corner_of(room)
  (column, row) = (grid.column_of(room), grid.row_of(room))
  for side in 0..2 {
    line = junction(column, row + side)
      + across.repeat(room_width - 1)
      + junction(column + 1, row + side)
    page.put(x, y + side * room_height, line, style)
    for step in 1..room_height { page.put(x + side * room_width, y + step, down, style) }
  }
}

fn junction(column: Int, row: Int) -> Str {
  pieces = if row == 0 {
    ["┌", "┬", "┐"]
  } else if row < grid.rows {
    ["├", "┼", "┤"]
  } else {
    ["└", "┴", "┘"]
  }

  if column == 0 { pieces[0] } else if column < grid.columns { pieces[1] } else { pieces[2] }
}

// The column, row and width of the doorway between two rooms.
fn doorway(a: Room, b: Room) -> (Int, Int, Size) {
  (x, y) = corner_of(max(a, b))
  if grid.row_of(a) == grid.row_of(b) { (x, y + 2, 1) } else { (x + 4, y, 3) }
}

fn draw_barrier(edit page: Frame, a: Room, b: Room, barrier: Barrier) {
  (x, y, width) = doorway(a, b)
  match barrier {
    :wall => {}
    :shut_door => page.put(x, y, "▒".repeat(width), ink.gold)
    :open_door => page.put(x, y, " ".repeat(width), ink.plain)
  }
}

// A door that has been shut on the thread still has to look shut. In a side wall the thread takes
// the door's only cell, so that door is drawn taller. A notice's arrows leave no room for that, so
// there the dot gives way.
pub fn draw_thread(edit page: Frame, game: Game) {
  for at in 1..game.thread.size {
    (a, b) = (game.thread[at - 1], game.thread[at])
    (x, y, width) = doorway(a, b)
    is_shut = not game.palace.is_open(a, b)
    is_marked = game.agenda is :notice(motion) and motion.subject() == :door(min(a, b), max(a, b))
    if is_shut and width == 1 and is_marked { continue }
    page.put(
      x + width / 2,
      y,
      "·",
      if is_shut { ink.inverted(ink.gold) } else { ink.bold(ink.plain) },
    )
    if is_shut and width == 1 {
      for row in [y - 1, y + 1] { page.put(x, row, "▒", ink.gold) }
    }
  }
}

fn draw_room(edit page: Frame, game: Game, room: Room, highlighted: Family?) {
  (x, y) = corner_of(room)
  chamber = game.palace.rooms[room]
  title = chamber.place.title
  title_column = x + (room_width + 1 - title.size) / 2
  is_faded = highlighted is some(family) and not forage.reaches(game.palace, family, room)

  // The throne room's dome can be seen from anywhere.
  if game.map[room] is not :unknown or room == throne_room {
    page.put(title_column, y + 1, title, faded_if(is_faded, title_style(room, chamber.holder)))
  }

  if game.map[room] is :unknown { return page.put(x + 5, y + 2, "?", ink.faint) }

  yields = Resource.all.filter(resource => chamber.yield.get(resource) > 0)
  for index, resource in yields {
    style = faded_if(is_faded, ink.of_resource(resource))
    column = x + (room_width + 2 - 3 * yields.size) / 2 + 3 * index
    page.put(column, y + 2, "{ink.symbol(resource)}{chamber.yield.get(resource)}", style)
  }

  if game.host_of(room) is some(host) {
    style = faded_if(is_faded, ink.of_family(host))
    page.put(x + 1, y + 3, "{host.title.first_bytes(1)} {ink.face(game.goodwill(host))}", style)
  }

  if room == game.position { page.put(x + 3, y + 3, " YOU ", ink.inverted(ink.plain)) }
  if game.loose_gifts[room] is not none { page.put(x + 9, y + 3, "♦", ink.bold(ink.gold)) }
  if highlighted is some(family) and game.wishes_of(family).wanted_rooms.has(room) {
    page.put(x + 8, y + 3, "♥", ink.of_family(family))
  }
}

fn title_style(room: Room, holder: Family?) -> Style {
  if holder is some(family) { return ink.bold(ink.of_family(family)) }
  ink.bold(if room == throne_room { ink.gold } else { ink.plain })
}

fn faded_if(is_faded: Bool, style: Style) -> Style {
  if is_faded { ink.faint } else { style }
}

// Writes on the north wall, which never has a door to hide.
pub fn draw_banner(edit page: Frame, text: Str) {
  page.put((beside - text.char_count() - 2) / 2, top, " {text} ", ink.inverted(ink.gold))
}

// Marks what a Speaker's motion concerns. A room's corners could be under the banner, so its name
// gets the arrows.
pub fn mark(edit page: Frame, subject: Subject) {
  match subject {
    :door(a, b) => point_at_door(edit page, a, b)
    :room(room) => {
      (x, y) = corner_of(room)
      page.put(x, y + 1, "►", pointer)
      page.put(x + room_width, y + 1, "◄", pointer)
    }
  }
}

pub fn point_at_door(edit page: Frame, a: Room, b: Room) {
  (x, y, width) = doorway(a, b)
  if width == 1 {
    page.put(x, y - 1, "▼", pointer)
    page.put(x, y + 1, "▲", pointer)
  } else {
    page.put(x - 1, y, "►", pointer)
    page.put(x + width, y, "◄", pointer)
  }
}

pub fn point_at_room(edit page: Frame, room: Room) {
  (x, y) = corner_of(room)
  page.put(x, y, "╔══", pointer)
  page.put(x + room_width - 2, y, "══╗", pointer)
  page.put(x, y + room_height, "╚══", pointer)
  page.put(x + room_width - 2, y + room_height, "══╝", pointer)
}
