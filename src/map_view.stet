// Draws the palace as far as the mapmaker has mapped it.
import extra/tui { Frame, Style }
import ./family { Family, Resource }
import ./forage
import ./game { Game }
import ./grid { Direction, Room, throne_room }
import ./ink
import ./palace { Barrier, Subject }

// A room's size on the screen, counting its north and west walls.
const room_width = 10
const room_height = 4

// The map starts below the page's heading.
const top = 1

// The first free column to the right of the map, and the first free row under it.
pub const beside = grid.columns * room_width + 2
pub const below = top + grid.rows * room_height + 1

const mark_style = ink.inverted(ink.plain)

// Picks out a door or a room. Arrows go on each side of a door, or of a room's name.
pub type Mark = arrows(Subject) | corners(Room)

// What a screen shows on the map, besides the palace. If a family is highlighted, the rooms that it
// can't reach fade, and those it wants get a heart.
pub data Extras { highlighted: Family? = none, shows_thread: Bool = false, mark: Mark? = none }

pub fn draw(edit page: Frame, game: Game, extras: Extras) {
  draw_outline(edit page, game)
  for room in grid.all_rooms() {
    draw_walls(edit page, game, room, extras)
    draw_room(edit page, game, room, extras.highlighted)
  }

  if extras.mark is some(:corners(room)) { draw_corners(edit page, room) }
}

pub fn draw_legend(edit page: Frame) {
  for index, resource in Resource.all {
    page.put(beside + 9 * index, 0, "{ink.symbol(resource)} {resource}", ink.of_resource(resource))
  }
}

// The room's north-west corner.
fn corner_of(room: Room) -> (Int, Int) {
  (grid.column_of(room) * room_width, top + grid.row_of(room) * room_height)
}

// Sketches all the walls faintly, and then inks those of the rooms that she has been in.
fn draw_outline(edit page: Frame, game: Game) {
  for room in grid.all_rooms() { draw_box(edit page, room, "┄", "┆", ink.faint) }
  for room in grid.all_rooms() {
    if game.map[room] is :visited { draw_box(edit page, room, "─", "│", ink.stone) }
  }
}

fn draw_box(edit page: Frame, room: Room, across: Str, down: Str, style: Style) {
  (x, y) = corner_of(room)
  (column, row) = (grid.column_of(room), grid.row_of(room))
  for side in 0..2 {
    line = junction(column, row + side)
      + across.repeat(room_width - 1)
      + junction(column + 1, row + side)
    page.put(x, y + side * room_height, line, style)
    for step in 1..room_height { page.put(x + side * room_width, y + step, down, style) }
  }
}

fn junction(column: Int, row: Int) -> Str {
  pieces = if row == 0 {
    ["┌", "┬", "┐"]
  } else if row < grid.rows {
    ["├", "┼", "┤"]
  } else {
    ["└", "┴", "┘"]
  }

  if column == 0 { pieces[0] } else if column < grid.columns { pieces[1] } else { pieces[2] }
}

// All that decides how a doorway looks. One that she hasn't mapped looks like a wall.
data Doorway { barrier: Barrier = :wall, has_thread: Bool = false, has_arrows: Bool = false }

fn doorway_toward(direction: Direction, room: Room, game: Game, extras: Extras) -> Doorway {
  next = grid.neighbor(room, direction) else return Doorway {}
  if not game.knows_barrier(room, next) { return Doorway {} }
  Doorway {
    barrier: game.palace.between(room, next),
    has_thread: extras.shows_thread and game.has_thread_between(room, next),
    has_arrows: extras.mark == some(:arrows(palace.door_between(room, next))),
  }
}

// One cell of a wall. Where a wall has no tile, its outline shows.
table Tile      | glyph: Str | style: Style {
  gap           | " "        | ink.plain
  lattice       | "▒"        | ink.gold
  thread        | "·"        | ink.bold(ink.plain)
  caught_thread | "·"        | ink.inverted(ink.gold)
  up_arrow      | "▲"        | mark_style
  down_arrow    | "▼"        | mark_style
  left_arrow    | "◄"        | mark_style
  right_arrow   | "►"        | mark_style
}

table door_tile(barrier: Barrier, has_thread: Bool) -> Tile? {
  :wall      | _     => none
  :open_door | false => :gap
  :open_door | true  => :thread
  :shut_door | false => :lattice
  :shut_door | true  => :caught_thread
}

// The five cells in the middle of a room's north wall, from left to right.
fn north_wall_tiles(doorway: Doorway) -> [Tile?; 5] {
  edge = door_tile(doorway.barrier, has_thread: false)
  middle = door_tile(doorway.barrier, doorway.has_thread)
  if doorway.has_arrows { return [:right_arrow, edge, middle, edge, :left_arrow] }
  [none, edge, middle, edge, none]
}

// The three cells of a side wall, from top to bottom. Its door is only one cell, and has to look
// shut even with the thread in it. So such a door is drawn taller, or if it has arrows, which leave
// no room for that, the thread gives way. `arrow` points at the name of a room beside the wall.
fn side_wall_tiles(doorway: Doorway, arrow: Tile?) -> [Tile?; 3] {
  is_caught = doorway.barrier is :shut_door and doorway.has_thread
  middle = door_tile(doorway.barrier, doorway.has_thread)
  if doorway.has_arrows and is_caught { return [:down_arrow, :lattice, :up_arrow] }
  if doorway.has_arrows { return [:down_arrow, middle, :up_arrow] }
  if is_caught { return [arrow else :lattice, middle, :lattice] }
  [arrow, middle, none]
}

// The arrow in the side wall between two rooms, if either's name has arrows. None is the outside.
fn name_arrow(west: Room?, east: Room?, mark: Mark?) -> Tile? {
  some(:arrows(:room(marked))) = mark else return none
  if west == some(marked) {
    :left_arrow
  } else if east == some(marked) {
    :right_arrow
  } else {
    none
  }
}

// Each room draws its north and west walls, and the last in a row its east wall too, so that each
// wall's tiles are chosen once.
fn draw_walls(edit page: Frame, game: Game, room: Room, extras: Extras) {
  (x, y) = corner_of(room)
  for at, tile in north_wall_tiles(doorway_toward(:north, room, game, extras)) {
    put_tile(edit page, x + 3 + at, y, tile)
  }

  arrow = name_arrow(grid.neighbor(room, :west), room, extras.mark)
  for at, tile in side_wall_tiles(doorway_toward(:west, room, game, extras), arrow) {
    put_tile(edit page, x, y + 1 + at, tile)
  }

  if grid.neighbor(room, :east) is none {
    put_tile(edit page, x + room_width, y + 1, name_arrow(room, none, extras.mark))
  }
}

fn put_tile(edit page: Frame, x: Int, y: Int, tile: Tile?) {
  if tile is some(shown) { page.put(x, y, shown.glyph, shown.style) }
}

fn draw_room(edit page: Frame, game: Game, room: Room, highlighted: Family?) {
  (x, y) = corner_of(room)
  chamber = game.palace.rooms[room]
  title = chamber.place.title
  title_column = x + (room_width + 1 - title.size) / 2
  is_faded = highlighted is some(family) and not forage.reaches(game.palace, family, room)

  // The throne room's dome can be seen from anywhere.
  if game.map[room] is not :unknown or room == throne_room {
    page.put(title_column, y + 1, title, faded_if(is_faded, title_style(room, chamber.holder)))
  }

  if game.map[room] is :unknown { return page.put(x + 5, y + 2, "?", ink.faint) }

  yields = Resource.all.filter(resource => chamber.yield.get(resource) > 0)
  for index, resource in yields {
    style = faded_if(is_faded, ink.of_resource(resource))
    column = x + (room_width + 2 - 3 * yields.size) / 2 + 3 * index
    page.put(column, y + 2, "{ink.symbol(resource)}{chamber.yield.get(resource)}", style)
  }

  if game.host_of(room) is some(host) {
    style = faded_if(is_faded, ink.of_family(host))
    page.put(x + 1, y + 3, "{host.title.first_bytes(1)} {ink.face(game.goodwill(host))}", style)
  }

  if room == game.position { page.put(x + 3, y + 3, " YOU ", ink.inverted(ink.plain)) }
  if game.loose_gifts[room] is not none { page.put(x + 9, y + 3, "♦", ink.bold(ink.gold)) }
  if highlighted is some(family) and game.wishes_of(family).wanted_rooms.has(room) {
    page.put(x + 8, y + 3, "♥", ink.of_family(family))
  }
}

fn title_style(room: Room, holder: Family?) -> Style {
  if holder is some(family) { return ink.bold(ink.of_family(family)) }
  ink.bold(if room == throne_room { ink.gold } else { ink.plain })
}

fn faded_if(is_faded: Bool, style: Style) -> Style {
  if is_faded { ink.faint } else { style }
}

// Writes on the north wall, which never has a door to hide.
pub fn draw_banner(edit page: Frame, text: Str) {
  page.put((beside - text.char_count() - 2) / 2, top, " {text} ", ink.inverted(ink.gold))
}

fn draw_corners(edit page: Frame, room: Room) {
  (x, y) = corner_of(room)
  page.put(x, y, "╔══", mark_style)
  page.put(x + room_width - 2, y, "══╗", mark_style)
  page.put(x, y + room_height, "╚══", mark_style)
  page.put(x + room_width - 2, y + room_height, "══╝", mark_style)
}
