// The palace's ground plan: a grid of rooms, numbered row by row from the north-west corner.

pub const columns = 5
pub const rows = 4
pub const room_count = columns * rows

pub type Room = Int where 0 <= it < room_count

pub const courtyard: Room = 16
pub const throne_room: Room = 4

pub table Direction | across: Int | down: Int {
  north             | 0           | -1
  east              | 1           | 0
  south             | 0           | 1
  west              | -1          | 0
}

pub fn column_of(room: Room) -> Int { room % columns }
pub fn row_of(room: Room) -> Int { room / columns }

pub fn all_rooms() -> List<Room> { List.filled_by(room_count, room => Room(room)) }

// How many steps apart two rooms would be if there were no walls.
pub fn distance(a: Room, b: Room) -> Int {
  (column_of(a) - column_of(b)).abs() + (row_of(a) - row_of(b)).abs()
}

// Returns none at the palace's outer wall.
pub fn neighbor(room: Room, direction: Direction) -> Room? {
  claim if result is some(next) { distance(room, next) == 1 }
  claim match direction {
    :north => if room < columns { result is none } else { result == room - columns }
    :east => if (room + 1) % columns == 0 { result is none } else { result == room + 1 }
    :south => if room + columns >= room_count { result is none } else { result == room + columns }
    :west => if room % columns == 0 { result is none } else { result == room - 1 }
  }

  column = column_of(room) + direction.across
  row = row_of(room) + direction.down
  if 0 <= column < columns and 0 <= row < rows { row * columns + column } else { none }
}

pub fn neighbors(room: Room) -> List<Room> {
  claim every other: Room { result.has(other) == (distance(room, other) == 1) }

  var found = List<Room>()
  if row_of(room) > 0 { found.push(room - columns) }
  if column_of(room) < columns - 1 { found.push(room + 1) }
  if row_of(room) < rows - 1 { found.push(room + columns) }
  if column_of(room) > 0 { found.push(room - 1) }
  found
}

// Every two rooms that are side by side, once each.
pub fn adjoining_pairs() -> List<(Room, Room)> {
  claim every a: Room, b: Room { result.has((a, b)) == (a < b and distance(a, b) == 1) }

  prove every room: Room { all_rooms()[room] == room }
  all_rooms().flat_map(a => neighbors(a).filter(b => a < b).map(b => (a, b)))
}

expect adjoining_pairs().size == 31
expect neighbors(0) == [1, 5] and neighbors(6) == [1, 7, 11, 5]
expect neighbor(6, :north) == 1 and neighbor(6, :east) == 7
expect neighbor(4, :east) is none and neighbor(5, :west) is none
