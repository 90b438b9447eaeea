// The motion that she's drafting, by pointing at a door or a room on her map.
import ./family { Family }
import ./game { Game }
import ./grid { Direction, Room }
import ./palace { Motion }

pub type Draft = door(Room, Room) | room(Room, recipient: Family?)

// Returns none for a room until she has said who should have it.
pub fn Draft.motion(self, game: Game) -> Motion? {
  match self {
    :door(a, b) => if game.palace.is_open(a, b) { :shut(a, b) } else { :open(a, b) }
    :room(room, recipient) => :grant(room, try recipient)
  }
}

fn is_known_door(game: Game, a: Room, b: Room) -> Bool {
  game.knows_barrier(a, b) and game.palace.between(a, b) is not :wall
}

// Moves to the next room, or to the door on the way there if she knows of one.
pub fn Draft.moved(self, game: Game, direction: Direction) -> Draft {
  if self is :door(a, b) {
    if grid.neighbor(a, direction) == some(b) { return :room(b, none) }
    if grid.neighbor(b, direction) == some(a) { return :room(a, none) }
  }

  from = match self {
    :door(room, _) | :room(room, _) => room
  }

  next = grid.neighbor(from, direction) else return self
  if is_known_door(game, from, next) { :door(from, next) } else { :room(next, none) }
}

// Steps through the doors on her map, with the shut ones first, and the nearest of those first.
pub fn Draft.next_door(self, game: Game) -> Draft {
  doors = grid.adjoining_pairs()
    .filter(((a, b)) => is_known_door(game, a, b))
    .sorted_by(((a, b)) => {
      (game.palace.is_open(a, b), grid.distance(game.position, a) + grid.distance(game.position, b))
    })

  if doors.is_empty() { return self }
  current = if self is :door(a, b) { doors.find((min(a, b), max(a, b))) } else { none }
  next = doors[if current is some(index) { (index + 1) % doors.size } else { 0 }]
  :door(next.0, next.1)
}
