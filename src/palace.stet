// The palace's rooms and doors, and the motions that can change them.
import ./family { Amounts, Family }
import ./grid { Room, courtyard, room_count, throne_room }
import ./place { Place }

// What stands between two rooms.
pub type Barrier = wall | shut_door | open_door

// Each barrier is stored once, by the room to its west or north, so its two sides can't disagree.
pub data Chamber {
  place: Place = :gallery,
  yield: Amounts = Amounts {},
  holder: Family? = none,
  east: Barrier = :wall,
  south: Barrier = :wall,
}

pub data Palace { rooms: [Chamber; room_count] = [Chamber {}; room_count] }

pub type Motion = open(Room, Room) | shut(Room, Room) | grant(Room, Family)

// The door or room that a motion concerns. A door has its upper or left room first.
pub type Subject = door(Room, Room) | room(Room)

pub fn door_between(a: Room, b: Room) -> Subject { :door(min(a, b), max(a, b)) }

pub fn Motion.subject(self) -> Subject {
  match self {
    :open(a, b) | :shut(a, b) => door_between(a, b)
    :grant(room, _) => :room(room)
  }
}

// Every room, and every place where there could be a door.
pub fn all_subjects() -> List<Subject> {
  claim every room: Room { result.has(:room(room)) }
  claim every a: Room, b: Room {
    if a < b and grid.distance(a, b) == 1 { result.has(:door(a, b)) }
  }

  claim every subject in result {
    if subject is :door(a, b) { a < b }
  }

  grid.adjoining_pairs().map(((a, b)) => Subject.door(a, b))
    + grid.all_rooms().map(room => Subject.room(room))
}

// Why a motion can't be put to the vote.
pub type Objection = no_such_door | changes_nothing | common_ground | last_room

// Rooms that aren't side by side count as walled off from each other.
pub fn Palace.between(self, a: Room, b: Room) -> Barrier {
  claim if result is not :wall { grid.distance(a, b) == 1 }

  (first, second) = (min(a, b), max(a, b))
  if second == first + grid.columns { return @rooms[first].south }
  if second == first + 1 and grid.column_of(second) > 0 { return @rooms[first].east }
  :wall
}

pub fn Palace.is_open(self, a: Room, b: Room) -> Bool { @between(a, b) is :open_door }

pub fn Palace.set_between(edit self, a: Room, b: Room, barrier: Barrier) {
  require grid.distance(a, b) == 1

  edit first = @rooms[min(a, b)]
  if grid.row_of(a) == grid.row_of(b) { first.east = barrier } else { first.south = barrier }
}

pub fn Palace.is_held_by(self, room: Room, family: Family) -> Bool {
  @rooms[room].holder == some(family)
}

pub fn Palace.houses(self, family: Family) -> Bool {
  any room in 0..room_count { @rooms[room].holder == some(family) }
}

pub spec fn houses_every_family(palace: Palace) -> Bool {
  every family: Family { palace.houses(family) }
}

pub fn Palace.has_common_ground(self) -> Bool {
  @rooms[courtyard].holder is none and @rooms[throne_room].holder is none
}

fn Palace.holds_another(self, family: Family, room: Room) -> Bool {
  claim result == any other in 0..room_count { other != room and @is_held_by(other, family) }

  for other in 0..room_count {
    if other != room and @is_held_by(other, family) { return true }
  }

  false
}

// Says that `after` is `before` with the motion's one change, and no other.
pub spec fn is_enacted(motion: Motion, before: Palace, after: Palace) -> Bool {
  has_right_doors = every a: Room, b: Room {
    after.between(a, b) == match motion {
      :open(x, y) if (a, b) == (x, y) or (a, b) == (y, x) => Barrier.open_door
      :shut(x, y) if (a, b) == (x, y) or (a, b) == (y, x) => Barrier.shut_door
      else => before.between(a, b)
    }
  }

  has_right_doors and every room: Room {
    after.rooms[room].place == before.rooms[room].place
      and after.rooms[room].yield == before.rooms[room].yield
      and after.rooms[room].holder == match motion {
        :grant(granted, family) if granted == room => some(family)
        else => before.rooms[room].holder
      }
  }
}

// Says why the palace can't be changed in this way, if it can't.
pub spec fn objection_to(motion: Motion, palace: Palace) -> Objection? {
  match motion {
    :open(a, b) | :shut(a, b) if palace.between(a, b) is :wall => :no_such_door
    :open(a, b) if palace.between(a, b) is :open_door => :changes_nothing
    :shut(a, b) if palace.between(a, b) is :shut_door => :changes_nothing
    :grant(room, _) if [courtyard, throne_room].has(room) => :common_ground
    :grant(room, family) if palace.rooms[room].holder == some(family) => :changes_nothing
    :grant(room, _) if is_last_room(palace, room) => :last_room
    else => none
  }
}

spec fn is_last_room(palace: Palace, room: Room) -> Bool {
  palace.rooms[room].holder is not none and every other: Room {
    other == room or palace.rooms[other].holder != palace.rooms[room].holder
  }
}

// Returns the palace as it would be if the motion carried, or fails with an Objection.
pub fn Palace.after(self, motion: Motion) -> Palace {
  claim if objection_to(motion, self) is some(objection) { fails objection } else { succeeds }
  claim if succeeds { is_enacted(motion, self, result) }
  claim if succeeds and houses_every_family(self) { houses_every_family(result) }

  var changed = self
  match motion {
    :open(a, b) => changed.move_door(a, b, :open_door)
    :shut(a, b) => changed.move_door(a, b, :shut_door)
    :grant(room, family) => changed.grant(room, family)
  }

  changed
}

fn Palace.move_door(edit self, a: Room, b: Room, wanted: Barrier) {
  if @between(a, b) is :wall { fail Objection.no_such_door }
  if @between(a, b) == wanted { fail Objection.changes_nothing }
  @set_between(a, b, wanted)
}

fn Palace.grant(edit self, room: Room, family: Family) {
  if room == courtyard or room == throne_room { fail Objection.common_ground }
  if @rooms[room].holder is some(holder) {
    if holder == family { fail Objection.changes_nothing }
    if not @holds_another(holder, room) { fail Objection.last_room }
  }

  @rooms[room].holder = family
}
