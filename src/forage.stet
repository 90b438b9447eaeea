// The fruit, water and shade that each family can reach.
import ./family { Amounts, Family, Resource }
import ./grid { Room, room_count }
import ./palace { Palace }

spec fn is_within_a_door(palace: Palace, a: Room, b: Room) -> Bool {
  a == b or palace.is_open(a, b)
}

// A family forages in its own rooms, and up to two open doors away from them.
pub fn reaches(palace: Palace, family: Family, room: Room) -> Bool {
  claim result == any near: Room, home: Room {
    is_within_a_door(palace, room, near)
      and is_within_a_door(palace, near, home)
      and palace.rooms[home].holder == some(family)
  }

  is_near_home(palace, family, room)
    or grid.neighbors(room)
      .any(near => palace.is_open(room, near) and is_near_home(palace, family, near))
}

fn is_near_home(palace: Palace, family: Family, room: Room) -> Bool {
  claim result == any home: Room {
    is_within_a_door(palace, room, home) and palace.rooms[home].holder == some(family)
  }

  palace.is_held_by(room, family)
    or grid.neighbors(room)
      .any(home => palace.is_open(room, home) and palace.is_held_by(home, family))
}

spec fn portion(palace: Palace, family: Family, room: Int, resource: Resource) -> Int {
  if not (0 <= room < room_count and reaches(palace, family, room)) { return 0 }
  palace.rooms[room].yield.get(resource) / Family.all.count(other => reaches(palace, other, room))
}

// What all of a family's shares are worth to it.
pub spec fn worth_to(family: Family, tastes: Amounts, palace: Palace) -> Int {
  rooms = range_list(0, room_count)
  rooms.sum(room => portion(palace, family, room, :fruit)) * tastes.fruit
    + rooms.sum(room => portion(palace, family, room, :water)) * tastes.water
    + rooms.sum(room => portion(palace, family, room, :shade)) * tastes.shade
}

// A room's yield is split equally among the families that reach it, rounding down.
fn share(palace: Palace, family: Family, room: Room) -> Amounts {
  claim result.fruit == portion(palace, family, room, :fruit)
  claim result.water == portion(palace, family, room, :water)
  claim result.shade == portion(palace, family, room, :shade)

  if not reaches(palace, family, room) { return Amounts {} }
  sharers = Family.all.count(other => reaches(palace, other, room))
  yield = palace.rooms[room].yield
  Amounts {
    fruit: yield.fruit / sharers,
    water: yield.water / sharers,
    shade: yield.shade / sharers,
  }
}

// Adds up a family's shares of all the rooms.
pub fn harvest(palace: Palace, family: Family) -> Amounts {
  claim result.fruit == range_list(0, room_count).sum(room => portion(palace, family, room, :fruit))
  claim result.water == range_list(0, room_count).sum(room => portion(palace, family, room, :water))
  claim result.shade == range_list(0, room_count).sum(room => portion(palace, family, room, :shade))

  var total = Amounts {}
  for room in 0..room_count {
    invariant total.fruit == range_list(0, room).sum(done => portion(palace, family, done, :fruit))
    invariant total.water == range_list(0, room).sum(done => portion(palace, family, done, :water))
    invariant total.shade == range_list(0, room).sum(done => portion(palace, family, done, :shade))

    part = share(palace, family, room)
    total.fruit += part.fruit
    total.water += part.water
    total.shade += part.shade
  }

  total
}
