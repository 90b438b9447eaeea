fn setup_for(seed: u32) -> Setup {
  var rng = random.new(seed)
  generate(edit rng)
}

// How many shut doors lie between the courtyard and each room, by the best way.
fn doors_to_open(palace: Palace) -> Map<Room, Int> {
  var fewest = Map<Room, Int>()
  fewest[courtyard] = 0
  for _ in 0..room_count {
    for room, doors in copy fewest {
      for next in grid.neighbors(room).filter(other => palace.between(room, other) is not :wall) {
        through = doors + Int(palace.between(room, next) is :shut_door)
        fewest[next] = min(through, fewest.get(next) else through)
      }
    }
  }

  fewest
}

test "every room has a way in, and the throne room is at least five votes away" (seed: u32) {
  doors = doors_to_open(setup_for(seed).palace)
  expect doors.size == room_count and doors.get(throne_room) is some(count) and count >= 5
  expect doors.count((_, shut) => shut == 0) == 6
}

test "every family holds three rooms and wants two others" (seed: u32, family: Family) {
  setup = setup_for(seed)
  wanted = setup.wishes[Int(family)].wanted_rooms
  expect grid.all_rooms().count(room => setup.palace.is_held_by(room, family)) == 3
  expect wanted.size == 2 and not wanted.any(room => setup.palace.is_held_by(room, family))
}

test "no two rooms have the same name" (seed: u32) {
  expect Set.of(setup_for(seed).palace.rooms.map(room => room.place)).size == room_count
}

expect setup_for(1) == setup_for(1) and setup_for(1) != setup_for(2)
