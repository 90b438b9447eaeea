import ./samples { sample_palace }

expect find(sample_palace(), 15, 11) == [15, 16, 11]
expect find(sample_palace(), 16, 16) == [16]
expect find(sample_palace(), 16, 12) is none

test "a route is found whenever there is one, and it's as short as any" (seed: u32, from: Room) {
  palace = samples.random_doors(seed)
  var reached: List<Room> = [from]
  for steps in 0..room_count {
    for room in grid.all_rooms() {
      expect (find(palace, from, room) is some(route) and route.size <= steps + 1)
        == reached.has(room)
    }

    reached = grid.all_rooms()
      .filter(room => reached.any(near => near == room or palace.is_open(near, room)))
  }
}
