// Finding a way through the open doors.
import ./grid { Room, courtyard, room_count, throne_room }
import ./palace { Palace }

// Says that `route` lists the rooms of a walk from one room to another, through open doors.
pub spec fn leads(palace: Palace, route: [Room], from: Room, to: Room) -> Bool {
  route.size > 0
    and route[0] == from
    and route[route.size - 1] == to
    and every i in 1..route.size { palace.is_open(route[i - 1], route[i]) }
}

// Returns a route with the fewest steps, including both its ends.
pub fn find(palace: Palace, from: Room, to: Room) -> List<Room>? {
  claim if result is some(route) { leads(palace, route, from, to) }
  claim terminates
  claim if result is none { not is_connected(palace, from, to) }

  var is_seen = [false; room_count], routes: List<List<Room>> = [[from]], at = 0
  spec var is_tried = [false; room_count]
  is_seen[from] = true
  while at < routes.size {
    decreases is_seen.count(seen => not seen) + routes.size - at
    invariant every route in routes {
      route.size > 0 and leads(palace, route, from, route[route.size - 1])
    }

    // Each room that's been seen ends a route, and those before `at` have had all their doors
    // tried.
    invariant is_seen[from]
    invariant every room: Room {
      if is_seen[room] {
        any route in routes { route[route.size - 1] == room }
      }
    }

    invariant every i in 0..at { is_tried[routes[i][routes[i].size - 1]] }
    invariant not is_tried[to] and opens_only_onto(palace, is_tried, is_seen)

    route = routes[at]
    end = route[route.size - 1]
    if end == to { return route }

    spec most_routes = is_seen.count(seen => not seen) + routes.size
    for next in grid.neighbors(end) {
      invariant is_seen.count(seen => not seen) + routes.size == most_routes

      if palace.is_open(end, next) and not is_seen[next] {
        is_seen[next] = true
        routes.push(route + [next])
      }
    }

    prove every next: Room {
      if palace.is_open(end, next) { is_seen[next] }
    }

    spec is_tried[end] = true
    at += 1
  }

  proof no_way_out(palace, is_seen, from, to)
  none
}

// Unlike a list in code, this may be of any length.
spec data Walk { rooms: List<Room> }

pub spec fn is_connected(palace: Palace, from: Room, to: Room) -> Bool {
  any walk: Walk { leads(palace, walk.rooms, from, to) }
}

// Says that `way` would lead from the courtyard to the throne room if all its doors were open.
pub spec fn is_way_in(palace: Palace, way: [Room]) -> Bool {
  way.size > 0
    and way[0] == courtyard
    and way[way.size - 1] == throne_room
    and every i in 1..way.size { palace.between(way[i - 1], way[i]) is not :wall }
}

pub spec fn has_way_in(palace: Palace) -> Bool {
  any way: List<Room> { is_way_in(palace, way) }
}

proof fn walk_connects(palace: Palace, walk: Walk, from: Room, to: Room) {
  require leads(palace, walk.rooms, from, to)

  claim is_connected(palace, from, to)
}

pub proof fn route_connects(palace: Palace, route: [Room], from: Room, to: Room) {
  require leads(palace, route, from, to)

  claim is_connected(palace, from, to)
}

// Doors work both ways, so a step never loses the way back.
pub proof fn can_step_back(palace: Palace, from: Room, next: Room, to: Room) {
  require is_connected(palace, from, to), palace.is_open(from, next)

  claim is_connected(palace, next, to)

  prove every walk: Walk {
    if leads(palace, walk.rooms, from, to) { is_connected(palace, next, to) }
  } by {
    walk_connects(palace, Walk { rooms: [next] + walk.rooms }, next, to)
  }
}

type RoomSet = [Bool; room_count]

// Says that every open door of a room in `inner` leads to a room in `outer`.
spec fn opens_only_onto(palace: Palace, inner: RoomSet, outer: RoomSet) -> Bool {
  every room: Room, next: Room {
    if inner[room] and palace.is_open(room, next) { outer[next] }
  }
}

proof fn stays_inside(palace: Palace, is_inside: RoomSet, route: [Room], from: Room, to: Room) {
  require opens_only_onto(palace, is_inside, is_inside),
    is_inside[from],
    leads(palace, route, from, to)

  claim is_inside[to]

  if route.size > 1 {
    stays_inside(palace, is_inside, route[..route.size - 1], from, route[route.size - 2])
  }
}

proof fn no_way_out(palace: Palace, is_inside: RoomSet, from: Room, to: Room) {
  require opens_only_onto(palace, is_inside, is_inside), is_inside[from], not is_inside[to]

  claim not is_connected(palace, from, to)

  prove every walk: Walk {
    if leads(palace, walk.rooms, from, to) { is_inside[to] }
  } by {
    stays_inside(palace, is_inside, walk.rooms, from, to)
  }
}
