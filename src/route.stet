// Finding a way through the open doors.
import ./grid { Room, room_count }
import ./palace { Palace }

// Says that `route` lists the rooms of a walk from one room to another, through open doors.
pub spec fn leads(palace: Palace, route: [Room], from: Room, to: Room) -> Bool {
  route.size > 0
    and route[0] == from
    and route[route.size - 1] == to
    and every i in 1..route.size { palace.is_open(route[i - 1], route[i]) }
}

// Returns a route with the fewest steps, including both its ends.
pub fn find(palace: Palace, from: Room, to: Room) -> List<Room>? {
  claim if result is some(route) { leads(palace, route, from, to) }

  var is_seen = [false; room_count], routes: List<List<Room>> = [[from]], at = 0
  is_seen[from] = true
  while at < routes.size {
    invariant every route in routes {
      route.size > 0 and leads(palace, route, from, route[route.size - 1])
    }

    route = routes[at]
    end = route[route.size - 1]
    if end == to { return route }

    for next in grid.neighbors(end) {
      if palace.is_open(end, next) and not is_seen[next] {
        is_seen[next] = true
        routes.push(route + [next])
      }
    }

    at += 1
  }

  none
}

// Unlike a list in code, this may be of any length.
spec data Walk { rooms: List<Room> }

pub spec fn is_connected(palace: Palace, from: Room, to: Room) -> Bool {
  any walk: Walk { leads(palace, walk.rooms, from, to) }
}

proof fn walk_connects(palace: Palace, walk: Walk, from: Room, to: Room) {
  require leads(palace, walk.rooms, from, to)

  claim is_connected(palace, from, to)
}

pub proof fn route_connects(palace: Palace, route: [Room], from: Room, to: Room) {
  require leads(palace, route, from, to)

  claim is_connected(palace, from, to)
}

// Doors work both ways, so a step never loses the way back.
pub proof fn can_step_back(palace: Palace, from: Room, next: Room, to: Room) {
  require is_connected(palace, from, to), palace.is_open(from, next)

  claim is_connected(palace, next, to)

  prove palace.is_open(next, from)
  prove every walk: Walk {
    if leads(palace, walk.rooms, from, to) { is_connected(palace, next, to) }
  } by {
    walk_connects(palace, Walk { rooms: [next] + walk.rooms }, next, to)
  }
}
