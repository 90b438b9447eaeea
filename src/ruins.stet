// Makes a palace from a random generator.
//
// The rooms are dealt into wards, from the courtyard inward. A door joins only rooms of the same
// ward or of successive ones, and those between wards start shut, so each ward costs a vote.
import random { Rng }
import ./family { Amounts, Family, Gift, Resource, Wishes, family_count }
import ./game { Setup }
import ./grid { Room, courtyard, room_count, throne_room }
import ./palace { Barrier, Chamber, Palace }
import ./place { Place }
import ./route { has_way_in, is_way_in }
import ./seats { Seats, seat_count }

// The first ward has the courtyard, and the last is the throne room.
const ward_sizes = [6, 4, 3, 3, 3, 1]
const rooms_per_family = 3
const fewest_adults = 3
const loose_gift_count = 8

pub fn generate(edit rng: Rng) -> Setup {
  claim has_way_in(result.palace)

  var palace = build_walls(edit rng)
  while not is_one_building(palace) { palace = build_walls(edit rng) }
  furnish(edit palace, edit rng)
  for index, room in rng.sample(ordinary_rooms(), family_count * rooms_per_family) {
    palace.rooms[room].holder = Family.all[index % family_count]
  }

  Setup {
    wishes: choose_wishes(palace, edit rng),
    palace,
    seats: deal_seats(edit rng),
    loose_gifts: scatter_gifts(edit rng),
  }
}

fn ordinary_rooms() -> List<Room> {
  grid.all_rooms().filter(room => room != courtyard and room != throne_room)
}

fn assign_wards(edit rng: Rng) -> [Int; room_count] {
  var depths = List<(Int, Room)>()
  for room in ordinary_rooms() {
    depths.push((4 * grid.distance(room, courtyard) + rng.below(7), room))
  }

  var inward: List<Room> = [courtyard]
  for (_, room) in depths.sorted() { inward.push(room) }
  inward.push(throne_room)

  var wards = [0; room_count], dealt = 0
  for ward, size in ward_sizes {
    for room in inward[dealt..dealt + size] { wards[room] = ward }
    dealt += size
  }

  wards
}

fn build_walls(edit rng: Rng) -> Palace {
  wards = assign_wards(edit rng)
  var palace = Palace {}
  for (a, b) in grid.adjoining_pairs() {
    barrier: Barrier = match (wards[a] - wards[b]).abs() {
      0 => :open_door
      1 if rng.chance(0.7) => :shut_door
      else => :wall
    }

    palace.set_between(a, b, barrier)
  }

  palace
}

// True if she can walk all of the first ward now, and could reach every room by opening doors.
fn is_one_building(palace: Palace) -> Bool {
  claim if result { has_way_in(palace) }

  var opened = palace
  for (a, b) in grid.adjoining_pairs() {
    invariant every x: Room, y: Room {
      if opened.is_open(x, y) { palace.between(x, y) is not :wall }
    }

    if palace.between(a, b) is :shut_door { opened.set_between(a, b, :open_door) }
  }

  prove grid.all_rooms()[throne_room] == throne_room
  grid.all_rooms().all(room => route.find(opened, courtyard, room) is not none)
    and grid.all_rooms().count(room => route.find(palace, courtyard, room) is not none)
      == ward_sizes[0]
}

fn furnish(edit palace: Palace, edit rng: Rng) {
  var places = Place.all.filter(place => place.rich_in is not none)
  rng.shuffle(edit places)
  for index, room in ordinary_rooms() {
    palace.rooms[room].place = places[index]
    for resource in Resource.all {
      if places[index].rich_in == some(resource) {
        palace.rooms[room].yield.set(resource, rng.between(6, 9))
      } else if rng.chance(0.35) {
        palace.rooms[room].yield.set(resource, rng.between(2, 4))
      }
    }
  }

  palace.rooms[courtyard].place = :courtyard
  palace.rooms[throne_room].place = :throne_room
  palace.rooms[throne_room].yield = Amounts { fruit: 4 }
}

// A family wants the two rooms that suit its tastes best, of those that other families hold.
fn choose_wishes(palace: Palace, edit rng: Rng) -> [Wishes; family_count] {
  var wishes = [Wishes { tastes: Amounts {}, wanted_rooms: [], favorite: :mirror }; family_count]
  for index, favorite in rng.sample(Gift.all, family_count) {
    weights = rng.sample([1, 2, 3], 3)
    tastes = Amounts { fruit: weights[0], water: weights[1], shade: weights[2] }
    best_first = grid.all_rooms()
      .filter(room => palace.rooms[room].holder is some(holder) and holder != Family.all[index])
      .sorted_by(
        room => -Resource.all.sum(each => tastes.get(each) * palace.rooms[room].yield.get(each))
      )
    wishes[index] = Wishes { tastes, wanted_rooms: best_first[..2], favorite }
  }

  wishes
}

fn deal_seats(edit rng: Rng) -> Seats {
  var adults = [fewest_adults; family_count]
  for _ in fewest_adults * family_count..seat_count { adults[rng.below(family_count)] += 1 }
  Seats.new(adults)
}

fn scatter_gifts(edit rng: Rng) -> [Gift?; room_count] {
  var gifts: [Gift?; room_count] = [none; room_count]
  for index, room in rng.sample(ordinary_rooms(), loose_gift_count) {
    gifts[room] = Gift.all[index % Gift.all.size]
  }

  gifts
}
