// The Royal Surveyor, whose record the mapmaker tries to beat. He plays by her rules, and knows the
// palace in advance, but he has only one idea: to buy the next door with gifts.
import ./family { Family, Gift }
import ./game { Game }
import ./grid { Direction, Room, courtyard, room_count, throne_room }
import ./palace { Motion, Palace }
import ./route
import ./vote { Ballot, Vote }

// Plays the game to its end, and returns it.
pub fn finish(take game: Game) -> Game {
  require not game.speakers_may_move

  while not game.is_won() { take_turn(edit game) }
  game
}

fn take_turn(edit game: Game) {
  doors = next_doors(game)
  if doors.is_empty() { return head_for(edit game, [throne_room]) }

  votes = doors
    .filter(((near, far)) => game.knows_barrier(near, far))
    .map(((near, far)) => forecast(game, :open(near, far)))
  cheapest = votes.min_by(vote => holdouts(vote).sum(ballot => 1 - ballot.total()))
    else return head_for(edit game, doors.map(((near, _)) => near))

  if cheapest.is_carried() {
    _ = game.propose(cheapest.motion) catch _ { panic("a motion with a forecast is in order") }
  } else {
    lobby(edit game, holdouts(cheapest).map(ballot => ballot.family))
  }
}

fn forecast(game: Game, opening: Motion) -> Vote {
  game.forecast(opening) catch _ { panic("opening a shut door on the map is always in order") }
}

fn sleep(edit game: Game) {
  game.sleep() catch _ { panic("he faces no Speakers' motions") }
}

// The shut doors that would bring him a vote nearer to the throne, each with his side first.
fn next_doors(game: Game) -> List<(Room, Room)> {
  left = doors_left(game.palace)
  grid.all_rooms()
    .filter(near => route.find(game.palace, game.position, near) is not none)
    .flat_map(near => grid.neighbors(near).map(far => (near, far)))
    .filter(
      ((near, far)) => game.palace.between(near, far) is :shut_door and left[far] < left[near]
    )
}

// The fewest shut doors between each room and the throne room.
fn doors_left(palace: Palace) -> [Int; room_count] {
  var left = [room_count; room_count]
  left[throne_room] = 0
  doors = grid.adjoining_pairs().filter(((a, b)) => palace.between(a, b) is not :wall)
  for _ in 0..room_count {
    for (a, b) in doors {
      cost = Int(not palace.is_open(a, b))
      left[a] = min(left[a], left[b] + cost)
      left[b] = min(left[b], left[a] + cost)
    }
  }

  left
}

// The least reluctant families whose votes would carry the motion.
fn holdouts(vote: Vote) -> List<Ballot> {
  var missing = vote.needed() - vote.count(:aye), chosen = List<Ballot>()
  for ballot in vote.ballots.sorted_by(each => -each.total()) {
    if missing > 0 and ballot.family_vote() is not :aye {
      chosen.push(ballot)
      missing -= ballot.adults
    }
  }

  chosen
}

fn lobby(edit game: Game, families: [Family]) {
  carried = Gift.all.filter(gift => game.satchel[Int(gift)] > 0)
  if carried.is_empty() {
    return head_for(edit game, grid.all_rooms().filter(room => game.loose_gifts[room] is not none))
  }

  if game.host_of(game.position) is some(host) and families.has(host) {
    best_first = carried.sorted_by(gift => -game.favors_for(host, gift))
    _ = game.give(best_first[0]) catch _ { panic("he has the gift, and someone to give it to") }
  } else {
    haunts =
      grid.all_rooms().filter(room => game.host_of(room) is some(host) and families.has(host))
    head_for(edit game, haunts)
  }
}

// Takes a step toward the nearest of these rooms. If they're all shut away, he goes to wait in the
// courtyard for the next Speaker and the next gift.
fn head_for(edit game: Game, rooms: [Room]) {
  routes = rooms.filter_map(room => route.find(game.palace, game.position, room))
  way_back =
    route.find(game.palace, game.position, courtyard) else panic("there's always a way back")
  way = routes.min_by(each => each.size) else way_back
  [here, next, ..] = way else return sleep(edit game)
  if game.hours_to_enter(next) > game.hours { return sleep(edit game) }

  direction = Direction.all.first_where(each => grid.neighbor(here, each) == some(next))
    else panic("a route's rooms are side by side")
  game.walk(direction) catch _ { panic("the door is open, and there's time") }
}
