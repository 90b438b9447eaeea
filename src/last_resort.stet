// Proves that she can't spoil a game, by giving a way to win from wherever she has got to. It's far
// too slow to be a strategy, and the program never calls it.
//
// For each shut door, she goes to look at it, returns to the courtyard, and passes the peddler's
// gifts on to the Speakers until every family owes her more than the door would cost it. Whenever
// a Speaker's motion comes up, she sits through it in silence and starts again. The Speakers run
// out of doors and rooms in the end.
import ./family { Family, Gift, family_count }
import ./game { Game, is_motion_due, pledge_favors }
import ./grid { Direction, Room, courtyard, throne_room }
import ./palace { Palace, is_enacted }
import ./route { is_way_in, leads }
import ./vote

// `win` is proved never to fail, and its helpers to fail only when a Speaker's motion is due.
type Stuck {}

// Game claims that there's always such a `way`.
pub fn win(edit game: Game, way: [Room]) {
  proved require is_way_in(game.palace, way)
  claim terminates
  claim succeeds and game.position == throne_room and game.is_won()

  loop {
    decreases game.unvoted.size

    attempt(edit game, way) catch _ {
      _ = game.hear_speaker(:silent)
      game.sleep()
      continue
    }

    return
  }
}

fn attempt(edit game: Game, way: [Room]) {
  proved require is_way_in(game.palace, way)
  claim game.unvoted == (old game).unvoted and is_way_in(game.palace, way)
  claim if succeeds { game.position == throne_room } else { is_motion_due(game) }

  for at in 1..way.size {
    invariant game.unvoted == (old game).unvoted and is_way_in(game.palace, way)

    // Buying a door never shuts one that she has already passed.
    invariant every i in 1..at { game.palace.is_open(way[i - 1], way[i]) }

    if not game.palace.is_open(way[at - 1], way[at]) {
      go_to_courtyard(edit game)
      follow(edit game, way[..at], way[at - 1])
      go_to_courtyard(edit game)
      buy_door(edit game, way[at - 1], way[at])
    }
  }

  go_to_courtyard(edit game)
  follow(edit game, way, throne_room)
}

spec fn has_lost_no_ground(before: Game, after: Game) -> Bool {
  after.palace == before.palace
    and after.wishes == before.wishes
    and after.unvoted == before.unvoted
    and every room: Room {
      if before.map[room] is :visited { after.map[room] is :visited }
    }
}

fn go_to_courtyard(edit game: Game) {
  claim if succeeds { game.position == courtyard } else { is_motion_due(game) }
  claim has_lost_no_ground(old game, game)

  way_back = route.find(game.palace, game.position, courtyard) else fail Stuck {}
  follow(edit game, way_back, courtyard)
}

// She sleeps in every room, so that there's always daylight for the next step.
fn follow(edit game: Game, rooms: [Room], end: Room) {
  proved require leads(game.palace, rooms, game.position, end)
  claim if succeeds {
    game.position == end and game.map[end] is :visited
  } else {
    is_motion_due(game)
  }

  claim has_lost_no_ground(old game, game)

  game.sleep()
  for at in 1..rooms.size {
    invariant game.position == rooms[at - 1] and game.map[game.position] is :visited
    invariant game.hours >= 2 and has_lost_no_ground(old game, game)

    game.walk(direction_to(game.position, rooms[at]))
    game.sleep()
  }
}

fn direction_to(here: Room, next: Room) -> Direction {
  claim if grid.distance(here, next) == 1 { grid.neighbor(here, result) == some(next) }

  if next == here + 1 { return :east }
  if next == here - 1 { return :west }
  if next < here { :north } else { :south }
}

fn buy_door(edit game: Game, near: Room, far: Room) {
  proved require game.position == courtyard and game.map[near] is :visited
  proved require game.palace.between(near, far) is :shut_door
  claim game.unvoted == (old game).unvoted
  claim if succeeds { is_enacted(:open(near, far), (old game).palace, game.palace) }
  claim if fails { is_motion_due(game) and game.palace == (old game).palace }

  ballots = game.forecast(:open(near, far)).ballots
  loser = ballots.min_by(ballot => ballot.gain()) else fail Stuck {}

  // This is enough even for a family to which she has broken her word.
  earn_favors(edit game, pledge_favors + 1 - loser.gain())
  bought = game.forecast(:open(near, far))
  prove every i in 0..family_count { bought.ballots[i].family_vote() is :aye }
  proof vote.carries_if_unanimous(bought)
  _ = game.propose(:open(near, far))
}

fn earn_favors(edit game: Game, wanted: Int) {
  proved require game.position == courtyard
  claim game.position == courtyard and has_lost_no_ground(old game, game)
  claim succeeds or is_motion_due(game)
  claim fails or every family: Family { game.relation(family).favors >= wanted }

  for earned in 0..wanted {
    invariant every family: Family { game.relation(family).favors >= earned }

    court_every_speaker(edit game)
  }
}

fn court_every_speaker(edit game: Game) {
  proved require game.position == courtyard
  claim game.position == courtyard and has_lost_no_ground(old game, game)
  claim succeeds or is_motion_due(game)
  claim fails or every family: Family {
    game.relation(family).favors > (old game).relation(family).favors
  }

  for days in 0..family_count {
    invariant game.day == (old game).day + days
    invariant every family: Family {
      has_spoken = (Int(family) - (old game).day).floor_mod(family_count) < days
      game.relation(family).favors >= (old game).relation(family).favors + Int(has_spoken)
    }

    court_next_speaker(edit game)
  }
}

fn court_next_speaker(edit game: Game) {
  proved require game.position == courtyard
  claim game.position == courtyard and has_lost_no_ground(old game, game)
  claim succeeds or is_motion_due(game)
  claim fails or game.day == (old game).day + 1
  claim fails or every family: Family {
    game.relation(family).favors
      >= (old game).relation(family).favors + Int(family == game.speaker())
  }

  game.sleep()
  gift = Gift.all.first_where(each => game.satchel[Int(each)] > 0) else fail Stuck {}
  _ = game.give(gift)
}
