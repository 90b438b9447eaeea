// The council at dusk, and the dawn that follows it.
part of game

// Why the Speaker won't hear a motion, even though the palace could be changed that way.
pub type Ruling = not_on_her_map | shuts_her_away

// What a motion would do to a promise that she has kept.
pub type Warning = owed_again(Family, last_night: Int) | broken(Family)

// The record of one vote.
pub data Minutes { night: Int, vote: Vote, defection: Defection? = none, mover: Mover = :mapmaker }

// Favors are spent only when they tipped the family's vote, and she got her way.
pub fn Minutes.spends_favors_of(self, ballot: Ballot) -> Bool {
  match @mover {
    :mapmaker => @vote.is_carried() and ballot.relies_on_favors()
    :speaker(_, _) => not @vote.is_carried() and ballot.is_held_back_by_favors()
  }
}

pub fn Game.knows_barrier(self, a: Room, b: Room) -> Bool {
  @map[a] is :visited or @map[b] is :visited
}

pub fn Game.has_mapped(self, motion: Motion) -> Bool {
  match motion {
    :open(a, b) | :shut(a, b) => @knows_barrier(a, b)
    :grant(room, _) => @map[room] is not :unknown
  }
}

spec fn is_on_her_map(motion: Motion, map: [Mapping; room_count]) -> Bool {
  match motion {
    :open(a, b) | :shut(a, b) => [map[a], map[b]].has(:visited)
    :grant(room, _) => map[room] is :glimpsed | :visited
  }
}

spec fn would_shut_her_away(motion: Motion, game: Game) -> Bool {
  game.palace.after(motion) returns changed and not is_connected(changed, game.position, courtyard)
}

pub spec fn is_in_order(motion: Motion, game: Game) -> Bool {
  is_on_her_map(motion, game.map)
    and objection_to(motion, game.palace) is none
    and not would_shut_her_away(motion, game)
}

// Returns the palace as the motion would leave it, or fails if it's out of order.
fn Game.admit(self, motion: Motion) -> Palace {
  claim succeeds == is_in_order(motion, self)
  claim if succeeds {
    result == @palace.after(motion)
      and is_enacted(motion, @palace, result)
      and houses_every_family(result)
      and is_connected(result, @position, courtyard)
  }

  if not @has_mapped(motion) { fail Ruling.not_on_her_map }
  changed = @palace.after(motion)
  if route.find(changed, @position, courtyard) is none { fail Ruling.shuts_her_away }
  changed
}

fn Game.ballot(self, family: Family, changed: Palace) -> Ballot {
  Ballot {
    family,
    adults: @seats.of(family),
    tastes: @wishes_of(family).tastes,
    before: forage.harvest(@palace, family),
    after: forage.harvest(changed, family),
    favors: @relation(family).favors,
    pledge: @pledge_of(family).favors(),
  }
}

// Returns how the families would vote now, or fails with an Objection or a Ruling.
pub fn Game.forecast(self, motion: Motion) -> Vote {
  // Every motion that's in order is heard, and the reason that's given for refusing one is true.
  claim succeeds == is_in_order(motion, self)
  claim (fails Ruling.not_on_her_map) == not is_on_her_map(motion, @map)
  claim if fails Ruling.shuts_her_away { would_shut_her_away(motion, self) }
  claim if fails Objection(objection) { objection_to(motion, @palace) == some(objection) }

  claim if succeeds {
    result.motion == motion and result.ballots.size == family_count and every family: Family {
      result.ballots[Int(family)].family == family
        and result.ballots[Int(family)].adults == @seats.of(family)
    }
  }

  // Each family compares its own harvest now with what the motion would leave it.
  claim if succeeds {
    every ballot in result.ballots {
      ballot.before == forage.harvest(@palace, ballot.family)
        and ballot.after == forage.harvest(@palace.after(motion), ballot.family)
        and ballot.tastes == @wishes[Int(ballot.family)].tastes
        and ballot.favors == @relations[Int(ballot.family)].favors
        and ballot.pledge == @pledge_of(ballot.family).favors()
    }
  }

  // These are the numbers that the rules page gives.
  claim if succeeds {
    result.ballots.sum(ballot => ballot.adults) == 25
      and result.needed() == if vote.opens_throne_room(motion) { 17 } else { 13 }
  }

  changed = @admit(motion)
  Vote { motion, ballots: Family.all.map(family => @ballot(family, changed)) }
}

// Says that she has kept her promise to the family, and that the motion would leave it with no room
// that it wants.
spec fn would_dispossess(motion: Motion, family: Family, game: Game) -> Bool {
  is_in_order(motion, game)
    and game.pledge_of(family) is :kept
    and game.palace.after(motion) returns changed
    and every room in game.wishes[Int(family)].wanted_rooms {
      changed.rooms[room].holder != some(family)
    }
}

// Warns of a motion that's in order, and would take the last wanted room from a family that has
// pledged. A motion takes at most one room, so there's at most one such family.
pub fn Game.warning_for(self, motion: Motion) -> Warning? {
  claim every each: Family {
    would_dispossess(motion, each, self) == match result {
      some(:owed_again(warned, _)) | some(:broken(warned)) => warned == each
      none => false
    }
  }

  claim if result is some(:owed_again(warned, night)) {
    @relation(warned).promised_by == some(night) and night > @day
  }

  claim if result is some(:broken(warned)) {
    @relation(warned).promised_by is some(night) and night <= @day
  }

  :grant(room, _) = motion else return none
  family = try @palace.rooms[room].holder
  last_night = try @relation(family).promised_by
  changed = @admit(motion) catch _ { return none }
  wanted = @wishes_of(family).wanted_rooms
  if not wanted.has(room) or wanted.any(each => changed.is_held_by(each, family)) { return none }
  if @day < last_night { :owed_again(family, last_night) } else { :broken(family) }
}

// Says that the warning names just the promise that was kept at dusk and isn't at dawn, if there is
// one, and tells what became of it.
spec fn has_come_true(warning: Warning?, dusk: Game, dawn: Game) -> Bool {
  every family: Family {
    was_kept = dusk.pledge_of(family) is :kept
    match warning {
      some(:owed_again(warned, night)) if warned == family =>
        was_kept and dawn.pledge_of(family) == :promised(night)
      some(:broken(warned)) if warned == family => was_kept and dawn.pledge_of(family) is :broken
      else => not was_kept or dawn.pledge_of(family) is :kept
    }
  }
}

// Puts a motion to the vote and ends the day, or fails as `forecast` or `sleep` does.
pub fn Game.propose(edit self, motion: Motion) -> Minutes {
  claim succeeds == (is_in_order(motion, old self) and not is_motion_due(old self))
  claim if fails { identical(self, old self) }
  claim if succeeds { has_dawned(old self, self) and @position == old @position }
  claim if succeeds {
    result.vote == (old self).forecast(motion)
      and result.night == old @day
      and result.mover is :mapmaker
  }

  claim if succeeds and result.vote.is_carried() { is_enacted(motion, old @palace, @palace) }
  claim if succeeds and not result.vote.is_carried() {
    @palace == old @palace and @seats == old @seats and every family: Family {
      @relation(family).favors == (old self).relation(family).favors
    }
  }

  // The adult that moves is the right one, and is the one in the minutes.
  claim if succeeds {
    if result.vote.is_carried() {
      follows_fortune(result.vote, result.defection, old @seats, @seats)
    } else {
      result.defection is none
    }
  }

  // A family's favors are all spent if they tipped its vote, and are otherwise all kept.
  claim if succeeds and result.vote.is_carried() {
    every family: Family {
      is_spent = result.vote.ballots[Int(family)].relies_on_favors()
      @relation(family).favors == if is_spent { 0 } else { (old self).relation(family).favors }
    }
  }

  // No kept promise is undone without a warning, and no warning is a false alarm.
  claim if succeeds and result.vote.is_carried() {
    has_come_true((old self).warning_for(motion), old self, self)
  }

  if @due_motion() is not none { fail OutOfTurn.speaker_first }
  held = @forecast(motion)
  @agenda = :clear  // Any notice has lapsed.
  minutes = @settle(held, :mapmaker)
  @begin_day()
  minutes
}

// Does all that follows from a vote, whether on her motion or a Speaker's, and returns its record.
fn Game.settle(edit self, take held: Vote, mover: Mover) -> Minutes {
  proved require @agenda is not :notice(_) and is_in_order(held.motion, self)
  proved require held.ballots.size == family_count
  proved require every family: Family { held.ballots[Int(family)].family == family }
  claim succeeds

  var minutes = Minutes { night: @day, vote: held, mover }
  if minutes.vote.is_carried() {
    @palace = @admit(minutes.vote.motion)
    minutes.defection = @seats.follow_fortune(minutes.vote)
  }

  for at, ballot in minutes.vote.ballots {
    invariant every i in 0..family_count {
      is_spent = i < at and minutes.spends_favors_of(minutes.vote.ballots[i])
      @relations[i].favors == if is_spent { 0 } else { (old @relations)[i].favors }
    }

    if minutes.spends_favors_of(ballot) { @relations[Int(ballot.family)].favors = 0 }
  }

  minutes
}

// Says that the next day has begun, with all its daylight, a new Speaker, any notice and the
// peddler's gift.
spec fn has_dawned(before: Game, after: Game) -> Bool {
  var lying = before.loose_gifts
  lying[courtyard] = lying[courtyard] else Gift.all[after.day % gift_kinds]
  after.day == before.day + 1
    and after.hours == 10
    and has_right_notice(after)
    and has_looked_around(before, after)
    and has_picked_up(lying, before, after)
}

// Passes the night with no motion of hers, or fails if the Speaker's has yet to be heard.
pub fn Game.sleep(edit self) {
  claim succeeds == not is_motion_due(old self)
  claim if fails { identical(self, old self) } else { has_dawned(old self, self) }

  if @due_motion() is not none { fail OutOfTurn.speaker_first }
  @begin_day()
}

// A peddler leaves a gift in the courtyard if there's none there, so she can never run out of
// things to bargain with.
fn Game.begin_day(edit self) {
  claim has_dawned(old self, self)

  @day += 1
  @hours = daylight_hours
  if @loose_gifts[courtyard] is none { @loose_gifts[courtyard] = Gift.all[@day % gift_kinds] }
  @look_around()
  @agenda = if @speakers_choice() is some(motion) { :notice(motion) } else { :clear }
}
