// Gifts and pledges, which are how a family comes to owe her favors.
part of game

pub const gift_favors = 3
pub const favorite_gift_favors = 7
pub const pledge_favors = 5

// How many councils she has in which to keep a promise, counting that day's.
pub const nights_to_keep_promise = 3

pub type Pledge = unasked | promised(last_night: Int) | kept | broken

pub type Rebuff = nobody_here | not_carried | already_pledged | promised_to(Family)

pub fn Game.holds_wanted_room(self, family: Family) -> Bool {
  @wishes_of(family).wanted_rooms.any(room => @palace.is_held_by(room, family))
}

// This follows from who holds the rooms now. So she can mend a broken promise, and she can break
// one that she had kept.
pub fn Game.pledge_of(self, family: Family) -> Pledge {
  spec is_delivered = any room in @wishes[Int(family)].wanted_rooms {
    @palace.rooms[room].holder == some(family)
  }

  spec deadline = @relations[Int(family)].promised_by
  claim match result {
    :unasked => deadline is none
    :promised(night) => deadline == some(night) and @day <= night and not is_delivered
    :kept => deadline is not none and is_delivered
    :broken => deadline is some(night) and night < @day and not is_delivered
  }

  last_night = @relation(family).promised_by else return :unasked
  if @holds_wanted_room(family) { return :kept }
  if @day <= last_night { :promised(last_night) } else { :broken }
}

// What it adds to the vote on a motion of hers.
pub fn Pledge.favors(self) -> Int {
  claim result == 5 * Int(self is :promised(_) | :kept) - 5 * Int(self is :broken)

  match self {
    :unasked => 0
    :promised(_) | :kept => pledge_favors
    :broken => -pledge_favors
  }
}

pub fn Game.goodwill(self, family: Family) -> Int {
  @relation(family).favors + @pledge_of(family).favors()
}

pub fn Game.favors_for(self, family: Family, gift: Gift) -> Int {
  claim result == if gift == @wishes[Int(family)].favorite { 7 } else { 3 }

  if gift == @wishes_of(family).favorite { favorite_gift_favors } else { gift_favors }
}

spec fn has_found_nothing(before: Game, after: Game) -> Bool {
  after.map == before.map and after.loose_gifts == before.loose_gifts and every family: Family {
    after.relation(family).is_met == before.relation(family).is_met
  }
}

// Hands a gift to the family that she's with, and returns that family, or fails with a Rebuff.
pub fn Game.give(edit self, gift: Gift) -> Family {
  claim succeeds == (@host_of(@position) is not none and (old @satchel)[Int(gift)] > 0)
  claim if succeeds { @host_of(@position) == some(result) }
  claim if succeeds {
    every kind: Gift {
      @satchel[Int(kind)] == (old @satchel)[Int(kind)] - Int(kind == gift)
    }
  }

  claim if succeeds {
    every each: Family {
      earned = if each == result { @favors_for(result, gift) } else { 0 }
      @relation(each).favors == (old self).relation(each).favors + earned
    }
  }

  claim has_found_nothing(old self, self)
  claim if fails rebuff {
    rebuff == if @host_of(@position) is none { Rebuff.nobody_here } else { Rebuff.not_carried }
  }

  claim if fails { identical(self, old self) }

  family = @host_of(@position) else fail Rebuff.nobody_here
  if @satchel[Int(gift)] == 0 { fail Rebuff.not_carried }
  @satchel[Int(gift)] -= 1
  @relations[Int(family)].favors += @favors_for(family, gift)
  family
}

// The last night on which she could keep a promise that she made today.
pub fn Game.promise_deadline(self) -> Int { @day + nights_to_keep_promise - 1 }

spec fn will_pledge(family: Family, game: Game) -> Bool {
  is_anyone_waiting = any other: Family { game.pledge_of(other) is :promised(_) }
  game.pledge_of(family) is :unasked and (game.holds_wanted_room(family) or not is_anyone_waiting)
}

// Nobody takes her word while another family is still waiting on it.
pub fn Game.pledge_rebuff(self, family: Family) -> Rebuff? {
  if @pledge_of(family) is not :unasked { return :already_pledged }
  if @holds_wanted_room(family) { return none }
  waiting = try Family.all.first_where(other => @pledge_of(other) is :promised(_))
  :promised_to(waiting)
}

// Collects the pledge of the family that she's with, and returns that family, or fails with a
// Rebuff.
pub fn Game.collect_pledge(edit self) -> Family {
  claim succeeds == (@host_of(@position) is some(host) and will_pledge(host, old self))
  claim if succeeds { @host_of(@position) == some(result) }
  claim if succeeds { @pledge_of(result).favors() == pledge_favors }

  // She has tonight and two more nights, and her other promises stand as they were.
  claim if succeeds {
    @relation(result).promised_by is some(night) and night == @day + 2 and every other: Family {
      other == result or @relation(other).promised_by == (old self).relation(other).promised_by
    }
  }

  claim has_found_nothing(old self, self) and @satchel == old @satchel
  claim if fails { identical(self, old self) }

  family = @host_of(@position) else fail Rebuff.nobody_here
  if @pledge_rebuff(family) is some(rebuff) { fail rebuff }
  @relations[Int(family)].promised_by = @promise_deadline()
  family
}
