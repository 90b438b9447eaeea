// Gifts and pledges, which are how a family comes to owe her favors.
part of game

pub const gift_favors = 3
pub const favorite_gift_favors = 7
pub const pledge_favors = 5

// How many councils she has in which to keep a promise, counting that day's.
pub const nights_to_keep_promise = 3

pub type Pledge = unasked | promised(last_night: Int) | kept | broken

pub type Rebuff = nobody_here | not_carried | already_pledged | promised_to(Family)

pub fn Game.holds_wanted_room(self, family: Family) -> Bool {
  @wishes_of(family).wanted_rooms.any(room => @palace.is_held_by(room, family))
}

// This follows from who holds the rooms now. So she can mend a broken promise, and she can break
// one that she had kept.
pub fn Game.pledge_of(self, family: Family) -> Pledge {
  last_night = @relation(family).promised_by else return :unasked
  if @holds_wanted_room(family) { return :kept }
  if @day <= last_night { :promised(last_night) } else { :broken }
}

// What it adds to every vote.
pub fn Pledge.favors(self) -> Int {
  match self {
    :unasked => 0
    :promised(_) | :kept => pledge_favors
    :broken => -pledge_favors
  }
}

pub fn Game.goodwill(self, family: Family) -> Int {
  @relation(family).favors + @pledge_of(family).favors()
}

pub fn Game.favors_for(self, family: Family, gift: Gift) -> Int {
  if gift == @wishes_of(family).favorite { favorite_gift_favors } else { gift_favors }
}

// Hands a gift to the family that she's with, and returns that family, or fails with a Rebuff.
pub fn Game.give(edit self, gift: Gift) -> Family {
  claim succeeds == (@host_of(@position) is not none and (old @satchel)[Int(gift)] > 0)
  claim if succeeds {
    @satchel[Int(gift)] == (old @satchel)[Int(gift)] - 1
      and @relation(result).favors == (old self).relation(result).favors + @favors_for(result, gift)
  }

  claim if fails { identical(self, old self) }
  claim @palace == old @palace

  family = @host_of(@position) else fail Rebuff.nobody_here
  if @satchel[Int(gift)] == 0 { fail Rebuff.not_carried }
  @satchel[Int(gift)] -= 1
  @relations[Int(family)].favors += @favors_for(family, gift)
  family
}

// The last night on which she could keep a promise that she made today.
pub fn Game.promise_deadline(self) -> Int { @day + nights_to_keep_promise - 1 }

// Nobody takes her word while another family is still waiting on it.
pub fn Game.pledge_rebuff(self, family: Family) -> Rebuff? {
  if @pledge_of(family) is not :unasked { return :already_pledged }
  if @holds_wanted_room(family) { return none }
  waiting = try Family.all.first_where(other => @pledge_of(other) is :promised(_))
  :promised_to(waiting)
}

// Collects the pledge of the family that she's with, and returns that family, or fails with a
// Rebuff.
pub fn Game.collect_pledge(edit self) -> Family {
  claim if succeeds { @pledge_of(result).favors() == pledge_favors }
  claim if fails { identical(self, old self) }
  claim @palace == old @palace

  family = @host_of(@position) else fail Rebuff.nobody_here
  if @pledge_rebuff(family) is some(rebuff) { fail rebuff }
  @relations[Int(family)].promised_by = @promise_deadline()
  family
}
