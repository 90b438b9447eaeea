// Walking the halls by day.
part of game

pub type Obstacle = wall | shut_door | too_dark

// Monkeys pester her for an extra hour in their own rooms, unless they owe her something.
pub fn Game.hours_to_enter(self, room: Room) -> Int {
  spec is_pestered = any family: Family {
    @palace.rooms[room].holder == some(family)
      and @relations[Int(family)].favors + @pledge_of(family).favors() < 1
  }

  claim result == 1 + Int(is_pestered)

  if @palace.rooms[room].holder is some(family) and @goodwill(family) <= 0 { 2 } else { 1 }
}

// What has stopped her, if she can't go this way.
spec fn obstacle_toward(direction: Direction, game: Game) -> Obstacle {
  next = grid.neighbor(game.position, direction) else return :wall
  match game.palace.between(game.position, next) {
    :wall => :wall
    :shut_door => :shut_door
    :open_door => :too_dark
  }
}

// Steps into the next room, or fails with an Obstacle.
pub fn Game.walk(edit self, direction: Direction) {
  claim succeeds
    == (grid.neighbor(old @position, direction) is some(room)
      and @palace.is_open(old @position, room)
      and (old self).hours_to_enter(room) <= old @hours)
  claim if succeeds {
    @palace.is_open(old @position, @position) and @hours < old @hours
  }

  claim if succeeds { grid.neighbor(old @position, direction) == some(@position) }
  claim if succeeds { @hours == old @hours - (old self).hours_to_enter(@position) }
  claim if succeeds { has_looked_around(old self, self) }
  claim if succeeds { has_picked_up(old @loose_gifts, old self, self) }
  claim if succeeds { follows_step(@position, old @thread, @thread) }
  claim if fails obstacle { obstacle == obstacle_toward(direction, old self) }
  claim if fails { identical(self, old self) }

  next = grid.neighbor(@position, direction) else fail Obstacle.wall
  match @palace.between(@position, next) {
    :wall => fail Obstacle.wall
    :shut_door => fail Obstacle.shut_door
    :open_door => {}
  }

  cost = @hours_to_enter(next)
  if cost > @hours { fail Obstacle.too_dark }

  proof route.can_step_back(@palace, @position, next, courtyard)
  @thread = thread_after_step(@thread, next)
  @position = next
  @hours -= cost
  @look_around()
}

// Says that she has learned all that she can where she now stands, and nothing else.
spec fn has_looked_around(before: Game, after: Game) -> Bool {
  host = after.host_of(after.position)
  has_met_host = every family: Family {
    after.relation(family).is_met == (before.relation(family).is_met or host == some(family))
  }

  has_met_host and every room: Room {
    is_revealed = after.palace.between(after.position, room) is not :wall
      or (host is some(family) and after.wishes[Int(family)].wanted_rooms.has(room))
    after.map[room]
      == if room == after.position { :visited } else { glimpsed_if(is_revealed, before.map[room]) }
  }
}

spec fn glimpsed_if(is_revealed: Bool, known: Mapping) -> Mapping {
  if is_revealed and known is :unknown { :glimpsed } else { known }
}

// Says that of the gifts that were `lying` about, just the one in her room is now in her satchel.
spec fn has_picked_up(lying: [Gift?; room_count], before: Game, after: Game) -> Bool {
  is_in_satchel = every gift: Gift {
    after.satchel[Int(gift)] == before.satchel[Int(gift)] + Int(lying[after.position] == some(gift))
  }

  is_in_satchel and every room: Room {
    after.loose_gifts[room] == if room == after.position { none } else { lying[room] }
  }
}

// The doors are lattices, so she can see through even the shut ones.
fn Game.look_around(edit self) {
  claim has_looked_around(old self, self)
  claim has_picked_up(old @loose_gifts, old self, self)

  @map[@position] = :visited
  neighbors = grid.neighbors(@position)
  spec known = @map
  for at, next in neighbors {
    invariant every room: Room {
      is_revealed = neighbors[..at].has(room) and @palace.between(@position, room) is not :wall
      @map[room] == glimpsed_if(is_revealed, known[room])
    }

    if @palace.between(@position, next) is not :wall { @glimpse(next) }
  }

  if @host_of(@position) is some(family) { @meet(family) }
  if @loose_gifts[@position].take() is some(gift) { @satchel[Int(gift)] += 1 }
}

fn Game.meet(edit self, family: Family) {
  spec wanted = (old @wishes)[Int(family)].wanted_rooms
  claim every room: Room {
    @map[room] == glimpsed_if(wanted.has(room), (old @map)[room])
  }

  claim every i in 0..family_count {
    @relations[i].is_met == (i == Int(family) or (old @relations)[i].is_met)
  }

  @relations[Int(family)].is_met = true
  for at, named in copy @wishes[Int(family)].wanted_rooms {
    invariant every room: Room {
      @map[room] == glimpsed_if(wanted[..at].has(room), (old @map)[room])
    }

    @glimpse(named)
  }
}

fn Game.glimpse(edit self, room: Room) {
  if @map[room] is :unknown { @map[room] = :glimpsed }
}
