// Walking the halls by day.
part of game

pub type Obstacle = wall | shut_door | too_dark

// Monkeys pester her for an extra hour in their own rooms, unless they owe her something.
pub fn Game.hours_to_enter(self, room: Room) -> Int {
  if @palace.rooms[room].holder is some(family) and @goodwill(family) <= 0 { 2 } else { 1 }
}

// Steps into the next room, or fails with an Obstacle.
pub fn Game.walk(edit self, direction: Direction) {
  claim succeeds
    == (grid.neighbor(old @position, direction) is some(room)
      and @palace.is_open(old @position, room)
      and (old self).hours_to_enter(room) <= old @hours)
  claim if succeeds {
    @palace.is_open(old @position, @position) and @hours < old @hours
  }

  claim if fails { identical(self, old self) }
  claim @palace == old @palace

  next = grid.neighbor(@position, direction) else fail Obstacle.wall
  match @palace.between(@position, next) {
    :wall => fail Obstacle.wall
    :shut_door => fail Obstacle.shut_door
    :open_door => {}
  }

  cost = @hours_to_enter(next)
  if cost > @hours { fail Obstacle.too_dark }

  proof route.can_step_back(@palace, @position, next, courtyard)
  @position = next
  @hours -= cost
  @look_around()
}

// The doors are lattices, so she can see through even the shut ones.
fn Game.look_around(edit self) {
  @map[@position] = :visited
  for next in grid.neighbors(@position) {
    if @palace.between(@position, next) is not :wall { @glimpse(next) }
  }

  if @host_of(@position) is some(family) { @meet(family) }
  if @loose_gifts[@position].take() is some(gift) { @satchel[Int(gift)] += 1 }
}

fn Game.meet(edit self, family: Family) {
  @relations[Int(family)].is_met = true
  for room in copy @wishes[Int(family)].wanted_rooms { @glimpse(room) }
}

fn Game.glimpse(edit self, room: Room) {
  if @map[room] is :unknown { @map[room] = :glimpsed }
}
