// The thread that she pays out from the courtyard, and can hurry back along.
part of game

// Why she can't follow her thread back. A door has the room on her side first.
pub type Snag = already_back | too_dark(hours_needed: Int) | shut_door(near: Room, far: Room)

// Says that the thread runs from the courtyard to `end`, through doorways that may be open or shut.
spec fn runs_to(end: Room, thread: [Room], plan: Palace) -> Bool {
  thread.size > 0
    and thread[0] == courtyard
    and thread[thread.size - 1] == end
    and every i in 1..thread.size { plan.between(thread[i - 1], thread[i]) is not :wall }
}

spec fn has_no_loop(thread: [Room]) -> Bool {
  every i in 0..thread.size, j in 0..i { thread[i] != thread[j] }
}

// Says that the thread has been wound in to `next` if that was on it, or else paid out to it.
spec fn follows_step(next: Room, before: [Room], after: [Room]) -> Bool {
  if before.has(next) {
    after.size <= before.size and after == before[..after.size] and after.last() == some(next)
  } else {
    after == before + [next]
  }
}

// A step into a room that's already on the thread winds it in to that room.
fn thread_after_step(thread: [Room], next: Room) -> List<Room> {
  if thread.find(next) is some(at) { thread[..at + 1] } else { thread + [next] }
}

pub fn Game.has_thread_between(self, a: Room, b: Room) -> Bool {
  @thread.find(a) is some(i) and @thread.find(b) is some(j) and (i - j).abs() == 1
}

spec fn is_thread_open(game: Game) -> Bool {
  leads(game.palace, game.thread, courtyard, game.position)
}

// Says that she has come back through open doors, and spent an hour for each room on the thread but
// the one that she started in.
pub spec fn has_hurried_back(before: Game, after: Game) -> Bool {
  is_thread_open(before)
    and after.position == courtyard
    and after.hours == before.hours - (before.thread.size - 1)
}

// Takes her to the courtyard, at an hour for each room, or fails with a Snag.
pub fn Game.hurry_back(edit self) {
  spec rooms_to_enter = (old @thread).size - 1
  claim succeeds
    == (old @position != courtyard and rooms_to_enter <= old @hours and is_thread_open(old self))
  claim if succeeds { has_hurried_back(old self, self) and @thread == [courtyard] }
  claim if succeeds { has_looked_around(old self, self) }
  claim if succeeds { has_picked_up(old @loose_gifts, old self, self) }

  // She never travels for free, or after dark.
  claim if @position != old @position { 0 <= @hours < old @hours }

  // A refusal changes nothing, and its reason is true.
  claim if fails { identical(self, old self) }
  claim (fails Snag.already_back) == (old @position == courtyard)
  claim if fails Snag.too_dark(needed) { needed == rooms_to_enter }

  // Daylight is blamed only when hours are all that she lacks, even if no day has enough.
  claim (fails Snag.too_dark(_)) == (rooms_to_enter > old @hours and is_thread_open(old self))

  // If any door on the thread is shut, she's told of the first that she'd come to.
  claim (fails Snag.shut_door(_, _)) == not is_thread_open(old self)
  claim if fails Snag.shut_door(a, b) {
    @palace.between(a, b) is :shut_door and any i in 1..@thread.size {
      @thread[i] == a and @thread[i - 1] == b and every later in i + 1..@thread.size {
        @palace.is_open(@thread[later - 1], @thread[later])
      }
    }
  }

  if @position == courtyard { fail Snag.already_back }

  // A vote may shut a door on the thread, so long as she has another way back. More hours wouldn't
  // help her then, so the doors come first.
  for at in reverse 1..@thread.size {
    (near, far) = (@thread[at], @thread[at - 1])
    if not @palace.is_open(near, far) { fail Snag.shut_door(near, far) }
  }

  cost = @thread.size - 1
  if cost > @hours { fail Snag.too_dark(cost) }

  proof route.route_connects(@palace, [courtyard], courtyard, courtyard)
  @thread = [courtyard]
  @position = courtyard
  @hours -= cost
  @look_around()
}
