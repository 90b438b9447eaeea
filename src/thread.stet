// The thread that she pays out from the courtyard, and can hurry back along.
part of game

// Why she can't follow her thread back. A door has the room on her side first.
pub type Snag = already_back | too_dark(hours_needed: Int) | shut_door(near: Room, far: Room)

// A step into a room that's already on the thread winds it in to that room.
fn thread_after_step(thread: [Room], next: Room) -> List<Room> {
  if thread.find(next) is some(at) { thread[..at + 1] } else { thread + [next] }
}

// Takes her to the courtyard, at an hour for each room, or fails with a Snag.
pub fn Game.hurry_back(edit self) {
  if @position == courtyard { fail Snag.already_back }
  cost = @thread.size - 1
  if cost > @hours { fail Snag.too_dark(cost) }

  // A vote may shut a door on the thread, so long as she has another way back.
  for at in reverse 1..@thread.size {
    (near, far) = (@thread[at], @thread[at - 1])
    if not @palace.is_open(near, far) { fail Snag.shut_door(near, far) }
  }

  @thread = [courtyard]
  @position = courtyard
  @hours -= cost
  @look_around()
}
