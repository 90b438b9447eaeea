// The thread that she pays out from the courtyard.
part of game

// A step into a room that's already on the thread winds it in to that room.
fn thread_after_step(thread: [Room], next: Room) -> List<Room> {
  if thread.find(next) is some(at) { thread[..at + 1] } else { thread + [next] }
}
