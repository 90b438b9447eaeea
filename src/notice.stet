// How the Speaker chooses a motion at dawn.
part of game

// Where today's Speaker has got to with a motion of its own.
pub type Agenda = clear | notice(Motion) | heard

// The one change that today's Speaker could ask for there, if the Speakers may touch it.
fn Game.speakers_motion_on(self, subject: Subject) -> Motion? {
  match subject {
    :door(a, b) if a == throne_room or b == throne_room => none
    :door(a, b) => if @palace.is_open(a, b) { :shut(a, b) } else { :open(a, b) }
    :room(room) if @is_wanted_by_holder(room) => none
    :room(room) => :grant(room, @speaker())
  }
}

fn Game.is_wanted_by_holder(self, room: Room) -> Bool {
  @palace.rooms[room].holder is some(holder) and @wishes_of(holder).wanted_rooms.has(room)
}

// What the Speaker's family would gain. Returns none unless the motion is in order, and brings a
// gain both to that family and to enough adults to carry it.
fn Game.speakers_gain(self, motion: Motion) -> Int? {
  forecast = @forecast(motion) catch _ { return none }
  gainers = forecast.ballots.sum(ballot => if ballot.gain() > 0 { ballot.adults } else { 0 })
  gain = forecast.ballots[Int(@speaker())].gain()
  if gain > 0 and gainers >= forecast.needed() { gain } else { none }
}

// The least of these is chosen: doors before rooms, then the greatest gain, then reading order.
fn rank(motion: Motion, gain: Int) -> (Int, Int, Int, Int) {
  match motion.subject() {
    :door(a, b) => (0, -gain, a, b)
    :room(room) => (1, -gain, room, room)
  }
}

fn Game.speakers_choice(self) -> Motion? {
  if not @speakers_may_move { return none }
  candidates = @unvoted.filter_map(subject => {
    motion = try @speakers_motion_on(subject)
    some((motion, try @speakers_gain(motion)))
  })

  (chosen, _) = try candidates.min_by(((motion, gain)) => rank(motion, gain))
  chosen
}
