// How the Speaker chooses a motion at dawn.
part of game

// Where today's Speaker has got to with a motion of its own.
pub type Agenda = clear | notice(Motion) | heard

// Says that the motion leaves the throne room's doors alone, and takes no room from a family that
// wants it. A door's upper or left room is named first.
spec fn is_speakers_business(
  motion: Motion,
  before: Palace,
  wishes: [Wishes; family_count],
) -> Bool {
  match motion {
    :open(a, b) | :shut(a, b) => a < b and not [a, b].has(throne_room)
    :grant(room, _) => every family: Family {
      not (before.rooms[room].holder == some(family) and wishes[Int(family)].wanted_rooms.has(room))
    }
  }
}

// The one change that today's Speaker could ask for there, if the Speakers may touch it.
fn Game.speakers_motion_on(self, subject: Subject) -> Motion? {
  proved require @unvoted.has(subject)
  claim if result is some(motion) {
    motion.subject() == subject and is_speakers_business(motion, @palace, @wishes)
  }

  match subject {
    :door(a, b) if a == throne_room or b == throne_room => none
    :door(a, b) => if @palace.is_open(a, b) { :shut(a, b) } else { :open(a, b) }
    :room(room) if @is_wanted_by_holder(room) => none
    :room(room) => :grant(room, @speaker())
  }
}

fn Game.is_wanted_by_holder(self, room: Room) -> Bool {
  @palace.rooms[room].holder is some(holder) and @wishes_of(holder).wanted_rooms.has(room)
}

// What the Speaker's family would gain. Returns none unless the motion is in order, and brings a
// gain both to that family and to enough adults to carry it.
fn Game.speakers_gain(self, motion: Motion) -> Int? {
  claim if result is not none { is_in_order(motion, self) }

  forecast = @forecast(motion) catch _ { return none }
  gainers = forecast.ballots.sum(ballot => if ballot.gain() > 0 { ballot.adults } else { 0 })
  gain = forecast.ballots[Int(@speaker())].gain()
  if gain > 0 and gainers >= forecast.needed() { gain } else { none }
}

// The least of these is chosen: doors before rooms, then the greatest gain, then reading order.
fn rank(motion: Motion, gain: Int) -> (Int, Int, Int, Int) {
  match motion.subject() {
    :door(a, b) => (0, -gain, a, b)
    :room(room) => (1, -gain, room, room)
  }
}

fn Game.speakers_choice(self) -> Motion? {
  claim if result is some(motion) {
    is_in_order(motion, self)
      and @unvoted.has(motion.subject())
      and is_speakers_business(motion, @palace, @wishes)
  }

  if not @speakers_may_move { return none }
  var best: (Motion, Int)? = none
  for subject in @unvoted {
    invariant if best is some((chosen, _)) {
      is_in_order(chosen, self)
        and @unvoted.has(chosen.subject())
        and is_speakers_business(chosen, @palace, @wishes)
    }

    motion = @speakers_motion_on(subject) else continue
    gain = @speakers_gain(motion) else continue
    if best is some((chosen, most)) and rank(chosen, most) < rank(motion, gain) { continue }
    best = (motion, gain)
  }

  best.map(((chosen, _)) => chosen)
}
