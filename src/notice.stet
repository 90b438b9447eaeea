// How the Speaker chooses a motion at dawn.
part of game

// Where today's Speaker has got to with a motion of its own.
pub type Agenda = clear | notice(Motion) | heard

// Says that the motion leaves the throne room's doors alone, and takes no room from a family that
// wants it. A door's upper or left room is named first.
spec fn is_speakers_business(
  motion: Motion,
  before: Palace,
  wishes: [Wishes; family_count],
) -> Bool {
  match motion {
    :open(a, b) | :shut(a, b) => a < b and not [a, b].has(throne_room)
    :grant(room, _) => every family: Family {
      not (before.rooms[room].holder == some(family) and wishes[Int(family)].wanted_rooms.has(room))
    }
  }
}

// Says that today's Speaker may choose the motion, and that its family would gain just `gain`.
spec fn qualifies(motion: Motion, gain: Int, game: Game) -> Bool {
  game.unvoted.has(motion.subject())
    and is_speakers_business(motion, game.palace, game.wishes)
    and is_for_speaker(motion, game)
    and has_backing(motion, gain, game)
}

spec fn is_for_speaker(motion: Motion, game: Game) -> Bool {
  if motion is :grant(_, family) { family == game.speaker() }
}

spec fn worth_of_change(changed: Palace, family: Family, game: Game) -> Int {
  tastes = game.wishes[Int(family)].tastes
  forage.worth_to(family, tastes, changed) - forage.worth_to(family, tastes, game.palace)
}

spec fn has_backing(motion: Motion, gain: Int, game: Game) -> Bool {
  is_in_order(motion, game)
    and game.palace.after(motion) returns changed
    and gain == worth_of_change(changed, game.speaker(), game)
    and gain > 0
    and 13 <= Family.all.sum(family => if worth_of_change(changed, family, game) > 0 {
      game.seats.of(family)
    } else {
      0
    })
}

// Says that the Speaker would rather bring the first motion than the other.
spec fn is_preferred(motion: Motion, gain: Int, other: Motion, other_gain: Int) -> Bool {
  match (motion.subject(), other.subject()) {
    (:door(_, _), :room(_)) => true
    (:room(_), :door(_, _)) => false
    _ if gain != other_gain => gain > other_gain
    (:door(a, b), :door(x, y)) => a < x or (a == x and b < y)
    (:room(a), :room(x)) => a < x
  }
}

spec fn is_best(motion: Motion, gain: Int, game: Game) -> Bool {
  qualifies(motion, gain, game) and every other: Motion, other_gain: Int {
    if qualifies(other, other_gain, game) { not is_preferred(other, other_gain, motion, gain) }
  }
}

spec fn is_speakers_choice(choice: Motion?, game: Game) -> Bool {
  match choice {
    some(motion) => any gain: Int { is_best(motion, gain, game) }
    none => every motion: Motion, gain: Int { not qualifies(motion, gain, game) }
  }
}

spec fn has_right_notice(dawn: Game) -> Bool {
  match dawn.agenda {
    :clear => not dawn.speakers_may_move or is_speakers_choice(none, dawn)
    :notice(motion) => dawn.speakers_may_move and is_speakers_choice(motion, dawn)
    :heard => false
  }
}

// The one change that today's Speaker could ask for there, if the Speakers may touch it.
fn Game.speakers_motion_on(self, subject: Subject) -> Motion? {
  proved require @unvoted.has(subject)
  claim if result is some(motion) {
    motion.subject() == subject and is_speakers_business(motion, @palace, @wishes)
  }

  claim every motion: Motion {
    if motion.subject() == subject
        and objection_to(motion, @palace) is none
        and is_speakers_business(motion, @palace, @wishes)
        and is_for_speaker(motion, self) {
      result == some(motion)
    }
  }

  match subject {
    :door(a, b) if a == throne_room or b == throne_room => none
    :door(a, b) => if @palace.is_open(a, b) { :shut(a, b) } else { :open(a, b) }
    :room(room) if @is_wanted_by_holder(room) => none
    :room(room) => :grant(room, @speaker())
  }
}

fn Game.is_wanted_by_holder(self, room: Room) -> Bool {
  @palace.rooms[room].holder is some(holder) and @wishes_of(holder).wanted_rooms.has(room)
}

// What the Speaker's family would gain. Returns none unless the motion is in order, and brings a
// gain both to that family and to enough adults to carry it.
fn Game.speakers_gain(self, motion: Motion) -> Int? {
  claim every amount: Int {
    (result is some(found) and found == amount) == has_backing(motion, amount, self)
  }

  changed = @admit(motion) catch _ { return none }
  gain = @gain_to(@speaker(), changed)
  if gain <= 0 { return none }

  gains = Family.all.map(family => @gain_to(family, changed))
  backers = Family.all.sum(family => if gains[Int(family)] > 0 { @seats.of(family) } else { 0 })
  if 2 * backers > seat_count { gain } else { none }
}

fn Game.gain_to(self, family: Family, changed: Palace) -> Int {
  claim result == worth_of_change(changed, family, self)

  @ballot(family, changed).gain()
}

// The least of these is chosen: doors before rooms, then the greatest gain, then reading order.
fn rank(motion: Motion, gain: Int) -> (Int, Int, Int, Int) {
  match motion.subject() {
    :door(a, b) => (0, -gain, a, b)
    :room(room) => (1, -gain, room, room)
  }
}

fn Game.speakers_choice(self) -> Motion? {
  claim if result is some(motion) {
    is_in_order(motion, self)
      and @unvoted.has(motion.subject())
      and is_speakers_business(motion, @palace, @wishes)
  }

  claim if @speakers_may_move { is_speakers_choice(result, self) } else { result is none }

  if not @speakers_may_move { return none }
  var best: (Motion, Int)? = none
  for at, subject in @unvoted {
    invariant if best is some((chosen, most)) { qualifies(chosen, most, self) }
    invariant every other: Motion, other_gain: Int {
      if qualifies(other, other_gain, self) and @unvoted[..at].has(other.subject()) {
        best is some((chosen, most)) and not is_preferred(other, other_gain, chosen, most)
      }
    }

    motion = @speakers_motion_on(subject) else continue
    gain = @speakers_gain(motion) else continue
    if best is some((chosen, most)) and rank(chosen, most) < rank(motion, gain) { continue }
    best = (motion, gain)
  }

  best.map(((chosen, _)) => chosen)
}
