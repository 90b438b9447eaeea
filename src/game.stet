// One expedition into the palace: where the mapmaker is, what she knows, and how she stands with
// each family. The parts have what she can do.
part bargaining, council, hearing, notice, thread, walking

import ./family { Family, Gift, Wishes, family_count, gift_kinds }
import ./forage
import ./grid { Direction, Room, courtyard, room_count, throne_room }
import ./palace {
  Motion, Objection, Palace, Subject, houses_every_family, is_enacted, objection_to,
}
import ./route { has_way_in, is_connected, leads }
import ./seats { Defection, Seats, follows_fortune, seat_count }
import ./vote { Ballot, Mover, HerStand, Vote }

pub const daylight_hours = 10

// The palace as the mapmaker finds it.
pub data Setup {
  palace: Palace,
  seats: Seats,
  wishes: [Wishes; family_count],
  loose_gifts: [Gift?; room_count] = [none; room_count],
  speakers_may_move: Bool = true,  // false for the Royal Surveyor
}

// How much of a room is on her map. She knows the yield and the holder of a room that she has
// glimpsed, and also the doors of one that she has visited.
pub type Mapping = unknown | glimpsed | visited

pub data Relation {
  is_met: Bool = false,
  favors: Size = 0,          // what the family owes her
  promised_by: Int? = none,  // the night by which she said that she'd win it a room
}

pub type Game {
  pub readonly palace: Palace,
  pub readonly seats: Seats,
  pub readonly wishes: [Wishes; family_count],
  pub readonly relations: [Relation; family_count] = [Relation {}; family_count],
  pub readonly map: [Mapping; room_count] = [:unknown; room_count],
  pub readonly loose_gifts: [Gift?; room_count],
  pub readonly satchel: [Size; gift_kinds] = [0; gift_kinds],
  pub readonly position: Room = courtyard,
  pub readonly thread: List<Room> = [courtyard],  // the rooms that it runs through, ending in hers
  pub readonly day: Int = 1,
  pub readonly hours: Int = daylight_hours,
  pub readonly speakers_may_move: Bool,
  pub readonly agenda: Agenda = :clear,
  pub readonly unvoted: List<Subject>,  // what no Speaker has brought to a vote yet
}
  // **The way back.** The mapmaker can always walk to the courtyard through open doors.
  claim is_connected(@palace, @position, courtyard)
  // **The thread.** It runs from the courtyard to her room, and through no room twice.
  claim runs_to(@position, @thread, @palace) and has_no_loop(@thread)
  claim houses_every_family(@palace)
  claim @palace.has_common_ground()
  claim 0 <= @hours <= daylight_hours and @day >= 1
  // **The way in.** Only doors keep her from the throne room, and last_resort.stet proves that she
  // can always get them opened.
  claim has_way_in(@palace)
  // Only where she camps can put a motion out of order once the Speaker has given notice of it.
  claim if @agenda is :notice(motion) {
    is_on_her_map(motion, @map) and objection_to(motion, @palace) is none
  }
  claim if @agenda is :notice(motion) {
    @unvoted.has(motion.subject()) and is_speakers_business(motion, @palace, @wishes)
  }
  claim every subject in @unvoted {
    if subject is :door(a, b) { a < b }
  }
  // No wall is ever built or pulled down.
  claim every method {
    every a: Room, b: Room {
      (@palace.between(a, b) is :wall) == ((old @palace).between(a, b) is :wall)
    }
  }
  // Each thing changes only by the actions that are listed for it, whatever is added later.
  claim every method {
    @wishes == old @wishes and @speakers_may_move == old @speakers_may_move
  }
  claim every method except [hear_speaker] { @unvoted == old @unvoted }
  claim every method except [hear_speaker, propose, sleep, begin_day] { @agenda == old @agenda }
  claim every method except [propose, hear_speaker, settle] {
    @palace == old @palace and @seats == old @seats
  }
  claim every method except [walk, hurry_back] {
    @position == old @position and @thread == old @thread
  }
  claim every method except [propose, sleep, begin_day] { @day == old @day }
  claim every method except [walk, hurry_back, propose, sleep, begin_day] { @hours == old @hours }
  claim every method except [give, propose, hear_speaker, settle] {
    every i in 0..family_count { @relations[i].favors == (old @relations)[i].favors }
  }
  claim every method except [collect_pledge] {
    every i in 0..family_count { @relations[i].promised_by == (old @relations)[i].promised_by }
  }

pub fn Game.new(setup: Setup) -> Game {
  require Family.all.all(family => setup.palace.houses(family))
  require setup.palace.has_common_ground()
  proved require has_way_in(setup.palace)
  claim result.agenda is :clear and result.unvoted == palace.all_subjects()

  proof route.route_connects(setup.palace, [courtyard], courtyard, courtyard)
  var game = Game {
    palace: setup.palace,
    seats: setup.seats,
    wishes: setup.wishes,
    loose_gifts: setup.loose_gifts,
    speakers_may_move: setup.speakers_may_move,
    unvoted: palace.all_subjects(),
  }

  game.look_around()
  game
}

pub fn Game.is_won(self) -> Bool { @position == throne_room }
pub fn Game.nights(self) -> Int { @day - 1 }

pub fn Game.relation(self, family: Family) -> Relation { @relations[Int(family)] }

pub fn Game.wishes_of(self, family: Family) -> read Wishes { @wishes[Int(family)] }

// The families take turns to send a Speaker to the courtyard, so she can deal with each of them
// even if all its rooms are shut away.
pub fn Game.speaker(self) -> Family {
  claim Int(result) == (@day - 1) % 5

  Family.all[(@day - 1) % family_count]
}

// The family that she would find in a room.
pub fn Game.host_of(self, room: Room) -> Family? {
  claim every family: Family {
    (result == some(family))
      == (@palace.rooms[room].holder == some(family)
        or (room == courtyard and family == @speaker()))
  }

  if room == courtyard { @speaker() } else { @palace.rooms[room].holder }
}
