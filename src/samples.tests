// A small palace whose votes can be worked out by hand. `=` and `"` are open doors, `#` is a shut
// one, and a letter is the holder's initial.
//
//      0     1     2     3     4 throne
//                              #
//      5     6     7     8     9C
//                              "
//     10    11L # 12T = 13T = 14C
//            "     #
//     15H = 16  = 17M   18    19
//        courtyard
import random
import ./family { Amounts, Family, Gift, Wishes }
import ./game { Game, Setup }
import ./grid
import ./palace { Chamber, Motion, Palace }
import ./ruins
import ./seats { Seats }
import ./vote { HerStand }

pub fn sample_palace() -> Palace {
  var built = Palace {}
  built.rooms[11] = Chamber { place: :orchard, holder: :langurs, yield: Amounts { fruit: 6 } }
  built.rooms[17] = Chamber { place: :baths, holder: :macaques, yield: Amounts { water: 6 } }
  built.rooms[15] = Chamber { place: :library, holder: :howlers, yield: Amounts { shade: 7 } }
  built.rooms[12] = Chamber { place: :cistern, holder: :tamarins, yield: Amounts { water: 8 } }
  built.rooms[13] = Chamber { place: :armory, holder: :tamarins, yield: Amounts { shade: 6 } }
  built.rooms[14] = Chamber { place: :pantry, holder: :capuchins, yield: Amounts { fruit: 4 } }
  built.rooms[9] = Chamber { place: :aviary, holder: :capuchins }
  built.rooms[16].place = :courtyard
  built.rooms[4].place = :throne_room
  built.set_between(15, 16, :open_door)
  built.set_between(16, 17, :open_door)
  built.set_between(11, 16, :open_door)
  built.set_between(12, 13, :open_door)
  built.set_between(13, 14, :open_door)
  built.set_between(9, 14, :open_door)
  built.set_between(11, 12, :shut_door)
  built.set_between(12, 17, :shut_door)
  built.set_between(4, 9, :shut_door)
  built
}

// The same rooms, with a door between every two, of which about half are open.
pub fn random_doors(seed: u32) -> Palace {
  var built = sample_palace(), rng = random.new(seed)
  for room in grid.all_rooms() {
    for next in grid.neighbors(room) {
      built.set_between(room, next, if rng.chance(0.55) { :open_door } else { :shut_door })
    }
  }

  built
}

pub fn sample_setup() -> Setup {
  var loose_gifts: [Gift?; grid.room_count] = [none; grid.room_count]
  loose_gifts[16] = :mirror
  loose_gifts[17] = :comb
  Setup {
    palace: sample_palace(),
    seats: Seats.new([7, 6, 5, 4, 3]),
    loose_gifts,
    wishes: [
      Wishes {
        tastes: Amounts { fruit: 1, water: 3, shade: 2 },
        wanted_rooms: [12, 13],
        favorite: :mirror,
      },
      Wishes {
        tastes: Amounts { fruit: 3, water: 2, shade: 1 },
        wanted_rooms: [14],
        favorite: :bell,
      },
      Wishes {
        tastes: Amounts { fruit: 2, water: 1, shade: 3 },
        wanted_rooms: [13],
        favorite: :comb,
      },
      Wishes {
        tastes: Amounts { fruit: 3, water: 1, shade: 2 },
        wanted_rooms: [14],
        favorite: :drum,
      },
      Wishes {
        tastes: Amounts { fruit: 1, water: 2, shade: 3 },
        wanted_rooms: [13],
        favorite: :ribbon,
      },
    ],
  }
}

// A generated palace as a long game might leave it, with any of its doors shut, and often with a
// family that's down to its last room or adult. Gifts lie everywhere, so that more motions carry.
pub fn disorderly_setup(edit rng: random.Rng) -> Setup {
  var setup = ruins.generate(edit rng), adults = [1; 5]
  for _ in 0..200 {
    setup.palace = setup.palace.after(any_motion(edit rng)) catch _ { continue }
  }

  for block in [10, 5, 3, 1, 1] { adults[rng.below(5)] += block }
  setup.seats = Seats.new(adults)
  for edit gift in setup.loose_gifts { gift = rng.choice(Gift.all) }
  setup
}

// Spends a day at random. Many of the attempts are refused, as a player's would be.
pub fn wander(edit game: Game, edit rng: random.Rng) {
  for _ in 0..12 {
    game.walk(grid.Direction.all[rng.below(4)]) catch _ {}
    if rng.chance(0.5) {
      _ = game.give(Gift.all[rng.below(Gift.all.size)]) catch _ {}
    }

    if rng.chance(0.02) {
      _ = game.collect_pledge() catch _ {}
    }
  }
}

// Takes either stand on any Speaker's motion, and then proposes something or passes.
pub fn spend_night(edit game: Game, edit rng: random.Rng) {
  if game.due_motion() is not none { _ = game.hear_speaker(HerStand.all[rng.below(2)]) }
  _ = game.propose(any_motion(edit rng)) catch _ { game.sleep() }
}

// Sits through any Speaker's motion in silence, and makes none of her own.
pub fn pass_night(edit game: Game) {
  if game.due_motion() is not none { _ = game.hear_speaker(:silent) }
  game.sleep()
}

pub fn game_without_notices(setup: Setup) -> Game {
  Game.new(Setup { ..setup, speakers_may_move: false })
}

// Returns a motion that may or may not be in order.
pub fn any_motion(edit rng: random.Rng) -> Motion {
  pairs = grid.adjoining_pairs()
  (a, b) = pairs[rng.below(pairs.size)]
  match rng.below(3) {
    0 => :open(a, b)
    1 => :shut(a, b)
    else => :grant(if rng.chance(0.5) { a } else { b }, Family.all[rng.below(Family.all.size)])
  }
}
