// Walks that pay out the thread, and a plain model of it, for the tests of the thread and the map.
import random
import ./app { App }
import ./game { Game, Setup, carry }
import ./grid { Direction, Room }
import ./player { app_for, press_keys }
import ./samples

// The courtyard and rooms 11, 12 and 17 form a ring of open doors.
fn game_with_a_ring() -> Game {
  var setup = samples.sample_setup()
  setup.palace = setup.palace.after(:open(11, 12)).after(:open(12, 17))
  samples.game_without_notices(setup)
}

pub fn game_after(steps: [Direction]) -> Game {
  var game = game_with_a_ring()
  for direction in steps { game.walk(direction) }
  game
}

// One day's walk: how it began, and the keys that she then pressed.
pub data Outing { dawn: App, keys: Text }

// Twelve days of random walks, or fewer if she wins. Between them, every motion that's in order
// carries, so doors get shut on the thread.
pub fn expedition(seed: u32) -> List<Outing> {
  var rng = random.new(seed), outings = List<Outing>()
  setup = Setup { ..samples.sample_setup(), palace: samples.random_doors(seed) }
  var app = app_for(samples.game_without_notices(setup))
  for _ in 0..12 {
    var outing = Outing { dawn: app, keys: "" }
    while outing.keys.size < 12 and not app.game.is_won() {
      key = if rng.chance(0.1) { "b" } else { ["w", "a", "s", "d"][rng.below(4)] }
      press_keys(edit app, key)
      outing.keys.add(key)
    }

    outings.push(outing)
    if app.game.is_won() { break }
    for _ in 0..10 {
      carry(edit app.game, samples.any_motion(edit rng)) catch _ {}
    }
  }

  outings
}

// A plain model of the thread, given every room that she has stopped in. From each room, it goes on
// the way that she last left it.
pub fn model_thread(trail: [Room]) -> List<Room> {
  var rooms = List<Room>(), at = 0
  while at < trail.size {
    rooms.push(trail[at])
    at = (trail.find_last_where(room => room == trail[at]) else panic("she was there")) + 1
  }

  rooms
}

// A dot lies halfway between the middles of two rooms.
pub fn model_dots(rooms: [Room]) -> List<(Int, Int)> {
  middles = rooms.map(room => (10 * (room % 5) + 5, 4 * (room / 5) + 3))
  List.filled_by(
    rooms.size - 1,
    at => ((middles[at].0 + middles[at + 1].0) / 2, (middles[at].1 + middles[at + 1].1) / 2),
  )
}
