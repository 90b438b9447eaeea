import random
import ./palace { Palace }
import ./samples

fn way_in(take palace: Palace) -> List<Room> {
  for (a, b) in grid.adjoining_pairs() {
    if palace.between(a, b) is :shut_door { palace.set_between(a, b, :open_door) }
  }

  route.find(palace, courtyard, throne_room) else panic("every palace has a way in")
}

// The proof says nothing about a run that panics.
test "the last resort wins after foolish play in a disorderly palace" (seed: u32) {
  var rng = random.new(seed)
  var game = Game.new(samples.disorderly_setup(edit rng))
  for _ in 0..30 {
    samples.wander(edit game, edit rng)
    samples.spend_night(edit game, edit rng)
  }

  win(edit game, way_in(game.palace))
  expect game.is_won()
}
