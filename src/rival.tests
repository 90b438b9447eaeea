import random
import ./ruins
import ./samples

test "he reaches the sample palace's throne" {
  ended = finish(samples.game_without_notices(samples.sample_setup()))
  expect ended.is_won() and ended.palace.is_open(9, throne_room)
}

test "the throne can still be reached after any amount of foolish play" (seed: u32, days: u8) {
  var rng = random.new(seed)
  var game = samples.game_without_notices(ruins.generate(edit rng))
  for _ in 0..days {
    samples.wander(edit game, edit rng)
    samples.spend_night(edit game, edit rng)
  }

  expect finish(game).is_won()
}

test "the throne can be reached after she has shut herself in and broken every promise" {
  var setup = samples.sample_setup()
  for room in grid.neighbors(courtyard) { setup.palace.set_between(courtyard, room, :shut_door) }
  var game = samples.game_without_notices(setup)
  for _ in Family.all {
    _ = game.collect_pledge()
    for _ in 0..3 { game.sleep() }
  }

  expect Family.all.all(family => game.pledge_of(family) is :broken)
  expect finish(game).is_won()
}
