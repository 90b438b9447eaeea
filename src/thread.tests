import ./samples

// The courtyard and rooms 11, 12 and 17 form a ring of open doors.
fn game_with_a_ring() -> Game {
  var setup = samples.sample_setup()
  setup.palace = setup.palace.after(:open(11, 12)).after(:open(12, 17))
  samples.game_without_notices(setup)
}

fn game_after(steps: [Direction]) -> Game {
  var game = game_with_a_ring()
  for direction in steps { game.walk(direction) }
  game
}

test "each step pays out the thread, and a step onto it winds it in" {
  expect game_after([]).thread == [16]
  expect game_after([:north, :east, :south]).thread == [16, 11, 12, 17]
  expect game_after([:north, :east, :south, :north]).thread == [16, 11, 12]
  expect game_after([:north, :east, :south, :west]).thread == [16]
  expect thread_after_step([16, 11, 12, 7, 6], 11) == [16, 11]
}

test "the thread lies where it is after a refused step, and overnight" {
  var game = game_after([:north, :east])
  expect game.walk(:north) fails :wall
  game.sleep()
  expect game.thread == [16, 11, 12]
}
