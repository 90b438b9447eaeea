import ./samples { sample_setup }

fn sample_game() -> Game { Game.new(sample_setup()) }

test "she starts in the courtyard with the Speaker, who names the rooms that it wants" {
  game = sample_game()
  expect Family.all.filter(family => game.relation(family).is_met) == [:langurs]
  expect grid.all_rooms().filter(room => game.map[room] is :glimpsed) == [11, 12, 13, 15, 17]
  expect game.map[courtyard] is :visited
}

test "walking takes time, maps the room and meets its family" {
  var game = sample_game()
  game.walk(:east)
  expect game.position == 17 and game.hours == daylight_hours - 2
  expect game.map[17] is :visited and game.relation(:macaques).is_met
  game.walk(:west)
  expect game.hours == daylight_hours - 3
}

test "walls, shut doors and dusk stop her" {
  var game = sample_game()
  expect game.walk(:south) fails :wall
  game.walk(:east)
  expect game.walk(:east) fails :wall
  expect game.walk(:north) fails :shut_door
  for direction in [Direction.west, :east, :west, :east, :west] { game.walk(direction) }
  expect game.hours == 1
  expect game.walk(:east) fails :too_dark
}
