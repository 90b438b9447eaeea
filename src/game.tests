import ./samples { sample_setup }

fn sample_game() -> Game { Game.new(sample_setup()) }

test "she starts in the courtyard with the Speaker, who names the rooms that it wants" {
  game = sample_game()
  expect Family.all.filter(family => game.relation(family).is_met) == [:langurs]
  expect grid.all_rooms().filter(room => game.map[room] is :glimpsed) == [11, 12, 13, 15, 17]
  expect game.map[courtyard] is :visited
}

test "walking takes time, maps the room and meets its family" {
  var game = sample_game()
  game.walk(:east)
  expect game.position == 17 and game.hours == daylight_hours - 2
  expect game.map[17] is :visited and game.relation(:macaques).is_met
  game.walk(:west)
  expect game.hours == daylight_hours - 3
}

test "walls, shut doors and dusk stop her" {
  var game = sample_game()
  expect game.walk(:south) fails :wall
  game.walk(:east)
  expect game.walk(:east) fails :wall
  expect game.walk(:north) fails :shut_door
  for direction in [Direction.west, :east, :west, :east, :west] { game.walk(direction) }
  expect game.hours == 1
  expect game.walk(:east) fails :too_dark
}

test "she picks a gift up once, and can give it once" {
  var game = sample_game()
  for direction in [Direction.east, :west, :east] { game.walk(direction) }
  expect game.give(:comb) == :macaques and game.relation(:macaques).favors == 3
  expect game.give(:comb) fails :not_carried
}

test "a favorite gift is worth more, and a family that owes her lets her hurry through" {
  var game = sample_game()
  expect game.give(:mirror) == :langurs and game.relation(:langurs).favors == 7
  expect game.hours_to_enter(11) == 1 and game.hours_to_enter(17) == 2
}

test "there's nobody to bargain with in an empty room" {
  var setup = sample_setup()
  setup.palace.set_between(10, 15, :open_door)
  var game = Game.new(setup)
  for direction in [Direction.west, :north] { game.walk(direction) }
  expect game.give(:mirror) fails :nobody_here
  expect game.collect_pledge() fails :nobody_here
}

test "she can have only one promise waiting" {
  var game = sample_game()
  expect game.collect_pledge() == :langurs and game.pledge_of(:langurs) == :promised(3)
  expect game.collect_pledge() fails :already_pledged
  game.walk(:east)
  expect game.collect_pledge() fails :promised_to(:langurs)
}
