import ./samples { sample_palace }

test "a door opens and shuts from either side" {
  opened = sample_palace().after(:open(12, 11))
  expect opened.is_open(11, 12) and opened.is_open(12, 11)
  expect opened.after(:shut(11, 12)) == sample_palace()
}

test "a wall isn't a door" {
  expect sample_palace().after(:open(10, 11)) fails :no_such_door
  expect sample_palace().after(:shut(11, 11)) fails :no_such_door
  expect sample_palace().after(:open(16, 4)) fails :no_such_door
}

test "a motion has to change something" {
  expect sample_palace().after(:open(11, 16)) fails :changes_nothing
  expect sample_palace().after(:shut(11, 12)) fails :changes_nothing
  expect sample_palace().after(:grant(11, :langurs)) fails :changes_nothing
}

test "a room can change hands, unless it's a family's last" {
  granted = sample_palace().after(:grant(12, :langurs))
  expect granted.is_held_by(12, :langurs)
  expect granted.after(:grant(13, :langurs)) fails :last_room
  expect granted.after(:grant(0, :howlers)).is_held_by(0, :howlers)
}

test "nobody may hold the courtyard or the throne room" {
  expect sample_palace().after(:grant(each(courtyard, throne_room), :langurs)) fails :common_ground
}
