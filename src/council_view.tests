// Her own council: pointing at a motion, its forecast, and proposing it or passing.
import random
import ./player {
  app_for, palace_after, play, press_keys, rows_on_screen, sample_app, sample_screen, screen_of,
}
import ./samples

test "the pointer stops at the doors that she knows, and Tab finds the shut one" {
  expect sample_screen("\rd").contains("Shut the door between the Courtyard and the Baths.")
  expect sample_screen("\rddw3").contains("Give the Cistern to the Howlers.")
  expect sample_screen("w\r\t").contains("Open the door between the Orchard and the Cistern.")
  expect sample_screen("w\r\t\t\t\t\t") == sample_screen("w\r\t")
}

test "the forecast covers only the families that she has met" {
  expect sample_screen("w\r\t").contains("13 needed: 7 aye 18 unknown")
  screen = sample_screen("daw\r\t")
  expect screen.contains("7 aye 12 unknown 6 nay") and screen.contains("Macaques   6 NAY by 3")
}

test "no forecast gives away the wishes of a family that she hasn't met" (seed: u32) {
  var rng = random.new(seed)
  setup = samples.disorderly_setup(edit rng)
  var app = app_for(Game.new(setup)), altered = copy setup
  for at, wishes in samples.disorderly_setup(edit rng).wishes {
    if not app.game.relations[at].is_met { altered.wishes[at] = wishes }
  }

  var twin = app_for(Game.new(altered))
  for key in "\rw1w2a3a4s5s1d2d3d4d5".chars {
    press_keys(edit app, "{key}")
    press_keys(edit twin, "{key}")
    expect rows_on_screen(app) == rows_on_screen(twin)
  }
}

test "pointing at an unknown room doesn't give away its name" {
  screen = sample_screen("\rddwdd1")
  expect screen.contains("what's on your map") and not screen.contains("Pantry")
}

test "a motion that's out of order can't be proposed, and costs nothing" {
  var app = sample_app()
  expect play(edit app, "w\rs\r").contains("it would shut your camp away from the Courtyard")
  expect app.game.day == 1 and app.game.palace.is_open(11, 16)
  expect sample_screen("w\r2\r").contains("no family may be left without a room")
}

test "a vote is explained, and the next day she can use the door" {
  var app = sample_app()
  screen = play(edit app, "dpaa3dw\r\t\r")
  expect screen.contains("CARRIED") and screen.contains("The Howlers have now repaid your gifts.")
  expect screen.contains("An adult leaves the Capuchins for the Langurs")
  expect play(edit app, "\rd").contains("Green steps go down") and app.game.day == 2
}

test "she can go back to her day, or pass the night without a motion" {
  expect sample_screen("d\r\x1ba") == sample_screen("da")
  expect sample_screen("\rn").contains("Day 2")
  expect sample_screen("p\rn\rn\rn").contains("You've broken your word to the Langurs")
}

test "the council's screen reminds her what the families want" {
  screen = sample_screen("p\r")
  expect screen.contains("♥ Cistern, Armory") and screen.contains("♥ Langurs by night 3!")
}

const readme: [u8] = embed "../README.md"

test "the first vote in README.md comes out as it's shown" {
  expect readme.contains(screen_of(palace_after(9, "\rwp3\rdd3\r")))
}
