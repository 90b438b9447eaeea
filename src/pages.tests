// The pages around the game: the rules, the question on quitting and the ending.
import ./app { App }
import ./player {
  after_keys, app_near_the_throne, play, press_keys, sample_app, sample_screen, whereabouts,
}
import ./samples

test "the rules have three pages, and leave her draft as it was" {
  expect sample_screen("?").contains("PLEDGES") and sample_screen("?\r").contains("VOTING")
  last = sample_screen("?\r\r").lines()
  expect last[3].starts_with(" NOTICE") and last[19].ends_with("may come up on another day.")
  expect sample_screen("w\r\t?" + each("\r\r\r", "\x1b")) == sample_screen("w\r\t")
}

test "the space bar turns the pages, k and j walk, and q says how to start the palace again" {
  var app = App.new(Challenge.new(1))
  day = play(edit app, " ")
  expect day.starts_with(" Day 1 ")
  expect play(edit app, "?  ").contains("T H E   S P E A K E R S")
  expect play(edit app, " ") == day
  press_keys(edit app, "k")
  expect whereabouts(app) == ("Cloister", 8)
  press_keys(edit app, "j")
  expect whereabouts(app) == ("Courtyard", 7)
  expect play(edit app, "q")
    .contains("Your game isn't saved. To start this one again, give 1 as the argument.")
}

test "the day's keys and the rules mention b and m, and still fit" {
  expect sample_screen("").lines()[23]
    == " ←↑↓→ walk b back 1-5 give p pledge f reach m minutes Enter dusk ? rules q quit"
  by_day = sample_screen("?").lines()
  expect by_day[7].starts_with(" THREAD") and by_day[8].starts_with(" Press b to hurry back")
  expect by_day[22].ends_with("room will pledge.") and by_day[23] == " Enter next page  Esc close"
  rules = sample_screen("?\r")
  expect rules.contains("MINUTES  Press m") and rules.contains("Reading takes no time.\n\n")
}

test "q asks first once she has begun" {
  (keys, has_quit) =
    each(("q", true), ("dq", false), ("dqy", true), ("dqny", false), ("dq\ry", false))
  var app = sample_app()
  press_keys(edit app, keys)
  expect app.has_quit == has_quit
}

test "walking into the throne room ends the game, and she can play again" {
  var setup = samples.sample_setup()
  setup.palace = setup.palace.after(:open(11, 12)).after(:open(4, 9))
  var app = App.new(Challenge { number: u32.max_value(), start: Game.new(setup), record: 10 })
  ending = play(edit app, "\rpwddd\rn\r\r\rnwwss")
  expect ending.contains("in 2 nights") and ending.contains("have to lie down")
  expect ending.contains("The Langurs are left without the room you promised.")

  (key, title) = each(("r", "This is palace 4294967295."), ("n", "This is palace 0."))
  expect play(edit app, key).contains(title) and app.game.day == 1
}

test "the Surveyor has a word for her if she ties with him, or is slower" {
  (delay, nights, remark) = each(
    ("", 11, "He will point out that he did it first."),
    ("\rn", 12, "He sends his sympathy, in a letter to the newspapers."),
  )
  var app = after_keys(app_near_the_throne(), "2\rn\r\r\rn\rn\rn\r\r\rn\rn")
  expect app.game.day == 12
  ending = play(edit app, "{delay}dd")
  expect ending.contains(
    "You finished palace 4 in {nights} nights, and the Royal Surveyor took 11."
  )
  expect ending.contains(remark)
}
