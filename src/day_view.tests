// The keys and messages of the day's screen. Hints, the thread and notices have their own files.
import ./challenge { Challenge }
import ./grid { throne_room }
import ./player {
  app_near_the_throne, palace_after, play, play_on_terminal, press_keys, sample_app, sample_screen,
  whereabouts, words_on_screen,
}

test "arrows and letters walk, and a meeting fills in the notebook" {
  expect not sample_screen("").contains("♥ Pantry")
  var app = sample_app()
  screen = play_on_terminal(edit app, each("\x1b[C", "d", "l"))
  expect screen.contains("8 hours until dusk") and screen.contains("M  YOU")
  expect screen.contains("♣×3 ≈×2 ▲×1  ♦ bell") and screen.contains("♥ Pantry")
}

test "she's told why she can't go on" {
  expect sample_screen("s").contains("That's a wall")
  expect sample_screen("dw").contains("shut by order of Parliament")
  expect sample_screen("dadadad").contains("isn't enough daylight")
}

test "a digit gives a gift, and p collects a pledge" {
  expect sample_screen("").contains("1 mirror ×1")
  expect sample_screen("2").contains("You aren't carrying that gift")
  expect sample_screen("06") == sample_screen("")
  screen = sample_screen("1p")
  expect screen.contains("Langurs   7 votes owe 7+5") and screen.contains("♥ Langurs by night 3!")
}

test "in an empty room, a gift and a pledge are both refused, and cost nothing" {
  var app = palace_after(5, "\rw")
  room = app.game.palace.rooms[app.game.position]
  expect room.place is :aviary and room.holder is none
  screen = play(edit app, each("1", "p"))
  expect screen.contains("There's nobody here but lizards, and they have no vote.")
  expect screen.contains("1 mirror ×1") and screen.contains("9 hours until dusk")
}

test "a family accepts an ordinary gift" {
  expect words_on_screen(palace_after(9, "\rw3")).contains(
    "\"NOBODY WILL HEAR OF THIS.\" The Howlers accept the comb, and now owe you 3 favors."
  )
}

test "a family adores its favorite gift" {
  var app = app_near_the_throne()
  expect app.game.day == 6 and whereabouts(app).0 == "Gallery"
  expect grid.neighbors(throne_room).any(room => app.game.palace.is_open(room, throne_room))
  expect play(edit app, "2")
    .contains("\"Tribute! At last!\" The Tamarins adore the bell, and now owe you 7 favors.")
}

test "f steps through the families that she has met" {
  expect sample_screen("dff").contains("The Macaques forage in the bright rooms")
  expect sample_screen("dfff") == sample_screen("d")
}

// She stays, or steps out and back, as a promise breaks, gifts arrive and new Speakers greet her.
test "the busiest mornings in the courtyard fit in the message's rows" (number: u32) {
  start = App.new(Challenge.new(number))
  for day in ["\rn", "a\rnd", "d\rna", "w\rns", "a\rnb", "d\rnb", "w\rnb"] {
    var app = copy start
    for char in "\rp{day.repeat(4)}".chars {
      press_keys(edit app, "{char}")
      while app.screen is :hearing(_) | :report(_) { app.press(:enter) }
      expect ink.prose_rows(app.message) <= message_rows
    }

    expect app.game.day == 5
  }
}
