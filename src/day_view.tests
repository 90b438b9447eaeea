// The keys and messages of the day's screen. Hints, the thread and notices have their own files.
import ./challenge { Challenge }
import ./player { play_on_terminal, press_keys, sample_app, sample_screen }

test "arrows and letters walk, and a meeting fills in the notebook" {
  expect not sample_screen("").contains("♥ Pantry")
  var app = sample_app()
  screen = play_on_terminal(edit app, each("\x1b[C", "d", "l"))
  expect screen.contains("8 hours until dusk") and screen.contains("M  YOU")
  expect screen.contains("♣×3 ≈×2 ▲×1  ♦ bell") and screen.contains("♥ Pantry")
}

test "she's told why she can't go on" {
  expect sample_screen("s").contains("That's a wall")
  expect sample_screen("dw").contains("shut by order of Parliament")
  expect sample_screen("dadadad").contains("isn't enough daylight")
}

test "a digit gives a gift, and p collects a pledge" {
  expect sample_screen("").contains("1 mirror ×1")
  expect sample_screen("2").contains("You aren't carrying that gift")
  expect sample_screen("06") == sample_screen("")
  screen = sample_screen("1p")
  expect screen.contains("Langurs   7 votes owe 7+5") and screen.contains("♥ Langurs by night 3!")
}

test "f steps through the families that she has met" {
  expect sample_screen("dff").contains("The Macaques forage in the bright rooms")
  expect sample_screen("dfff") == sample_screen("d")
}

// She stays, or steps out and back, as a promise breaks, gifts arrive and new Speakers greet her.
test "the busiest mornings in the courtyard fit in the message's rows" (number: u32) {
  start = App.new(Challenge.new(number))
  for day in ["\rn", "a\rnd", "d\rna", "w\rns", "a\rnb", "d\rnb", "w\rnb"] {
    var app = copy start
    for char in "\rp{day.repeat(4)}".chars {
      press_keys(edit app, "{char}")
      while app.screen is :hearing(_) | :minutes(_, _) { app.press(:enter) }
      expect ink.prose_rows(app.message) <= message_rows
    }

    expect app.game.day == 5
  }
}
