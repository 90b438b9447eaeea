// The terminal: its size, how its bytes become keys, and that no key breaks a screen.
import random
import ./challenge { Challenge }
import ./player { after_bytes, app_on_each_screen, play, play_on_terminal, sample_app }
import ./story

test "a small terminal gets a warning, and a large one has the page in its middle" {
  var app = sample_app()
  expect play_on_terminal(edit app, "", each((79, 24), (80, 23), (30, 1)))
    .contains("enlarge this to 80×24")
  expect play_on_terminal(edit app, "", (100, 30)).lines()[3].starts_with("           Day 1")
}

test "she can play with Caps Lock on, and with the keypad's Enter" {
  var app = App.new(Challenge.new(1))
  day = play_on_terminal(edit app, "\rWP")
  expect app.game.palace.rooms[app.game.position].place is :cloister
  expect day.contains("8 hours until dusk") and day.contains("♥ Capuchins by night 3!")
  expect play_on_terminal(edit app, "\n").contains("Parliament is in session")
  expect play_on_terminal(edit app, "Q").contains("L E A V E") and not app.has_quit
  _ = play_on_terminal(edit app, "Y")
  expect app.has_quit
}

// The other tests rely on this when they press keys directly.
test "on every screen, a terminal passes each key on to the app, and shows its page" {
  singles = "abcdefghijklmnopqrstuvwxyz0123456789? \r\t\x1b".char_list().map(char => "{char}")
  bursts: List<Text> = ["d\r\x1ba", "?d\x1b", "dpaa3dw\r\t\r"]
  for before in app_on_each_screen() {
    for keys in singles + bursts {
      var typed = copy before, pressed = copy before
      expect play_on_terminal(edit typed, keys) == play(edit pressed, keys)
      expect typed == pressed
    }
  }
}

test "on every screen, a capital is its small letter and a line feed is Enter" {
  for app in app_on_each_screen() {
    expect after_bytes(app, "\n") == after_bytes(app, "\r")
    for letter in "abcdefghijklmnopqrstuvwxyz".chars {
      expect after_bytes(app, "{letter}".upper_ascii()) == after_bytes(app, "{letter}")
    }
  }
}

test "other control keys, and capitals outside A to Z, do nothing" {
  for app in app_on_each_screen() {
    for key in ["\x01", "\x0b", "\x0e", "\x10", "\x11", "Ä"] { expect after_bytes(app, key) == app }
  }
}

test "no keys break a screen, or make a message too long for its place" (number: u32) {
  var app = App.new(Challenge.new(number)), rng = random.new(number)
  keys: List<tui.Key> = [:enter, :enter, :enter, :tab, :escape]
  letters = "wasdwasd12345bpfmnoq?".char_list().map(letter => tui.Key.char(letter))
  choices = keys + letters
  for step in 0..300 {
    app.press(choices[rng.below(choices.size)])
    expect ink.prose_rows(app.message) <= day_view.message_rows
    if story.hint(app.game) is some(hint) { expect ink.prose_rows(hint) == 1 }
    if step % 5 == 0 { expect not page_of(app).text().is_blank() }
  }
}
