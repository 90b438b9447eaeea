import random
import ./challenge { Challenge }
import ./player {
  after_bytes, after_keys, app_on_each_screen, palace_after, play, play_on_terminal, sample_app,
  sample_screen,
}
import ./story

test "a small terminal gets a warning, and a large one has the page in its middle" {
  var app = sample_app()
  expect play_on_terminal(edit app, "", each((79, 24), (80, 23), (30, 1)))
    .contains("enlarge this to 80×24")
  expect play_on_terminal(edit app, "", (100, 30)).lines()[3].starts_with("           Day 1")
}

test "she can play with Caps Lock on, and with the keypad's Enter" {
  var app = App.new(Challenge.new(1))
  day = play_on_terminal(edit app, "\rWP")
  expect app.game.palace.rooms[app.game.position].place is :cloister
  expect day.contains("8 hours until dusk") and day.contains("♥ Capuchins by night 3!")
  expect play_on_terminal(edit app, "\n").contains("Parliament is in session")
  expect play_on_terminal(edit app, "Q").contains("L E A V E") and not app.has_quit
  _ = play_on_terminal(edit app, "Y")
  expect app.has_quit
}

// The other tests rely on this when they press keys directly.
test "on every screen, a terminal passes each key on to the app, and shows its page" {
  singles = "abcdefghijklmnopqrstuvwxyz0123456789? \r\t\x1b".char_list().map(char => "{char}")
  bursts: List<Text> = ["d\r\x1ba", "?d\x1b", "dpaa3dw\r\t\r"]
  for before in app_on_each_screen() {
    for keys in singles + bursts {
      var typed = copy before, pressed = copy before
      expect play_on_terminal(edit typed, keys) == play(edit pressed, keys)
      expect typed == pressed
    }
  }
}

test "on every screen, a capital is its small letter and a line feed is Enter" {
  for app in app_on_each_screen() {
    expect after_bytes(app, "\n") == after_bytes(app, "\r")
    for letter in "abcdefghijklmnopqrstuvwxyz".chars {
      expect after_bytes(app, "{letter}".upper_ascii()) == after_bytes(app, "{letter}")
    }
  }
}

test "other control keys, and capitals outside A to Z, do nothing" {
  for app in app_on_each_screen() {
    for key in ["\x01", "\x0b", "\x0e", "\x10", "\x11", "Ä"] { expect after_bytes(app, key) == app }
  }
}

test "b does nothing on other screens, even when she's out with time to spare" {
  var apps = ["?", "q", "m", "\r", "\r\r", "\r\r\r"].map(keys => palace_after(8, "\r\rnd{keys}"))
  apps.push(App { ..palace_after(8, "\rd"), screen: :ending })
  apps.push(App { ..palace_after(8, "\rd"), cover: :title })
  expect apps[3].screen is :hearing(_)
  for app in apps {
    expect app.game.thread.size == 2 and after_keys(app, "b") == app
  }
}

test "with just enough daylight, B takes her back before the day ends" {
  away = palace_after(5, "\rawdd")
  expect story.room_name(away.game, away.game.position) == "the Library" and away.game.hours == 4
  back = after_bytes(away, "B")
  expect story.room_name(back.game, back.game.position) == "the Courtyard"
  expect back.game.hours == 0 and back.game.day == 1 and back.screen is :day
}

test "the council's screen reminds her what the families want" {
  screen = sample_screen("p\r")
  expect screen.contains("♥ Cistern, Armory") and screen.contains("♥ Langurs by night 3!")
}

test "no keys break a screen, or make a message too long for its place" (number: u32) {
  var app = App.new(Challenge.new(number)), rng = random.new(number)
  keys: List<tui.Key> = [:enter, :enter, :enter, :tab, :escape]
  letters = "wasdwasd12345bpfmnoq?".char_list().map(letter => tui.Key.char(letter))
  choices = keys + letters
  for step in 0..300 {
    app.press(choices[rng.below(choices.size)])
    expect ink.prose_rows(app.message) <= day_view.message_rows
    if story.hint(app.game) is some(hint) { expect ink.prose_rows(hint) == 1 }
    if step % 5 == 0 { expect not page_of(app).text().is_blank() }
  }
}
