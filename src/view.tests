import random
import ./challenge { Challenge }
import ./game { Game }
import ./player {
  above_keys, after_bytes, after_keys, palace_after, play, play_on_terminal, sample_app,
  sample_screen,
}
import ./samples
import ./story

test "a small terminal gets a warning, and a large one has the page in its middle" {
  var app = sample_app()
  expect play_on_terminal(edit app, "", each((79, 24), (80, 23), (30, 1)))
    .contains("enlarge this to 80×24")
  expect play_on_terminal(edit app, "", (100, 30)).lines()[3].starts_with("           Day 1")
}

test "she can play with Caps Lock on, and with the keypad's Enter" {
  var app = App.new(Challenge.new(1))
  day = play_on_terminal(edit app, "\rWP")
  expect app.game.palace.rooms[app.game.position].place is :cloister
  expect day.contains("8 hours until dusk") and day.contains("♥ Capuchins by night 3!")
  expect play_on_terminal(edit app, "\n").contains("Parliament is in session")
  expect play_on_terminal(edit app, "Q").contains("L E A V E") and not app.has_quit
  _ = play_on_terminal(edit app, "Y")
  expect app.has_quit
}

fn app_on_each_screen() -> List<App> {
  three_votes = "w" + "\r\t\r\r".repeat(3)
  var apps = ["", "?", "?\r", "?\r\r", "dq", "w\r", "w\r\t\r", "m", "{three_votes}ma"].map(
    keys => after_keys(sample_app(), keys)
  )
  for keys in ["\r\rn\r", "\r\rn\r\r"] { apps.push(palace_after(8, keys)) }
  apps.push(App { ..sample_app(), cover: :title })
  apps.push(App { ..sample_app(), screen: :ending })
  apps
}

// The other tests rely on this when they press keys directly.
test "on every screen, a terminal passes each key on to the app, and shows its page" {
  singles = "abcdefghijklmnopqrstuvwxyz0123456789? \r\t\x1b".char_list().map(char => "{char}")
  bursts: List<Text> = ["d\r\x1ba", "?d\x1b", "dpaa3dw\r\t\r"]
  for before in app_on_each_screen() {
    for keys in singles + bursts {
      var typed = copy before, pressed = copy before
      expect play_on_terminal(edit typed, keys) == play(edit pressed, keys)
      expect typed == pressed
    }
  }
}

test "on every screen, a capital is its small letter and a line feed is Enter" {
  for app in app_on_each_screen() {
    expect after_bytes(app, "\n") == after_bytes(app, "\r")
    for letter in "abcdefghijklmnopqrstuvwxyz".chars {
      expect after_bytes(app, "{letter}".upper_ascii()) == after_bytes(app, "{letter}")
    }
  }
}

test "other control keys, and capitals outside A to Z, do nothing" {
  for app in app_on_each_screen() {
    for key in ["\x01", "\x0b", "\x0e", "\x10", "\x11", "Ä"] { expect after_bytes(app, key) == app }
  }
}

// She has promised the Howlers a room by night 3, and won them the Gallery on night 1.
fn app_with_promise_kept() -> App { after_keys(App.new(Challenge.new(9)), "\rwp3\rdd3\r\r") }

test "before its deadline, the forecast warns that a promise would be waiting again" {
  var app = app_with_promise_kept()
  screen = play(edit app, "sp\rddw4")
  expect screen.contains("Night 2") and screen.contains("Give the Gallery to the Tamarins.")
  expect screen.contains("11 aye 9 unknown 5 abstain")
  expect screen.contains("If this carries, you'll owe the Howlers a ♥ room again, by night 3.")
  expect screen.contains("♥ Macaques by night 4!") and screen.contains("Enter propose")

  refused = play(edit app, "3")
  expect refused.contains("Out of order") and not refused.contains("If this carries")
}

test "from its deadline on, the forecast warns that a promise would be broken" {
  var app = app_with_promise_kept()
  night = each(3, 4, 9)
  screen = play(edit app, "sp{"\rn".repeat(night - 2)}\rddw4")
  expect screen.contains("Night {night}") and screen.contains("Give the Gallery to the Tamarins.")
  expect screen.contains("If this carries, you'll break your word to the Howlers: 5 against you.")
}

test "there's no warning about a room that its holder doesn't want" {
  var app = app_with_promise_kept()
  screen = play(edit app, "sp\raa4")
  expect screen.contains("Give the Cloister to the Tamarins.") and screen.contains("13 needed")
  expect not screen.contains("If this carries")
}

test "there's no warning about a family that hasn't pledged" {
  var app = App.new(Challenge.new(9))
  screen = play(edit app, "\rw3\rdd3\r\r\rdd4")
  expect app.game.holds_wanted_room(:howlers)
  expect screen.contains("Give the Gallery to the Tamarins.") and screen.contains("13 needed")
  expect not screen.contains("If this carries")
}

test "there's no warning if the family would keep another wanted room, or can't lose this one" {
  (second_room, forecast, is_warned) = each<(Int?, Str, Bool)>(
    (0, "13 needed", true),
    (12, "13 needed", false),
    (none, "Out of order", false),
  )
  var setup = samples.sample_setup()
  setup.wishes[0].wanted_rooms = [11, 12]
  if second_room is some(room) { setup.palace.rooms[room].holder = :langurs }
  var app = App.new(Challenge { number: 7, start: Game.new(setup), record: 10 })
  screen = play(edit app, "\rpw\r2")
  expect screen.contains("Give the Orchard to the Macaques.") and screen.contains(forecast)
  expect screen.contains("If this carries") == is_warned
}

test "m opens the latest minutes, and she can turn to the others" {
  var app = app_with_promise_kept()
  tonight = play(edit app, "sp\rn\rddw4\r")
  latest = play(edit app, "\rm")
  expect above_keys(latest) == above_keys(tonight)
  expect latest.contains("Night 3   CARRIED") and latest.contains("16 aye 9 abstain")
  expect latest.contains("You've broken your word to the Howlers, who now count 5 against you.")
  expect latest.lines()[23].trim() == "← earlier  → later  Enter/Esc/m back"

  (left, right) = each(("a", "d"), ("h", "l"), ("\x1b[D", "\x1b[C"))
  first = play_on_terminal(edit app, left)
  expect first.contains("Night 1   CARRIED") and first.contains("15 aye 5 abstain 5 nay")
  expect first.lines()[11].starts_with(" Howlers") and first.contains("+5    +17\n  4 AYE")
  expect first.contains("You've kept your word to the Howlers, so their pledge stands.")
  expect play_on_terminal(edit app, left) == first
  expect play_on_terminal(edit app, right.repeat(2)) == latest

  day = play(edit app, "\x1b")
  expect day.contains("Day 4") and day.contains("10 hours until dusk")
}

test "closing the minutes leaves her motion drafted, and holds no vote on it" {
  council = after_keys(app_with_promise_kept(), "sp\rddw4")
  var app = copy council
  expect play(edit app, "m").contains("Night 1   CARRIED")
  screen = play(edit app, each("\r", "\x1b", "m"))
  expect screen.contains("Night 2  Parliament is in session")
  expect screen.contains("Give the Gallery to the Tamarins.") and app == council
}

test "there are no minutes until the first vote, even after a passed night or a refused motion" {
  before = after_keys(App.new(Challenge.new(1)), each("\r", "\r\r", "\r\rn", "\r\r1\r"))
  var app = copy before
  expect play(edit app, each("m", "ma", "md")).contains("No vote has been held yet.")
  expect after_keys(app, each("\r", "\x1b", "m")) == before
}

test "a new or restarted game has no minutes" {
  var app = App { ..app_with_promise_kept(), screen: :ending }
  expect play(edit app, "{each("n", "r")}\rm").contains("No vote has been held yet.")
}

test "the rules and the question on quitting return to the page that she was reading" {
  reading = after_keys(app_with_promise_kept(), "sp\rddw4\r\rma")
  expect after_keys(reading, each("?\r\r\r", "?d\x1b", "qn", "q\r")) == reading
}

test "m does nothing on other screens" {
  for app in app_on_each_screen() {
    if app.cover is not none or app.screen is :minutes(_, _) | :ending {
      expect after_keys(app, "m") == app
    }
  }
}

test "b does nothing on other screens, even when she's out with time to spare" {
  var apps = ["?", "q", "m", "\r", "\r\r", "\r\r\r"].map(keys => palace_after(8, "\r\rnd{keys}"))
  apps.push(App { ..palace_after(8, "\rd"), screen: :ending })
  apps.push(App { ..palace_after(8, "\rd"), cover: :title })
  expect apps[3].screen is :hearing(_)
  for app in apps {
    expect app.game.thread.size == 2 and after_keys(app, "b") == app
  }
}

test "with just enough daylight, B takes her back before the day ends" {
  away = palace_after(5, "\rawdd")
  expect story.room_name(away.game, away.game.position) == "the Library" and away.game.hours == 4
  back = after_bytes(away, "B")
  expect story.room_name(back.game, back.game.position) == "the Courtyard"
  expect back.game.hours == 0 and back.game.day == 1 and back.screen is :day
}

test "the council's screen reminds her what the families want" {
  screen = sample_screen("p\r")
  expect screen.contains("♥ Cistern, Armory") and screen.contains("♥ Langurs by night 3!")
}

test "no keys break a screen, or make a message too long for its place" (number: u32) {
  var app = App.new(Challenge.new(number)), rng = random.new(number)
  keys: List<tui.Key> = [:enter, :enter, :enter, :tab, :escape]
  letters = "wasdwasd12345bpfmnoq?".char_list().map(letter => tui.Key.char(letter))
  choices = keys + letters
  for step in 0..300 {
    app.press(choices[rng.below(choices.size)])
    expect ink.prose_rows(app.message) <= day_view.message_rows
    if story.hint(app.game) is some(hint) { expect ink.prose_rows(hint) == 1 }
    if step % 5 == 0 { expect not page_of(app).text().is_blank() }
  }
}
