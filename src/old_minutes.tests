// Reading the minutes of earlier votes with m.
import ./app { App }
import ./player {
  above_keys, after_keys, app_on_each_screen, palace_after, play, play_on_terminal, press_keys,
  screen_of, words_on_screen,
}
import ./promises { app_with_promise_kept }

test "m opens the latest minutes, and she can turn to the others" {
  var app = app_with_promise_kept()
  tonight = play(edit app, "sp\rn\rddw4\r")
  latest = play(edit app, "\rm")
  expect above_keys(latest) == above_keys(tonight)
  expect latest.contains("Night 3   CARRIED") and latest.contains("16 aye 9 abstain")
  expect latest.contains("You've broken your word to the Howlers, who now count 5 against you.")
  expect latest.lines()[23].trim() == "← earlier  → later  Enter/Esc/m back"

  (left, right) = each(("a", "d"), ("h", "l"), ("\x1b[D", "\x1b[C"))
  first = play_on_terminal(edit app, left)
  expect first.contains("Night 1   CARRIED") and first.contains("15 aye 5 abstain 5 nay")
  expect first.lines()[11].starts_with(" Howlers") and first.contains("+5    +17\n  4 AYE")
  expect first.contains("You've kept your word to the Howlers, so their pledge stands.")
  expect play_on_terminal(edit app, left) == first
  expect play_on_terminal(edit app, right.repeat(2)) == latest

  day = play(edit app, "\x1b")
  expect day.contains("Day 4") and day.contains("10 hours until dusk")
}

test "closing the minutes leaves her motion drafted, and holds no vote on it" {
  council = after_keys(app_with_promise_kept(), "sp\rddw4")
  var app = copy council
  expect play(edit app, "m").contains("Night 1   CARRIED")
  screen = play(edit app, each("\r", "\x1b", "m"))
  expect screen.contains("Night 2  Parliament is in session")
  expect screen.contains("Give the Gallery to the Tamarins.") and app == council
}

test "there are no minutes until the first vote, even after a passed night or a refused motion" {
  before = palace_after(1, each("\r", "\r\r", "\r\rn", "\r\r1\r"))
  var app = copy before
  expect play(edit app, each("m", "ma", "md")).contains("No vote has been held yet.")
  expect after_keys(app, each("\r", "\x1b", "m")) == before
}

test "a new or restarted game has no minutes" {
  var app = App { ..app_with_promise_kept(), screen: :ending }
  expect play(edit app, "{each("n", "r")}\rm").contains("No vote has been held yet.")
}

test "the rules and the question on quitting return to the page that she was reading" {
  reading = after_keys(app_with_promise_kept(), "sp\rddw4\r\rma")
  expect after_keys(reading, each("?\r\r\r", "?d\x1b", "qn", "q\r")) == reading
}

test "m does nothing on other screens" {
  for app in app_on_each_screen() {
    if app.cover is not none or app.screen is :report(_) | :ending {
      expect after_keys(app, "m") == app
    }
  }
}

// Reads back to the first vote and on to the latest, with keys between that would otherwise play.
// `seen` has each page as she saw it on its night.
fn check_old_minutes(before: App, seen: [Text]) {
  var app = copy before
  press_keys(edit app, "m")
  expect words_on_screen(app).contains("No vote has been held") == seen.is_empty()
  for page in reverse seen {
    expect above_keys(screen_of(app)) == page
    press_keys(edit app, "ws12345pfn a")
  }

  press_keys(edit app, "d".repeat(seen.size))
  if seen.last() is some(latest) { expect above_keys(screen_of(app)) == latest }
  app.press(:enter)
  expect app == before
}

// These games take rooms back, so their news of promises goes out of date.
test "after every night, all the old minutes still say what they said" (seed: u32) {
  var seen = List<Text>()
  for app in promises.check_promises(seed).nights {
    if app.screen is :report(_) { seen.push(above_keys(screen_of(app))) }
    check_old_minutes(App { ..app, screen: :day }, seen)
  }
}
