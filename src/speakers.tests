// A Speaker's motion as she sees it: the notice and its banner, the hearing, and a lapse.
import ./app { App }
import ./challenge { Challenge }
import ./family { Family }
import ./player {
  above_keys, after_keys, counted, moments_by_day, palace_after, play, press_keys, rows_on_screen,
  sample_moments, screen_of, words_on_screen,
}
import ./story

test "a Speaker's notice shows all day, with its door marked" {
  var app = palace_after(8, "\r\rn")
  key = each("", "f", "3", "p", "w", "a", "d", "s")
  screen = play(edit app, key)
  doorway = if key == "w" { "► · ◄" } else { "►   ◄" }
  expect screen.contains("The Macaques will bring a motion at dusk")
  expect screen.lines()[13].char_list()[13..18] == doorway.char_list()
  expect screen.contains("Record to beat: 11 nights")
}

test "a notice of a room marks its name" {
  var app = palace_after(9, "\r\rn")
  screen = play(edit app, "p")
  expect screen.contains("► Gallery ◄") and screen.contains("♥ Macaques by night 4!")
}

test "in some palaces, no Speaker ever gives notice" {
  var app = palace_after(3, "\r")
  for _ in 0..20 {
    expect not play(edit app, "\rn").contains("will bring a motion")
  }

  expect screen_of(app).contains("Day 21")
}

test "the Speaker's motion is heard first, and looking at it is free" {
  day = palace_after(8, "\r\rn")
  var app = copy day
  hearing = play(edit app, "\r")
  expect hearing.contains(
    "The Macaques move:\n Shut the door between the Aviary and the Courtyard."
  )
  expect hearing.contains("7 aye 13 unknown 5 nay") and hearing.contains("Macaques   7 AYE by 4")
  expect play(edit app, "nwasd12345pf \t") == hearing
  expect after_keys(app, "\x1b") == day

  minutes = play(edit app, "\r")
  expect minutes.contains("CARRIED") and minutes.contains("13 aye 7 abstain 5 nay")
  expect minutes.contains("An adult leaves the Langurs for the Capuchins")
  expect minutes.count("That's why we moved it.") == 1
}

test "her own council follows on the same night, with no way back to the day" {
  var app = palace_after(8, "\r\rn\r\r")
  theirs = screen_of(app)
  council = play(edit app, each("\r", "\x1b", " "))
  expect council.contains("Night 2  Parliament is in session") and not council.contains("Esc")
  expect council.contains("Langurs    4") and council.contains("Capuchins  7")
  expect after_keys(app, "\x1b") == app

  hers = play(edit app, "w\r")
  expect hers.contains("Open the door between the Courtyard and the Aviary.")
  expect hers.contains("Night 2   DEFEATED") and hers.contains("4 aye 7 abstain 14 nay")
  expect play(edit app, "\r").contains("Day 3")
  expect above_keys(play(edit app, "m")) == above_keys(hers)
  expect above_keys(play(edit app, "a")) == above_keys(theirs)
}

test "opposing costs no favors if she loses, or if the pledge alone was enough" {
  (keys, verdict, count, sums) = each(
    ("3", "CARRIED", "13 aye", "-3 0 +1"),
    ("3p", "DEFEATED", "6 aye 7 abstain 12 nay", "-3 -5 -4"),
  )
  var app = palace_after(8, "\r\rn{keys}")
  minutes = play(edit app, "\ro\r")
  expect minutes.contains(verdict) and minutes.contains(count)
  expect counted(minutes, "Macaques") == sums and app.game.relation(:macaques).favors == 3
}

test "favors that defeat a Speaker's motion are spent, and its door isn't brought up again" {
  var app = palace_after(18, "\r\rn3")
  seats = app.game.seats
  minutes = play(edit app, "\ro\r")
  expect minutes.contains("DEFEATED") and minutes.contains("9 aye 9 abstain 7 nay")
  expect app.game.relation(:macaques).favors == 0 and app.game.seats == seats
  expect play(edit app, "\rn\r").contains("The Howlers move:\n Give the Aqueduct to the Howlers.")
}

test "a wanted room that a Speaker wins keeps her promise, which is news once" {
  var app = palace_after(9, "\r\rnp")
  minutes = play(edit app, "\r\r")
  expect minutes.contains("Give the Gallery to the Macaques.") and minutes.contains("CARRIED")
  expect minutes.contains("15 aye 5 abstain 5 nay")
  expect minutes.contains("An adult leaves the Capuchins for the Macaques")
  expect minutes.contains("You've kept your word to the Macaques, so their pledge stands.")
  expect not play(edit app, "\rn").contains("kept your word")
}

test "a family that she has wronged votes for what she opposes" {
  var app = palace_after(4, "\rp")
  for _ in 0..4 {
    expect not screen_of(app).contains("will bring a motion")
    press_keys(edit app, "\rn")
  }

  silent = play(edit app, "\r")
  expect silent.contains("Give the Aviary to the Capuchins.")
  expect silent.contains("13 aye 7 abstain 5 nay")
  expect play(edit app, "o").contains("16 aye 4 abstain 5 nay")
  expect play(edit app, "o") == silent
}

test "her stand outlasts the minutes, the rules and q, but not a return to the day" {
  silent = palace_after(8, "\r\rn\r")
  var app = after_keys(silent, "o")
  (key, page) = each(("m", "No vote has been held"), ("?", "WALKING"), ("q", "L E A V E"))
  expect play(edit app, key).contains(page)
  expect play(edit app, "\x1b").contains("You oppose it")
  expect after_keys(after_keys(app, "\x1b"), "\r") == silent
}

test "in a restarted game, the Speakers begin afresh" {
  ended = App { ..palace_after(8, "\r\rn\r\r\rn"), screen: :ending }
  expect after_keys(ended, "r\r\rn\r") == palace_after(8, "\r\rn\r")
}

// She's in the Treasury, and the Macaques have given notice of shutting the door behind her.
fn app_beyond_the_door() -> App { palace_after(13, "\rpw\rw\r\rw") }

test "a motion that would shut her away lapses, and stands again if she walks back" {
  var app = app_beyond_the_door()
  council = play(edit app, "\r")
  expect council.contains("Parliament is in session") and council.contains("Esc back")
  expect council.contains("The Macaques' motion lapses: it would shut your camp away")
  expect play(edit app, "\x1b").contains("The Macaques' motion lapses if you camp here")
  expect play(edit app, "s\r").contains("Shut the door between the Treasury and the Fig Court.")
  minutes = play(edit app, "\r")
  expect minutes.contains("CARRIED") and minutes.contains("19 aye 6 nay")
  expect counted(minutes, "Langurs") == "0 0 +3"
}

test "a lapsed motion has no minutes, and may come again" {
  var app = palace_after(23, "\r\rn")
  notice = app.game.agenda
  expect play(edit app, "a\r").contains("motion lapses")
  expect play(edit app, "nd\rn\rn\rn\r").contains("Night 6  The Speaker has the floor")
  expect app.game.agenda == notice and play(edit app, "m").contains("No vote has been held yet.")
}

test "the banner says that a motion lapses for just as long as she stands where it would" {
  due = " The Macaques will bring a motion at dusk "
  var app = App.new(Challenge.new(203))
  expect play(edit app, "\r\rn").lines()[1].contains(due)
  beyond = play(edit app, "d").lines()
  expect beyond[1].contains(" The Macaques' motion lapses if you camp here ")
  expect beyond[14..17].map(line => line.char_list()[20]) == "▼·▲".char_list()

  council = play(edit app, "\r")
  expect council.contains("Parliament is in session") and council.contains("motion lapses: it")
  press_keys(edit app, "\x1b")
  expect play(edit app, "a").lines()[1].contains(due)
  expect play(edit app, "\r").contains("The Macaques move:")
}

test "beyond the door but with another way round, she's told that the motion will be brought" {
  var app = App.new(Challenge.new(8))
  expect play(edit app, "\rw\rn").contains("The Macaques will bring a motion at dusk")
  expect play(edit app, "\r\r\rn").lines()[13].char_list()[14..17] == "▒·▒".char_list()
  expect play(edit app, "b").contains("the door between the Aviary and the")
  expect story.room_name(app.game, app.game.position) == "the Aviary" and app.game.hours == 10
}

// Goes on to dusk, and returns the banner's row as it was by day.
fn check_banner(take app: App) -> Text {
  banner = rows_on_screen(app)[1]
  mover = Family.all[(app.game.day - 1) % 5].title
  app.press(:enter)
  dusk = words_on_screen(app)
  is_heard = dusk.contains("The {mover} move:")
  has_lapsed = dusk.contains("The {mover}' motion lapses:")
  expect banner.contains(" The {mover} will bring a motion at dusk ") == is_heard
  expect banner.contains(" The {mover}' motion lapses if you camp here ") == has_lapsed
  expect banner.contains("motion") == (is_heard or has_lapsed)
  banner
}

test "the banner says just what becomes of the Speaker's motion if she presses Enter" (seed: u32) {
  for app in moments_by_day(seed) { _ = check_banner(app) }
}

test "those games show both banners, and days with neither" {
  banners = sample_moments().map(app => check_banner(app))
  expect banners.any(row => row.contains("will bring"))
    and banners.any(row => row.contains("lapses"))
  expect banners.any(row => not row.contains("motion"))
}
