import ./app { App }
import ./day_view
import ./expeditions { expedition, game_after, model_dots, model_thread }
import ./ink
import ./player {
  after_bytes, after_keys, app_for, dots_on_map, palace_after, press_keys, rows_on_screen,
  whereabouts, words_on_screen,
}
import ./samples
import ./story

test "each step pays out the thread, and a step onto it winds it in" {
  expect game_after([]).thread == [16]
  expect game_after([:north, :east, :south]).thread == [16, 11, 12, 17]
  expect game_after([:north, :east, :south, :north]).thread == [16, 11, 12]
  expect game_after([:north, :east, :south, :west]).thread == [16]
  expect thread_after_step([16, 11, 12, 7, 6], 11) == [16, 11]
}

test "the thread lies where it is after a refused step, and overnight" {
  var game = game_after([:north, :east])
  expect game.walk(:north) fails :wall
  game.sleep()
  expect game.thread == [16, 11, 12]
}

test "the map shows the thread in the middle of its doorways, but only by day" {
  var app = palace_after(4, "\rwwa" + each("", "f"))
  expect dots_on_map(app) == [(10, 7), (15, 9), (15, 13)]
  app.press(:enter)
  expect dots_on_map(app) == []
}

test "a new or restarted game begins with the thread wound in" {
  var app = App { ..palace_after(4, "\rwwa"), screen: :ending }
  press_keys(edit app, each("n\r", "r\r"))
  expect app.game.thread == [courtyard] and dots_on_map(app) == []
}

fn check_refusal(edit app: App, message: Str) {
  before = copy app.game
  press_keys(edit app, "b")
  expect app.game == before and app.message == message
  expect words_on_screen(app).contains(message)
}

test "b takes an hour for each room, and winds the thread in" {
  var app = palace_after(4, "\rwwa")
  expect whereabouts(app) == ("Orangery", 4)
  press_keys(edit app, "b")
  expect whereabouts(app) == ("Courtyard", 1) and dots_on_map(app) == []
  expect rows_on_screen(app)[19]
    == " You follow your thread back. Today's Speaker is one of the Langurs."
  check_refusal(edit app, "You're already in the Courtyard.")
}

test "ordinary steps wind the thread in too, but can leave her an hour short" {
  var app = palace_after(4, "\rwwads")
  expect whereabouts(app) == ("Fig Court", 0) and dots_on_map(app) == [(15, 13)]
  check_refusal(
    edit app,
    "Following your thread back takes 1 hour, and there isn't enough daylight.",
  )
}

test "b follows the thread even if there's a shorter way" {
  var app = palace_after(1, "\rawd")
  expect whereabouts(app) == ("Cloister", 4)
  (key, hours) = each(("b", 1), ("s", 3))
  press_keys(edit app, key)
  expect whereabouts(app) == ("Courtyard", hours) and dots_on_map(app) == []
}

test "if it's too late to follow the thread, she can in the morning" {
  var app = palace_after(1, "\rawdw")
  check_refusal(
    edit app,
    "Following your thread back takes 4 hours, and there isn't enough daylight.",
  )
  dots = dots_on_map(app)
  expect whereabouts(app) == ("Orangery", 2) and dots.size == 4
  press_keys(edit app, "\rn")
  expect app.game.day == 2 and dots_on_map(app) == dots
  press_keys(edit app, "b")
  expect whereabouts(app) == ("Courtyard", 6)
  expect words_on_screen(app).contains("You pick up a comb.")
}

test "a thread that takes over 10 hours has to be wound in on foot first" {
  var setup = samples.sample_setup()
  for (a, b) in grid.adjoining_pairs() { setup.palace.set_between(a, b, :open_door) }
  var app = app_for(samples.game_without_notices(setup))
  press_keys(edit app, "awwwddd\rnsaas\rn")
  expect app.game.hours == 10
  check_refusal(
    edit app,
    "Following your thread back takes 11 hours, and there isn't enough daylight.",
  )
  press_keys(edit app, "w\rnb")
  expect whereabouts(app) == ("Courtyard", 0)
}

test "she meets the Speaker as she arrives, and a motion that would have lapsed stands" {
  var app = palace_after(13, "\rpw\rw\r\rw\r")
  expect whereabouts(app).0 == "Treasury"
  expect words_on_screen(app).contains("The Macaques' motion lapses")
  council = copy app
  press_keys(edit app, "b")
  expect app == council

  app.press(:escape)
  press_keys(edit app, "b")
  shown = words_on_screen(app)
  expect whereabouts(app) == ("Courtyard", 6)
  expect shown.contains("You pick up a comb.") and shown.contains("The Macaques prize")
  app.press(:enter)
  expect words_on_screen(app).contains("The Macaques move:")
}

test "a door that's shut on the thread stops b, until it's opened or she has wound in past it" {
  var game = game_after([:north, :east, :south])
  for motion in [Motion.shut(11, 16), :shut(12, 17)] { carry(edit game, motion) }
  var app = app_for(game)
  check_refusal(
    edit app,
    "You can't follow your thread back: the door between the Baths and the Cistern is shut. "
      + "You'll have to walk round.",
  )
  carry(edit app.game, :open(12, 17))
  expect app.game.hurry_back() fails Snag.shut_door(11, 16)

  if each(true, false) { carry(edit app.game, :open(11, 16)) } else { press_keys(edit app, "ad") }
  app.game.hurry_back()
  expect app.game.position == courtyard
}

test "a Speaker's motion can shut a door on the thread, and she can still walk round" {
  var app = palace_after(8, "\rw\rn\r\r\rn")
  check_refusal(
    edit app,
    "You can't follow your thread back: the door between the Aviary and the Courtyard is shut. "
      + "You'll have to walk round.",
  )
  press_keys(edit app, "asd")
  expect whereabouts(app) == ("Courtyard", 7) and dots_on_map(app) == []
}

test "with too few hours and a shut door, she's told of the door" {
  var game = game_after([:north, :east])
  carry(edit game, :shut(11, 16))
  game.hours = 1
  expect game.hurry_back() fails Snag.shut_door(11, 16)
}

test "b names the shut door and not the daylight, and she can walk round today" {
  var app = palace_after(304, "\raw\r\t\t\r\rdds")
  check_refusal(
    edit app,
    "You can't follow your thread back: the door between the Ballroom and the Vinery is shut. "
      + "You'll have to walk round.",
  )
  expect whereabouts(app) == ("Library", 4)
  press_keys(edit app, "a")
  expect whereabouts(app) == ("Courtyard", 3)
}

test "she doesn't meet a stranger who has been given a room on the thread" {
  var game = game_after([:north, :east, :east])
  carry(edit game, :grant(12, :capuchins))
  game.hurry_back()
  expect game.hours == 7 and not game.relation(:capuchins).is_met
}

test "with just enough daylight, B takes her back before the day ends" {
  away = palace_after(5, "\rawdd")
  expect story.room_name(away.game, away.game.position) == "the Library" and away.game.hours == 4
  back = after_bytes(away, "B")
  expect story.room_name(back.game, back.game.position) == "the Courtyard"
  expect back.game.hours == 0 and back.game.day == 1 and back.screen is :day
}

test "b does nothing on other screens, even when she's out with time to spare" {
  var apps = ["?", "q", "m", "\r", "\r\r", "\r\r\r"].map(keys => palace_after(8, "\r\rnd{keys}"))
  apps.push(App { ..palace_after(8, "\rd"), screen: :ending })
  apps.push(App { ..palace_after(8, "\rd"), cover: :title })
  expect apps[3].screen is :hearing(_)
  for app in apps {
    expect app.game.thread.size == 2 and after_keys(app, "b") == app
  }
}

type Outcome = moved | already_back | too_dark | shut_door

fn check_hurry(edit app: App, rooms: [Room]) -> Outcome {
  before = copy app.game
  press_keys(edit app, "b")
  expect ink.prose_rows(app.message) <= day_view.message_rows
  entered = rooms.size - 1
  doors = List.filled_by(entered, at => (rooms[entered - at], rooms[entered - at - 1]))
  (outcome, words) = if entered == 0 {
    (Outcome.already_back, "You're already")
  } else if doors.first_where(((a, b)) => not before.palace.is_open(a, b)) is some((near, far)) {
    door = "the door between {story.room_name(before, near)} and {story.room_name(before, far)}"
    (Outcome.shut_door, "You can't follow your thread back: {door} is shut.")
  } else if entered > before.hours {
    (Outcome.too_dark, "Following your thread back takes {entered} hour")
  } else {
    (Outcome.moved, "You follow your thread back.")
  }

  expect app.message.starts_with(words)
  if outcome is :moved {
    expect app.game.position == courtyard and app.game.hours == before.hours - entered
  } else {
    expect app.game == before
  }

  if app.message.contains("daylight") {
    var rested = Game { ..before, hours: entered }
    expect rested.hurry_back() succeeds
  }

  outcome
}

fn check_expedition(seed: u32) -> List<Outcome> {
  var trail: List<Room> = [courtyard], outcomes = List<Outcome>()
  for outing in expedition(seed) {
    var app = copy outing.dawn
    for key in outing.keys.chars {
      if key == 'b' {
        outcomes.push(check_hurry(edit app, model_thread(trail)))
      } else {
        press_keys(edit app, "{key}")
      }

      trail.push(app.game.position)
      expect app.game.thread == model_thread(trail)
    }

    if app.game.is_won() { break }
    expect dots_on_map(app).sorted() == model_dots(model_thread(trail)).sorted()
  }

  outcomes
}

test "the thread, its dots and b agree with the model" (seed: u32) { _ = check_expedition(seed) }

test "those expeditions reach every outcome" {
  var seen = Set<Outcome>()
  for seed in 0..20 { seen.extend(check_expedition(u32(seed))) }
  expect seen == Set.of(Outcome.all)
}
