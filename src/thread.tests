import ./app { App }
import ./challenge { Challenge }
import ./reports { app_for, press_keys, screen_of, words_on_screen }
import ./samples

// The courtyard and rooms 11, 12 and 17 form a ring of open doors.
fn game_with_a_ring() -> Game {
  var setup = samples.sample_setup()
  setup.palace = setup.palace.after(:open(11, 12)).after(:open(12, 17))
  samples.game_without_notices(setup)
}

fn game_after(steps: [Direction]) -> Game {
  var game = game_with_a_ring()
  for direction in steps { game.walk(direction) }
  game
}

test "each step pays out the thread, and a step onto it winds it in" {
  expect game_after([]).thread == [16]
  expect game_after([:north, :east, :south]).thread == [16, 11, 12, 17]
  expect game_after([:north, :east, :south, :north]).thread == [16, 11, 12]
  expect game_after([:north, :east, :south, :west]).thread == [16]
  expect thread_after_step([16, 11, 12, 7, 6], 11) == [16, 11]
}

test "the thread lies where it is after a refused step, and overnight" {
  var game = game_after([:north, :east])
  expect game.walk(:north) fails :wall
  game.sleep()
  expect game.thread == [16, 11, 12]
}

// Makes every family owe her so much that the motion can't fail, and proposes it.
fn carry(edit game: Game, motion: Motion) {
  for edit relation in game.relations { relation.favors = 999 }
  expect game.propose(motion).vote.is_carried()
}

// The keys start at the title page.
fn palace_after(number: u32, keys: Str) -> App {
  var app = App.new(Challenge.new(number))
  press_keys(edit app, keys)
  app
}

// The column and row of each dot on the map, in reading order.
fn dots_on_map(edit app: App) -> List<(Int, Int)> {
  var dots = List<(Int, Int)>()
  for row, line in screen_of(edit app)[..18] {
    for column, char in line.char_list() {
      if char == '·' { dots.push((column, row)) }
    }
  }

  dots
}

test "the map shows the thread in the middle of its doorways, but only by day" {
  var app = palace_after(4, "\rwwa" + each("", "f"))
  expect dots_on_map(edit app) == [(10, 7), (15, 9), (15, 13)]
  app.press(:enter)
  expect dots_on_map(edit app) == []
}

test "a door that's shut on the thread shows both" {
  var game = game_after([:north, :east])
  for motion in [Motion.shut(11, 16), :shut(11, 12)] { carry(edit game, motion) }
  var app = app_for(game)
  screen = screen_of(edit app).map(line => line.char_list())
  expect screen[13][14..17] == "▒·▒".char_list()
  expect screen[10..13].map(line => line[20]) == "▒·▒".char_list()
}

test "a new or restarted game begins with the thread wound in" {
  var app = App { ..palace_after(4, "\rwwa"), screen: :ending }
  press_keys(edit app, each("n\r", "r\r"))
  expect app.game.thread == [courtyard] and dots_on_map(edit app) == []
}

fn whereabouts(app: App) -> (Text, Int) {
  (app.game.palace.rooms[app.game.position].place.title, app.game.hours)
}

fn check_refusal(edit app: App, message: Str) {
  before = copy app.game
  press_keys(edit app, "b")
  expect app.game == before and app.message == message
  expect words_on_screen(edit app).contains(message)
}

test "b takes an hour for each room, and winds the thread in" {
  var app = palace_after(4, "\rwwa")
  expect whereabouts(app) == ("Orangery", 4)
  press_keys(edit app, "b")
  expect whereabouts(app) == ("Courtyard", 1) and dots_on_map(edit app) == []
  expect screen_of(edit app)[19]
    == " You follow your thread back. Today's Speaker is one of the Langurs."
  check_refusal(edit app, "You're already in the Courtyard.")
}

test "ordinary steps wind the thread in too, but can leave her an hour short" {
  var app = palace_after(4, "\rwwads")
  expect whereabouts(app) == ("Fig Court", 0) and dots_on_map(edit app) == [(15, 13)]
  check_refusal(
    edit app,
    "Following your thread back takes 1 hour, and there isn't enough daylight.",
  )
}

test "b follows the thread even if there's a shorter way" {
  var app = palace_after(1, "\rawd")
  expect whereabouts(app) == ("Cloister", 4)
  (key, hours) = each(("b", 1), ("s", 3))
  press_keys(edit app, key)
  expect whereabouts(app) == ("Courtyard", hours) and dots_on_map(edit app) == []
}

test "if it's too late to follow the thread, she can in the morning" {
  var app = palace_after(1, "\rawdw")
  check_refusal(
    edit app,
    "Following your thread back takes 4 hours, and there isn't enough daylight.",
  )
  dots = dots_on_map(edit app)
  expect whereabouts(app) == ("Orangery", 2) and dots.size == 4
  press_keys(edit app, "\rn")
  expect app.game.day == 2 and dots_on_map(edit app) == dots
  press_keys(edit app, "b")
  expect whereabouts(app) == ("Courtyard", 6)
  expect words_on_screen(edit app).contains("You pick up a comb.")
}

test "she meets the Speaker as she arrives, and a motion that would have lapsed stands" {
  var app = palace_after(13, "\rpw\rw\r\rw\r")
  expect whereabouts(app).0 == "Treasury"
  expect words_on_screen(edit app).contains("The Macaques' motion lapses")
  council = copy app
  press_keys(edit app, "b")
  expect app == council

  app.press(:escape)
  press_keys(edit app, "b")
  shown = words_on_screen(edit app)
  expect whereabouts(app) == ("Courtyard", 6)
  expect shown.contains("You pick up a comb.") and shown.contains("The Macaques prize")
  app.press(:enter)
  expect words_on_screen(edit app).contains("The Macaques move:")
}

test "a door that's shut on the thread stops b, until it's opened or she has wound in past it" {
  var game = game_after([:north, :east, :south])
  for motion in [Motion.shut(11, 16), :shut(12, 17)] { carry(edit game, motion) }
  var app = app_for(game)
  check_refusal(
    edit app,
    "You can't follow your thread back: the door between the Baths and the Cistern is shut. "
      + "You'll have to walk round.",
  )
  carry(edit app.game, :open(12, 17))
  expect app.game.hurry_back() fails Snag.shut_door(11, 16)

  if each(true, false) { carry(edit app.game, :open(11, 16)) } else { press_keys(edit app, "ad") }
  app.game.hurry_back()
  expect app.game.position == courtyard
}

test "with too few hours and a shut door, she's told of the hours" {
  var game = game_after([:north, :east])
  carry(edit game, :shut(11, 16))
  game.hours = 1
  expect game.hurry_back() fails Snag.too_dark(2)
}

test "she doesn't meet a stranger who has been given a room on the thread" {
  var game = game_after([:north, :east, :east])
  carry(edit game, :grant(12, :capuchins))
  game.hurry_back()
  expect game.hours == 7 and not game.relation(:capuchins).is_met
}
