import random
import ./app { App }
import ./day_view
import ./ink
import ./player { app_for, palace_after, press_keys, rows_on_screen, words_on_screen }
import ./samples
import ./story

// The courtyard and rooms 11, 12 and 17 form a ring of open doors.
fn game_with_a_ring() -> Game {
  var setup = samples.sample_setup()
  setup.palace = setup.palace.after(:open(11, 12)).after(:open(12, 17))
  samples.game_without_notices(setup)
}

fn game_after(steps: [Direction]) -> Game {
  var game = game_with_a_ring()
  for direction in steps { game.walk(direction) }
  game
}

test "each step pays out the thread, and a step onto it winds it in" {
  expect game_after([]).thread == [16]
  expect game_after([:north, :east, :south]).thread == [16, 11, 12, 17]
  expect game_after([:north, :east, :south, :north]).thread == [16, 11, 12]
  expect game_after([:north, :east, :south, :west]).thread == [16]
  expect thread_after_step([16, 11, 12, 7, 6], 11) == [16, 11]
}

test "the thread lies where it is after a refused step, and overnight" {
  var game = game_after([:north, :east])
  expect game.walk(:north) fails :wall
  game.sleep()
  expect game.thread == [16, 11, 12]
}

// Makes every family owe her so much that the motion can't fail, and proposes it.
fn carry(edit game: Game, motion: Motion) {
  for edit relation in game.relations { relation.favors = 999 }
  minutes = game.propose(motion)
  expect minutes.vote.is_carried()
}

// The column and row of each dot on the map, in reading order.
fn dots_on_map(app: App) -> List<(Int, Int)> {
  var dots = List<(Int, Int)>()
  for row, line in rows_on_screen(app)[..18] {
    for column, char in line.char_list() {
      if char == '·' { dots.push((column, row)) }
    }
  }

  dots
}

test "the map shows the thread in the middle of its doorways, but only by day" {
  var app = palace_after(4, "\rwwa" + each("", "f"))
  expect dots_on_map(app) == [(10, 7), (15, 9), (15, 13)]
  app.press(:enter)
  expect dots_on_map(app) == []
}

test "a door that's shut on the thread shows both" {
  var game = game_after([:north, :east])
  for motion in [Motion.shut(11, 16), :shut(11, 12)] { carry(edit game, motion) }
  var app = app_for(game)
  screen = rows_on_screen(app).map(line => line.char_list())
  expect screen[13][14..17] == "▒·▒".char_list()
  expect screen[10..13].map(line => line[20]) == "▒·▒".char_list()
}

// From top to bottom, the wall between two rooms that are side by side.
fn side_wall(app: App, west: Str, east: Str) -> Text {
  titles = app.game.palace.rooms.map(chamber => "{chamber.place.title}")
  room = titles.find_where(title => title == east) else panic("there's no such room")
  expect titles[room - 1] == west
  (x, y) = (10 * (room % 5), 4 * (room / 5) + 2)
  rows_on_screen(app)[y..y + 3].map(line => "{line.char_list()[x]}").join("")
}

test "between a Speaker's arrows, the thread's dot gives way to a shut door" {
  var app = palace_after(1031, "\raw2bwds\r\t\t\t\r\r")
  expect side_wall(app, "Lily Pool", "Treasury") == "▼▒▲"
  expect dots_on_map(app) == [(15, 13)]
}

test "beside a room that a Speaker's arrows mark, a shut door keeps the thread's dot" {
  var app = palace_after(20, "\rwa\rd\r\r")
  expect side_wall(app, "Baths", "Pantry") == "►·▒"
}

test "a new or restarted game begins with the thread wound in" {
  var app = App { ..palace_after(4, "\rwwa"), screen: :ending }
  press_keys(edit app, each("n\r", "r\r"))
  expect app.game.thread == [courtyard] and dots_on_map(app) == []
}

fn whereabouts(app: App) -> (Text, Int) {
  (app.game.palace.rooms[app.game.position].place.title, app.game.hours)
}

fn check_refusal(edit app: App, message: Str) {
  before = copy app.game
  press_keys(edit app, "b")
  expect app.game == before and app.message == message
  expect words_on_screen(app).contains(message)
}

test "b takes an hour for each room, and winds the thread in" {
  var app = palace_after(4, "\rwwa")
  expect whereabouts(app) == ("Orangery", 4)
  press_keys(edit app, "b")
  expect whereabouts(app) == ("Courtyard", 1) and dots_on_map(app) == []
  expect rows_on_screen(app)[19]
    == " You follow your thread back. Today's Speaker is one of the Langurs."
  check_refusal(edit app, "You're already in the Courtyard.")
}

test "ordinary steps wind the thread in too, but can leave her an hour short" {
  var app = palace_after(4, "\rwwads")
  expect whereabouts(app) == ("Fig Court", 0) and dots_on_map(app) == [(15, 13)]
  check_refusal(
    edit app,
    "Following your thread back takes 1 hour, and there isn't enough daylight.",
  )
}

test "b follows the thread even if there's a shorter way" {
  var app = palace_after(1, "\rawd")
  expect whereabouts(app) == ("Cloister", 4)
  (key, hours) = each(("b", 1), ("s", 3))
  press_keys(edit app, key)
  expect whereabouts(app) == ("Courtyard", hours) and dots_on_map(app) == []
}

test "if it's too late to follow the thread, she can in the morning" {
  var app = palace_after(1, "\rawdw")
  check_refusal(
    edit app,
    "Following your thread back takes 4 hours, and there isn't enough daylight.",
  )
  dots = dots_on_map(app)
  expect whereabouts(app) == ("Orangery", 2) and dots.size == 4
  press_keys(edit app, "\rn")
  expect app.game.day == 2 and dots_on_map(app) == dots
  press_keys(edit app, "b")
  expect whereabouts(app) == ("Courtyard", 6)
  expect words_on_screen(app).contains("You pick up a comb.")
}

test "she meets the Speaker as she arrives, and a motion that would have lapsed stands" {
  var app = palace_after(13, "\rpw\rw\r\rw\r")
  expect whereabouts(app).0 == "Treasury"
  expect words_on_screen(app).contains("The Macaques' motion lapses")
  council = copy app
  press_keys(edit app, "b")
  expect app == council

  app.press(:escape)
  press_keys(edit app, "b")
  shown = words_on_screen(app)
  expect whereabouts(app) == ("Courtyard", 6)
  expect shown.contains("You pick up a comb.") and shown.contains("The Macaques prize")
  app.press(:enter)
  expect words_on_screen(app).contains("The Macaques move:")
}

test "a door that's shut on the thread stops b, until it's opened or she has wound in past it" {
  var game = game_after([:north, :east, :south])
  for motion in [Motion.shut(11, 16), :shut(12, 17)] { carry(edit game, motion) }
  var app = app_for(game)
  check_refusal(
    edit app,
    "You can't follow your thread back: the door between the Baths and the Cistern is shut. "
      + "You'll have to walk round.",
  )
  carry(edit app.game, :open(12, 17))
  expect app.game.hurry_back() fails Snag.shut_door(11, 16)

  if each(true, false) { carry(edit app.game, :open(11, 16)) } else { press_keys(edit app, "ad") }
  app.game.hurry_back()
  expect app.game.position == courtyard
}

test "a Speaker's motion can shut a door on the thread, and she can still walk round" {
  var app = palace_after(8, "\rw\rn\r\r\rn")
  check_refusal(
    edit app,
    "You can't follow your thread back: the door between the Aviary and the Courtyard is shut. "
      + "You'll have to walk round.",
  )
  press_keys(edit app, "asd")
  expect whereabouts(app) == ("Courtyard", 7) and dots_on_map(app) == []
}

test "with too few hours and a shut door, she's told of the door" {
  var game = game_after([:north, :east])
  carry(edit game, :shut(11, 16))
  game.hours = 1
  expect game.hurry_back() fails Snag.shut_door(11, 16)
}

test "b doesn't have her wait for daylight that wouldn't help, and she can walk round today" {
  var app = palace_after(304, "\raw\r\t\t\r\rdds")
  check_refusal(
    edit app,
    "You can't follow your thread back: the door between the Ballroom and the Vinery is shut. "
      + "You'll have to walk round.",
  )
  expect whereabouts(app) == ("Library", 4)
  press_keys(edit app, "a")
  expect whereabouts(app) == ("Courtyard", 3)
}

test "she doesn't meet a stranger who has been given a room on the thread" {
  var game = game_after([:north, :east, :east])
  carry(edit game, :grant(12, :capuchins))
  game.hurry_back()
  expect game.hours == 7 and not game.relation(:capuchins).is_met
}

// A plain model of the thread, given every room that she has stopped in. From each room, it goes on
// the way that she last left it.
fn model_thread(trail: [Room]) -> List<Room> {
  var rooms = List<Room>(), at = 0
  while at < trail.size {
    rooms.push(trail[at])
    at = (trail.find_last_where(room => room == trail[at]) else panic("she was there")) + 1
  }

  rooms
}

// A dot lies halfway between the middles of two rooms.
fn model_dots(rooms: [Room]) -> List<(Int, Int)> {
  middles = rooms.map(room => (10 * (room % 5) + 5, 4 * (room / 5) + 3))
  List.filled_by(
    rooms.size - 1,
    at => ((middles[at].0 + middles[at + 1].0) / 2, (middles[at].1 + middles[at + 1].1) / 2),
  )
}

// Reads each wall between two rooms, from corner to corner.
fn check_doors(take app: App) {
  game = app.game
  screen = rows_on_screen(app).map(line => line.char_list())
  thread_dots = model_dots(game.thread)
  for (a, b) in grid.adjoining_pairs() {
    (x, y) = model_dots([a, b])[0]
    is_side_wall = b == a + 1
    wall = if is_side_wall {
      screen[y - 2..y + 3].map(line => line[x])
    } else {
      copy screen[y][x - 5..x + 6]
    }

    is_mapped = game.map[a] is :visited or game.map[b] is :visited
    is_shut = game.palace.between(a, b) is :shut_door
    expect wall.has('▒') == (is_mapped and is_shut)

    is_marked = game.agenda is :notice(motion) and motion.subject() == :door(a, b)
    gives_way = is_side_wall and is_shut and is_marked
    expect wall.has('·') == (thread_dots.has((x, y)) and not gives_way)
  }
}

// Tries no notice, and then one on each door and room for which a motion is in order.
fn check_doors_under_notices(take app: App) {
  check_doors(app)
  doors = grid.adjoining_pairs()
  motions = doors.map(((a, b)) => Motion.open(a, b))
    + doors.map(((a, b)) => Motion.shut(a, b))
    + grid.all_rooms().map(room => Motion.grant(room, app.game.speaker()))
  for motion in motions {
    _ = app.game.admit(motion) catch _ { continue }
    app.game.agenda = :notice(motion)
    check_doors(app)
    check_doors(App { ..app, highlighted: app.game.speaker() })
  }
}

type Outcome = moved | already_back | too_dark | shut_door

fn check_hurry(edit app: App, rooms: [Room]) -> Outcome {
  before = copy app.game
  press_keys(edit app, "b")
  expect ink.prose_rows(app.message) <= day_view.message_rows
  entered = rooms.size - 1
  doors = List.filled_by(entered, at => (rooms[entered - at], rooms[entered - at - 1]))
  (outcome, words) = if entered == 0 {
    (Outcome.already_back, "You're already")
  } else if doors.first_where(((a, b)) => not before.palace.is_open(a, b)) is some((near, far)) {
    door = "the door between {story.room_name(before, near)} and {story.room_name(before, far)}"
    (Outcome.shut_door, "You can't follow your thread back: {door} is shut.")
  } else if entered > before.hours {
    (Outcome.too_dark, "Following your thread back takes {entered} hour")
  } else {
    (Outcome.moved, "You follow your thread back.")
  }

  expect app.message.starts_with(words)
  if outcome is :moved {
    expect app.game.position == courtyard and app.game.hours == before.hours - entered
  } else {
    expect app.game == before
  }

  if app.message.contains("daylight") {
    var rested = Game { ..before, hours: entered }
    expect rested.hurry_back() succeeds
  }

  outcome
}

// Between her walks, every motion that's in order carries, so doors get shut on the thread.
fn check_expedition(seed: u32) -> List<Outcome> {
  var rng = random.new(seed), trail: List<Room> = [courtyard], outcomes = List<Outcome>()
  setup = Setup { ..samples.sample_setup(), palace: samples.random_doors(seed) }
  var app = app_for(samples.game_without_notices(setup))
  for _ in 0..12 {
    for _ in 0..12 {
      if app.game.is_won() { return outcomes }
      if rng.chance(0.1) {
        outcomes.push(check_hurry(edit app, model_thread(trail)))
      } else {
        press_keys(edit app, ["w", "a", "s", "d"][rng.below(4)])
      }

      trail.push(app.game.position)
      expect app.game.thread == model_thread(trail)
    }

    if app.game.is_won() { return outcomes }
    expect dots_on_map(app).sorted() == model_dots(model_thread(trail)).sorted()
    check_doors_under_notices(app)
    for _ in 0..10 {
      carry(edit app.game, samples.any_motion(edit rng)) catch _ {}
    }
  }

  outcomes
}

test "the thread, its dots, the doors and b agree with the model" (seed: u32) {
  _ = check_expedition(seed)
}

test "those expeditions reach every outcome" {
  var seen = Set<Outcome>()
  for seed in 0..20 { seen.extend(check_expedition(u32(seed))) }
  expect seen == Set.of(Outcome.all)
}
