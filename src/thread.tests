import ./app { App }
import ./challenge { Challenge }
import ./reports { app_for, press_keys, screen_of }
import ./samples

// The courtyard and rooms 11, 12 and 17 form a ring of open doors.
fn game_with_a_ring() -> Game {
  var setup = samples.sample_setup()
  setup.palace = setup.palace.after(:open(11, 12)).after(:open(12, 17))
  samples.game_without_notices(setup)
}

fn game_after(steps: [Direction]) -> Game {
  var game = game_with_a_ring()
  for direction in steps { game.walk(direction) }
  game
}

test "each step pays out the thread, and a step onto it winds it in" {
  expect game_after([]).thread == [16]
  expect game_after([:north, :east, :south]).thread == [16, 11, 12, 17]
  expect game_after([:north, :east, :south, :north]).thread == [16, 11, 12]
  expect game_after([:north, :east, :south, :west]).thread == [16]
  expect thread_after_step([16, 11, 12, 7, 6], 11) == [16, 11]
}

test "the thread lies where it is after a refused step, and overnight" {
  var game = game_after([:north, :east])
  expect game.walk(:north) fails :wall
  game.sleep()
  expect game.thread == [16, 11, 12]
}

// Makes every family owe her so much that the motion can't fail, and proposes it.
fn carry(edit game: Game, motion: Motion) {
  for edit relation in game.relations { relation.favors = 999 }
  expect game.propose(motion).vote.is_carried()
}

// The keys start at the title page.
fn palace_after(number: u32, keys: Str) -> App {
  var app = App.new(Challenge.new(number))
  press_keys(edit app, keys)
  app
}

// The column and row of each dot on the map, in reading order.
fn dots_on_map(edit app: App) -> List<(Int, Int)> {
  var dots = List<(Int, Int)>()
  for row, line in screen_of(edit app)[..18] {
    for column, char in line.char_list() {
      if char == '·' { dots.push((column, row)) }
    }
  }

  dots
}

test "the map shows the thread in the middle of its doorways, but only by day" {
  var app = palace_after(4, "\rwwa" + each("", "f"))
  expect dots_on_map(edit app) == [(10, 7), (15, 9), (15, 13)]
  app.press(:enter)
  expect dots_on_map(edit app) == []
}

test "a door that's shut on the thread shows both" {
  var game = game_after([:north, :east])
  for motion in [Motion.shut(11, 16), :shut(11, 12)] { carry(edit game, motion) }
  var app = app_for(game)
  screen = screen_of(edit app).map(line => line.char_list())
  expect screen[13][14..17] == "▒·▒".char_list()
  expect screen[10..13].map(line => line[20]) == "▒·▒".char_list()
}

test "a new or restarted game begins with the thread wound in" {
  var app = App { ..palace_after(4, "\rwwa"), screen: :ending }
  press_keys(edit app, each("n\r", "r\r"))
  expect app.game.thread == [courtyard] and dots_on_map(edit app) == []
}
