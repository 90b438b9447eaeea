// Makes promises, delivers rooms and takes them back at random, and compares what she's told with
// a diary of what happened.
import random { Rng }
import ./app { App }
import ./family { Amounts, Family }
import ./game { Game }
import ./grid { Room }
import ./model
import ./player { above_keys, app_for, press_keys, screen_of, words_on_screen }
import ./ruins
import ./samples
import ./seats { Seats }
import ./story

data Diary {
  deadlines: Map<Family, Int> = Map(),
  ever_delivered: Set<Family> = Set(),
  minutes: List<Text> = [],  // each page as she saw it on its night
}

type Standing = unasked | waiting(Int) | kept | broken

fn Diary.standing(self, game: Game, family: Family) -> Standing {
  deadline = @deadlines.get(family) else return :unasked
  if game.wishes_of(family).wanted_rooms.any(room => game.palace.is_held_by(room, family)) {
    return :kept
  }

  if game.day <= deadline { :waiting(deadline) } else { :broken }
}

// The Langurs outvote everyone, care for nothing and already have their room. So once they have
// pledged, every motion carries.
fn pliant_game(edit rng: Rng) -> Game {
  var setup = ruins.generate(edit rng)
  home = grid.all_rooms().filter(room => setup.palace.is_held_by(room, :langurs))[0]
  for edit wishes in setup.wishes {
    wishes.tastes = Amounts {}
    wishes.wanted_rooms.retain(room => room != home)
  }

  setup.wishes[Int(Family.langurs)].wanted_rooms = [home]
  setup.seats = Seats.new([21, 1, 1, 1, 1])
  Game.new(setup)
}

fn check_pledge(edit app: App, edit diary: Diary) -> Text {
  host = app.game.host_of(app.game.position) else return ""
  press_keys(edit app, "p")
  shown = words_on_screen(app)
  if diary.deadlines.has(host) {
    expect shown.contains("already made this family a promise")
  } else if app.game.relation(host).promised_by is none {
    expect Family.all.any(other => {
      diary.standing(app.game, other) is :waiting(_)
        and shown.contains("what your word to the {other.title} is worth")
    })
  } else {
    // Any pledge can turn against her, so she's always told when.
    diary.deadlines[host] = app.game.day + 2
    expect app.message.contains("night {app.game.day + 2}") and shown.contains("5 against you")
  }

  shown
}

fn check_warning(shown: Str, diary: Diary, game: Game, room: Room, recipient: Family) {
  var warnings = List<Text>()
  for family, deadline in diary.deadlines {
    held = game.wishes_of(family).wanted_rooms.filter(each => game.palace.is_held_by(each, family))
    if held != [room] or model.refusal_of(game, :grant(room, recipient)) is not none { continue }
    warnings.push(
      if deadline > game.day {
        "you'll owe the {family.title} a ♥ room again, by night {deadline}."
      } else {
        "you'll break your word to the {family.title}: 5 against you."
      }
    )
  }

  expect shown.count("If this carries") == warnings.size
  expect warnings.all(warning => shown.contains("If this carries, {warning} ←↑↓→ point"))
}

// Gives a room to a family that wants it, or to another, or passes the night. Returns the forecast.
fn spend_night(edit app: App, diary: Diary, edit rng: Rng) -> Text {
  suitor = Family.all[rng.between(1, 4)]
  room = rng.choice(app.game.wishes_of(suitor).wanted_rooms) else panic("each wants a room")
  recipient = if rng.chance(0.6) { suitor } else { Family.langurs }
  app.screen = :council(:room(room, recipient))
  forecast = words_on_screen(app)
  check_warning(forecast, diary, app.game, room, recipient)
  if rng.chance(0.8) { app.press(:enter) }
  if app.screen is :council(_) { press_keys(edit app, "n") }
  forecast
}

fn check_news(shown: Str, diary: Diary, dusk: Game, dawn: Game) {
  var wronged = List<Family>()
  for family in Family.all {
    standing = diary.standing(dawn, family)
    is_news = standing != diary.standing(dusk, family)
    expect shown.contains("kept your word to the {family.title}") == (is_news and standing is :kept)
    if is_news and standing is :waiting(night) {
      expect shown.contains("{family.title} are waiting for a room again, by night {night}.")
    } else {
      expect not shown.contains("{family.title} are waiting")
    }

    if is_news and standing is :broken { wronged.push(family) }
  }

  expect shown.count("broken your word") == Int(not wronged.is_empty())
  expect wronged.is_empty() or shown.contains("broken your word to the {story.names(wronged)}, who")
}

// Checks what the ending would say if she won now.
fn check_ending(take app: App, diary: Diary) {
  app.screen = :ending
  sentences = words_on_screen(app).split('.').map(sentence => "{sentence}")
  praise = sentences.filter(sentence => sentence.contains("kept your word")).join("")
  blame = sentences.filter(sentence => sentence.contains("you promised")).join("")
  for family in Family.all {
    standing = diary.standing(app.game, family)
    expect praise.contains(family.title) == (standing is :kept)
    expect blame.contains(family.title) == (standing is :waiting(_) | :broken)
    if blame.contains(family.title) and blame.contains("never") {
      expect not diary.ever_delivered.has(family)
    }
  }
}

// Reads back to the first vote and on to the latest, with keys between that would otherwise play.
fn check_old_minutes(before: App, diary: Diary) {
  var app = copy before
  press_keys(edit app, "m")
  expect words_on_screen(app).contains("No vote has been held") == diary.minutes.is_empty()
  for page in reverse diary.minutes {
    expect above_keys(screen_of(app)) == page
    press_keys(edit app, "ws12345pfn a")
  }

  press_keys(edit app, "d".repeat(diary.minutes.size))
  if diary.minutes.last() is some(latest) { expect above_keys(screen_of(app)) == latest }
  app.press(:enter)
  expect app == before
}

// Returns what was on the screen after each pledge, and before and after each night.
fn check_promises(seed: u32) -> List<Text> {
  var rng = random.new(seed), diary = Diary {}
  var app = app_for(pliant_game(edit rng))
  var shown: List<Text> = [check_pledge(edit app, edit diary)]
  for _ in 0..12 {
    for _ in 0..4 {
      app.press(:char("wasd".char_list()[rng.below(4)]))
      if rng.chance(0.25) { shown.push(check_pledge(edit app, edit diary)) }
    }

    dusk = copy app.game
    diary.ever_delivered.extend(Family.all.filter(each => diary.standing(dusk, each) is :kept))
    shown.push(spend_night(edit app, diary, edit rng))
    report = words_on_screen(app)
    check_news(report, diary, dusk, app.game)
    check_ending(app, diary)
    shown.push(report)
    if app.screen is :minutes(_, _) { diary.minutes.push(above_keys(screen_of(app))) }
    app.screen = :day
    check_old_minutes(app, diary)
  }

  shown
}

test "what she's told about her promises is true, and she's warned of each" (seed: u32) {
  _ = check_promises(seed)
}

test "those games have every kind of news" {
  var shown = List<Text>()
  for seed in 0..20 { shown.append(check_promises(u32(seed))) }
  news: List<Text> = [
    "you promise to win them",
    "already have a room",
    "already made",
    "what your word to",
    "kept your word",
    "waiting for a room again",
    "broken your word",
    "you'll owe",
    "you'll break your word",
  ]
  expect news.filter(words => not shown.any(screen => screen.contains(words))) == []
}

// No more than three can break on a night that she passes: one new promise, and one for each room
// that she has taken back on the two nights since.
test "the dawn has room for three broken promises, a gift and a stranger's greeting" {
  var setup = samples.sample_setup()
  for room, family in [Family.macaques, :howlers] {
    setup.palace.rooms[room].holder = family
    setup.wishes[Int(family)].wanted_rooms = [room]
  }

  (setup.palace.rooms[12].place, setup.palace.rooms[13].place) = (:lily_pool, :fig_court)
  setup.wishes[Int(Family.capuchins)].wanted_rooms = [12, 13]
  setup.wishes[Int(Family.langurs)].tastes = Amounts {}
  setup.seats = Seats.new([21, 1, 1, 1, 1])
  var app = app_for(Game.new(setup))
  press_keys(edit app, "\rnpapdwps")
  for room in 0..2 { _ = app.game.propose(:grant(room, :tamarins)) }
  press_keys(edit app, "\rn")
  expect app.message.starts_with("You've broken your word to the Langurs, Macaques and Howlers,")
  expect app.message.contains("You pick up a") and app.message.ends_with("would love a ribbon.")
  expect words_on_screen(app).contains("{app.message} ←↑↓→ walk")
}
