// What she's told of her promises: their terms, the forecast's warnings, the news and the ending.
import random { Rng }
import ./app { App }
import ./challenge { Challenge }
import ./family { Amounts, Family, Gift }
import ./game { Game }
import ./grid { Room }
import ./model
import ./player {
  app_for, palace_after, play, press_keys, right_of_map, rows_on_screen, squeezed, words_on_screen,
}
import ./reports { check_proposal }
import ./ruins
import ./samples
import ./seats { Seats }
import ./story

// She has promised the Howlers a room by night 3, and won them the Gallery on night 1.
pub fn app_with_promise_kept() -> App { palace_after(9, "\rwp3\rdd3\r\r") }

test "before its deadline, the forecast warns that a promise would be waiting again" {
  var app = app_with_promise_kept()
  screen = play(edit app, "sp\rddw4")
  expect screen.contains("Night 2") and screen.contains("Give the Gallery to the Tamarins.")
  expect screen.contains("11 aye 9 unknown 5 abstain")
  expect screen.contains("If this carries, you'll owe the Howlers a ♥ room again, by night 3.")
  expect screen.contains("♥ Macaques by night 4!") and screen.contains("Enter propose")

  refused = play(edit app, "3")
  expect refused.contains("Out of order") and not refused.contains("If this carries")
}

test "from its deadline on, the forecast warns that a promise would be broken" {
  var app = app_with_promise_kept()
  night = each(3, 4, 9)
  screen = play(edit app, "sp{"\rn".repeat(night - 2)}\rddw4")
  expect screen.contains("Night {night}") and screen.contains("Give the Gallery to the Tamarins.")
  expect screen.contains("If this carries, you'll break your word to the Howlers: 5 against you.")
}

test "there's no warning about a room that its holder doesn't want" {
  var app = app_with_promise_kept()
  screen = play(edit app, "sp\raa4")
  expect screen.contains("Give the Cloister to the Tamarins.") and screen.contains("13 needed")
  expect not screen.contains("If this carries")
}

test "there's no warning about a family that hasn't pledged" {
  var app = App.new(Challenge.new(9))
  screen = play(edit app, "\rw3\rdd3\r\r\rdd4")
  expect app.game.holds_wanted_room(:howlers)
  expect screen.contains("Give the Gallery to the Tamarins.") and screen.contains("13 needed")
  expect not screen.contains("If this carries")
}

test "there's no warning if the family would keep another wanted room, or can't lose this one" {
  (second_room, forecast, is_warned) = each<(Int?, Str, Bool)>(
    (0, "13 needed", true),
    (12, "13 needed", false),
    (none, "Out of order", false),
  )
  var setup = samples.sample_setup()
  setup.wishes[0].wanted_rooms = [11, 12]
  if second_room is some(room) { setup.palace.rooms[room].holder = :langurs }
  var app = App.new(Challenge { number: 7, start: Game.new(setup), record: 10 })
  screen = play(edit app, "\rpw\r2")
  expect screen.contains("Give the Orchard to the Macaques.") and screen.contains(forecast)
  expect screen.contains("If this carries") == is_warned
}

test "a family that already has its room warns her that its pledge can turn against her" {
  var setup = samples.sample_setup()
  setup.wishes[Int(Family.langurs)].wanted_rooms = [11]
  var app = app_for(Game.new(setup))
  press_keys(edit app, "p")
  expect words_on_screen(app).contains("after night 3, they'll count 5 against you.")
}

// The Macaques, the Howlers and the Tamarins each hold a room that they want, and all pledge on one
// day. Every family owes her plenty, and she has long since broken her word to the Langurs.
fn game_with_three_pledges() -> Game {
  var setup = samples.sample_setup()
  for room, family in [Family.macaques, :howlers] {
    setup.palace.rooms[room].holder = family
    setup.wishes[Int(family)].wanted_rooms = [room]
  }

  setup.wishes[Int(Family.tamarins)].wanted_rooms = [12]
  var game = samples.game_without_notices(setup)
  _ = game.collect_pledge()
  for _ in 0..28 {
    game.sleep()
    for gift in Gift.all {
      _ = game.give(gift) catch _ {}
    }
  }

  expect game.collect_pledge() == :tamarins
  game.walk(:east)
  expect game.collect_pledge() == :macaques
  for _ in 0..2 { game.walk(:west) }
  expect game.collect_pledge() == :howlers
  game
}

test "with two promises waiting, she's reminded of the one that's due first" {
  var app = app_for(game_with_three_pledges())
  press_keys(edit app, "d\rnp")
  app.screen = :council(:room(1, :macaques))
  expect check_proposal(edit app)
    .join(" ")
    .contains("Howlers are waiting for a room again, by night 31.")
  expect app.game.pledge_of(:capuchins) == :promised(32)
  press_keys(edit app, each("\r", "\r\r"))
  expect right_of_map(rows_on_screen(app)[16]) == "♥ Howlers by night 31!"
}

test "the minutes have room for a night that keeps one promise and breaks three" {
  var app = app_for(game_with_three_pledges())
  for room in 0..2 { _ = app.game.propose(:grant(room, :capuchins)) }
  app.screen = :council(:room(12, :langurs))
  shown = squeezed(check_proposal(edit app).join(" "))
  expect shown.contains("repaid your gifts") and shown.contains("An adult leaves")
  expect shown.contains("You've kept your word to the Langurs")
  expect shown.contains("You've broken your word to the Macaques, Howlers and Tamarins,")
}

// No more than three can break on a night that she passes: one new promise, and one for each room
// that she has taken back on the two nights since.
test "the dawn has room for three broken promises, a gift and a stranger's greeting" {
  var setup = samples.sample_setup()
  for room, family in [Family.macaques, :howlers] {
    setup.palace.rooms[room].holder = family
    setup.wishes[Int(family)].wanted_rooms = [room]
  }

  (setup.palace.rooms[12].place, setup.palace.rooms[13].place) = (:lily_pool, :fig_court)
  setup.wishes[Int(Family.capuchins)].wanted_rooms = [12, 13]
  setup.wishes[Int(Family.langurs)].tastes = Amounts {}
  setup.seats = Seats.new([21, 1, 1, 1, 1])
  var app = app_for(Game.new(setup))
  press_keys(edit app, "\rnpapdwps")
  for room in 0..2 { _ = app.game.propose(:grant(room, :tamarins)) }
  press_keys(edit app, "\rn")
  expect app.message.starts_with("You've broken your word to the Langurs, Macaques and Howlers,")
  expect app.message.contains("You pick up a") and app.message.ends_with("would love a ribbon.")
  expect words_on_screen(app).contains("{app.message} ←↑↓→ walk")
}

test "the ending doesn't deny that she delivered a room, if she then took it back" {
  var app = app_for(game_with_three_pledges())
  for holder in [Family.langurs, :tamarins] {
    expect app.game.propose(:grant(12, holder)).vote.is_carried()
  }

  app.screen = :ending
  shown = words_on_screen(app)
  expect shown.contains("The Langurs") and not shown.contains("never got")
}

test "the rules page allows for a room that's taken back, and so for two promises waiting" {
  var app = app_for(game_with_three_pledges())
  press_keys(edit app, "d\rnp")
  _ = app.game.propose(:grant(1, :macaques))
  expect Family.all.count(family => app.game.pledge_of(family) is :promised(_)) == 2
  press_keys(edit app, "?")
  rules = words_on_screen(app)
  expect not rules.contains("Only one promise") and rules.contains("you owe it one again")
}

// The remaining tests make promises, deliver rooms and take them back at random, and compare what
// she's told with this record of what happened.
data Diary { deadlines: Map<Family, Int> = Map(), ever_delivered: Set<Family> = Set() }

type Standing = unasked | waiting(Int) | kept | broken

fn Diary.standing(self, game: Game, family: Family) -> Standing {
  deadline = @deadlines.get(family) else return :unasked
  if game.wishes_of(family).wanted_rooms.any(room => game.palace.is_held_by(room, family)) {
    return :kept
  }

  if game.day <= deadline { :waiting(deadline) } else { :broken }
}

// The Langurs outvote everyone, care for nothing and already have their room. So once they have
// pledged, every motion carries.
fn pliant_game(edit rng: Rng) -> Game {
  var setup = ruins.generate(edit rng)
  home = grid.all_rooms().filter(room => setup.palace.is_held_by(room, :langurs))[0]
  for edit wishes in setup.wishes {
    wishes.tastes = Amounts {}
    wishes.wanted_rooms.retain(room => room != home)
  }

  setup.wishes[Int(Family.langurs)].wanted_rooms = [home]
  setup.seats = Seats.new([21, 1, 1, 1, 1])
  Game.new(setup)
}

fn check_pledge(edit app: App, edit diary: Diary) -> Text {
  host = app.game.host_of(app.game.position) else return ""
  press_keys(edit app, "p")
  shown = words_on_screen(app)
  if diary.deadlines.has(host) {
    expect shown.contains("already made this family a promise")
  } else if app.game.relation(host).promised_by is none {
    expect Family.all.any(other => {
      diary.standing(app.game, other) is :waiting(_)
        and shown.contains("what your word to the {other.title} is worth")
    })
  } else {
    // Any pledge can turn against her, so she's always told when.
    diary.deadlines[host] = app.game.day + 2
    expect app.message.contains("night {app.game.day + 2}") and shown.contains("5 against you")
  }

  shown
}

fn check_warning(shown: Str, diary: Diary, game: Game, room: Room, recipient: Family) {
  var warnings = List<Text>()
  for family, deadline in diary.deadlines {
    held = game.wishes_of(family).wanted_rooms.filter(each => game.palace.is_held_by(each, family))
    if held != [room] or model.refusal_of(game, :grant(room, recipient)) is not none { continue }
    warnings.push(
      if deadline > game.day {
        "you'll owe the {family.title} a ♥ room again, by night {deadline}."
      } else {
        "you'll break your word to the {family.title}: 5 against you."
      }
    )
  }

  expect shown.count("If this carries") == warnings.size
  expect warnings.all(warning => shown.contains("If this carries, {warning} ←↑↓→ point"))
}

// Gives a room to a family that wants it, or to another, or passes the night. Returns the forecast.
fn spend_night(edit app: App, diary: Diary, edit rng: Rng) -> Text {
  suitor = Family.all[rng.between(1, 4)]
  room = rng.choice(app.game.wishes_of(suitor).wanted_rooms) else panic("each wants a room")
  recipient = if rng.chance(0.6) { suitor } else { Family.langurs }
  app.screen = :council(:room(room, recipient))
  forecast = words_on_screen(app)
  check_warning(forecast, diary, app.game, room, recipient)
  if rng.chance(0.8) { app.press(:enter) }
  if app.screen is :council(_) { press_keys(edit app, "n") }
  forecast
}

fn check_news(shown: Str, diary: Diary, dusk: Game, dawn: Game) {
  var wronged = List<Family>()
  for family in Family.all {
    standing = diary.standing(dawn, family)
    is_news = standing != diary.standing(dusk, family)
    expect shown.contains("kept your word to the {family.title}") == (is_news and standing is :kept)
    if is_news and standing is :waiting(night) {
      expect shown.contains("{family.title} are waiting for a room again, by night {night}.")
    } else {
      expect not shown.contains("{family.title} are waiting")
    }

    if is_news and standing is :broken { wronged.push(family) }
  }

  expect shown.count("broken your word") == Int(not wronged.is_empty())
  expect wronged.is_empty() or shown.contains("broken your word to the {story.names(wronged)}, who")
}

// Checks what the ending would say if she won now.
fn check_ending(take app: App, diary: Diary) {
  app.screen = :ending
  sentences = words_on_screen(app).split('.').map(sentence => "{sentence}")
  praise = sentences.filter(sentence => sentence.contains("kept your word")).join("")
  blame = sentences.filter(sentence => sentence.contains("you promised")).join("")
  for family in Family.all {
    standing = diary.standing(app.game, family)
    expect praise.contains(family.title) == (standing is :kept)
    expect blame.contains(family.title) == (standing is :waiting(_) | :broken)
    if blame.contains(family.title) and blame.contains("never") {
      expect not diary.ever_delivered.has(family)
    }
  }
}

pub data Playthrough {
  shown: List<Text>,  // the screen after each pledge, and before and after each night
  nights: List<App>,  // the app just after each vote or passed night
}

pub fn check_promises(seed: u32) -> Playthrough {
  var rng = random.new(seed), diary = Diary {}, nights = List<App>()
  var app = app_for(pliant_game(edit rng))
  var shown: List<Text> = [check_pledge(edit app, edit diary)]
  for _ in 0..12 {
    for _ in 0..4 {
      app.press(:char("wasd".char_list()[rng.below(4)]))
      if rng.chance(0.25) { shown.push(check_pledge(edit app, edit diary)) }
    }

    dusk = copy app.game
    diary.ever_delivered.extend(Family.all.filter(each => diary.standing(dusk, each) is :kept))
    shown.push(spend_night(edit app, diary, edit rng))
    report = words_on_screen(app)
    check_news(report, diary, dusk, app.game)
    check_ending(app, diary)
    shown.push(report)
    nights.push(app)
    app.screen = :day
  }

  Playthrough { shown, nights }
}

test "what she's told about her promises is true, and she's warned of each" (seed: u32) {
  _ = check_promises(seed)
}

test "those games have every kind of news" {
  var shown = List<Text>()
  for seed in 0..20 { shown.append(check_promises(u32(seed)).shown) }
  news: List<Text> = [
    "you promise to win them",
    "already have a room",
    "already made",
    "what your word to",
    "kept your word",
    "waiting for a room again",
    "broken your word",
    "you'll owe",
    "you'll break your word",
  ]
  expect news.filter(words => not shown.any(screen => screen.contains(words))) == []
}
