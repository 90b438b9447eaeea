// Plays random games by keys, and checks that what the day's screen tells her comes true.
import random
import ./pages { Chapter }
import ./player { app_for, press_keys, rows_on_screen, words_on_screen }
import ./samples

// The app after each key that leaves her on the day's screen.
fn moments_by_day(seed: u32) -> List<App> {
  var rng = random.new(seed), moments = List<App>()
  var app = app_for(Game.new(samples.disorderly_setup(edit rng)))
  keys = "wasdwasdwasd12345bpfno\t\r\r\r\r".char_list()
  for _ in 0..300 {
    press_keys(edit app, "{keys[rng.below(keys.size)]}")
    if app.game.is_won() { break }
    if app.screen is :day { moments.push(app) }
  }

  moments
}

fn families_named(text: Str) -> List<Family> {
  Family.all.filter(family => text.contains(family.title))
}

// Takes up any pledge that the screen offers, and returns that offer.
fn check_offer(take app: App) -> Text? {
  offer = try rows_on_screen(app).first_where(row => row.contains("Press p"))
  before = copy app.game
  press_keys(edit app, "p")
  bound = Family.all.filter(family => app.game.pledge_of(family) != before.pledge_of(family))
  expect bound.size == 1 and families_named(offer) == bound
  if app.game.pledge_of(bound[0]) is :promised(deadline) {
    expect offer.count("night") == 1 and offer.contains("night {deadline} ")
  } else {
    expect not offer.contains("night")
  }

  offer
}

test "a hint that offers a pledge names the family that p binds her to, and the deadline" (
  seed: u32,
) {
  for app in moments_by_day(seed) { _ = check_offer(app) }
}

fn sample_moments() -> List<App> {
  List.filled_by(20, seed => moments_by_day(u32(seed))).flat_map(moments => moments)
}

test "those games offer every family's pledge, and one that needs no new room" {
  offers = sample_moments().filter_map(app => check_offer(app)).join("\n")
  expect families_named(offers) == Family.all
  expect offers.contains("by night") and offers.contains("have a ♥ room")
}

// Returns the sentences that say what a pledge adds to a vote.
fn check_worth_of_pledges(prose: Str) -> List<Text> {
  sentences = prose.split('.').map(sentence => sentence.lower_ascii()).filter(sentence => {
    (sentence.contains("pledge") or sentence.contains("press p"))
      and (sentence.contains("5 favors") or sentence.contains("+5"))
  })

  for sentence in sentences {
    expect sentence.contains("your motions") or sentence.contains("motion of yours")
  }

  sentences
}

test "a message or a hint that says what a pledge adds says that it's to her motions" (seed: u32) {
  for app in moments_by_day(seed) {
    _ = check_worth_of_pledges(app.message)
    if story.hint(app.game) is some(hint) { _ = check_worth_of_pledges(hint) }
  }
}

test "the rules say that a pledge adds to her motions" {
  var app = app_for(Game.new(samples.sample_setup())), sentences = List<Text>()
  for chapter in Chapter.all {
    app.cover = :rules(chapter)
    sentences.append(check_worth_of_pledges(words_on_screen(app)))
  }

  expect not sentences.is_empty()
}

test "the hint for p fits its row for every family, even after night 1000" {
  var app = app_for(samples.game_without_notices(samples.sample_setup()))
  while app.game.day < 1000 { app.game.sleep() }
  for family in Family.all {
    app.game.sleep()

    // The hint would be about their favorite gift, if she had one.
    favorite = app.game.wishes_of(family).favorite
    while app.game.satchel[Int(favorite)] > 0 { _ = app.game.give(favorite) }
    night = 1003 + Int(family)
    expect rows_on_screen(app)[22]
      == " Press p to promise the {family.title} a ♥ room by night {night} (+5 on your motions)."
  }
}

// Goes on to dusk, and returns the banner's row as it was by day.
fn check_banner(take app: App) -> Text {
  banner = rows_on_screen(app)[1]
  mover = Family.all[(app.game.day - 1) % 5].title
  app.press(:enter)
  dusk = words_on_screen(app)
  is_heard = dusk.contains("The {mover} move:")
  has_lapsed = dusk.contains("The {mover}' motion lapses:")
  expect banner.contains(" The {mover} will bring a motion at dusk ") == is_heard
  expect banner.contains(" The {mover}' motion lapses if you camp here ") == has_lapsed
  expect banner.contains("motion") == (is_heard or has_lapsed)
  banner
}

test "the banner says just what becomes of the Speaker's motion if she presses Enter" (seed: u32) {
  for app in moments_by_day(seed) { _ = check_banner(app) }
}

test "those games show both banners, and days with neither" {
  banners = sample_moments().map(app => check_banner(app))
  expect banners.any(row => row.contains("will bring"))
    and banners.any(row => row.contains("lapses"))
  expect banners.any(row => not row.contains("motion"))
}
