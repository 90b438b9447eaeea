// The hints on the day's screen, and that a pledge is offered on its true terms.
import ./app { App }
import ./challenge { Challenge }
import ./family { Family }
import ./game { Game }
import ./pages { Chapter }
import ./player {
  app_for, counted, moments_by_day, palace_after, play, press_keys, rows_on_screen, sample_moments,
  sample_screen, screen_of, words_on_screen,
}
import ./samples
import ./story

test "a hint says what she could do here" {
  expect sample_screen("").contains("off your mirror. Press 1 to give it.")
  expect sample_screen("d").contains("promise the Macaques a ♥ room by night 3 (")
  expect not sample_screen("pd").contains("Press p")
}

fn hint_on(screen: Str) -> Text { screen.lines()[22].trim() }

test "the hint for p names her host, even under a message about another family" {
  (keys, message, night) = each(
    ("\rd\rn", "Today's Speaker is one of the Macaques.", 4),
    ("\rdf", "The Langurs forage", 3),
  )
  var app = App.new(Challenge.new(1))
  screen = play(edit app, keys)
  expect screen.contains(message)
  expect hint_on(screen)
    == "Press p to promise the Howlers a ♥ room by night {night} (+5 on your motions)."
  expect play(edit app, "p").contains("♥ Howlers by night {night}!")
}

test "the hint for p speaks only of her motions, since a pledge counts 0 if she's silent" {
  var app = App.new(Challenge.new(8))
  hint = hint_on(play(edit app, "\r\rn"))
  minutes = play(edit app, "p\r\r")
  expect counted(minutes, "Macaques") == "0 0 +4"
  expect minutes.contains("CARRIED") and minutes.contains("13 aye")
  expect hint == "Press p to promise the Macaques a ♥ room by night 4 (+5 on your motions)."
}

test "the hint offers the pledge of a family that has been given a room that it wants" {
  expect hint_on(screen_of(palace_after(9, "\rw3\rdd3\r\r")))
    == "The Howlers have a ♥ room. Press p to collect their pledge."
}

test "with no daylight left, the hint offers a pledge before it sends her to the council" {
  var app = palace_after(4, "\rwwads")
  expect app.game.hours == 0
  expect hint_on(screen_of(app))
    == "Press p to promise the Macaques a ♥ room by night 3 (+5 on your motions)."
  expect hint_on(play(edit app, "p")) == "The sun is down. Press Enter for the council."
  expect app.game.pledge_of(:macaques) == :promised(3)
}

fn families_named(text: Str) -> List<Family> {
  Family.all.filter(family => text.contains(family.title))
}

// Takes up any pledge that the screen offers, and returns that offer.
fn check_offer(take app: App) -> Text? {
  offer = try rows_on_screen(app).first_where(row => row.contains("Press p"))
  before = copy app.game
  press_keys(edit app, "p")
  bound = Family.all.filter(family => app.game.pledge_of(family) != before.pledge_of(family))
  expect bound.size == 1 and families_named(offer) == bound
  if app.game.pledge_of(bound[0]) is :promised(deadline) {
    expect offer.count("night") == 1 and offer.contains("night {deadline} ")
  } else {
    expect not offer.contains("night")
  }

  offer
}

test "a hint that offers a pledge names the family that p binds her to, and the deadline" (
  seed: u32,
) {
  for app in moments_by_day(seed) { _ = check_offer(app) }
}

test "those games offer every family's pledge, and one that needs no new room" {
  offers = sample_moments().filter_map(app => check_offer(app)).join("\n")
  expect families_named(offers) == Family.all
  expect offers.contains("by night") and offers.contains("have a ♥ room")
}

// Returns the sentences that say what a pledge adds to a vote.
fn check_worth_of_pledges(prose: Str) -> List<Text> {
  sentences = prose.split('.').map(sentence => sentence.lower_ascii()).filter(sentence => {
    (sentence.contains("pledge") or sentence.contains("press p"))
      and (sentence.contains("5 favors") or sentence.contains("+5"))
  })

  for sentence in sentences {
    expect sentence.contains("your motions") or sentence.contains("motion of yours")
  }

  sentences
}

test "a message or a hint that says what a pledge adds says that it's to her motions" (seed: u32) {
  for app in moments_by_day(seed) {
    _ = check_worth_of_pledges(app.message)
    if story.hint(app.game) is some(hint) { _ = check_worth_of_pledges(hint) }
  }
}

test "the rules say that a pledge adds to her motions" {
  var app = app_for(Game.new(samples.sample_setup())), sentences = List<Text>()
  for chapter in Chapter.all {
    app.cover = :rules(chapter)
    sentences.append(check_worth_of_pledges(words_on_screen(app)))
  }

  expect not sentences.is_empty()
}

test "the hint for p fits its row for every family, even after night 1000" {
  var app = app_for(samples.game_without_notices(samples.sample_setup()))
  while app.game.day < 1000 { app.game.sleep() }
  for family in Family.all {
    app.game.sleep()

    // The hint would be about their favorite gift, if she had one.
    favorite = app.game.wishes_of(family).favorite
    while app.game.satchel[Int(favorite)] > 0 { _ = app.game.give(favorite) }
    night = 1003 + Int(family)
    expect rows_on_screen(app)[22]
      == " Press p to promise the {family.title} a ♥ room by night {night} (+5 on your motions)."
  }
}
