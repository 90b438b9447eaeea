// Plays by keys, and compares what the screen says before and after each vote with the model.
import random
import ./app { App }
import ./debate
import ./family { Family, Gift }
import ./game { Game }
import ./grid { Room }
import ./model { Reckoning, Refusal, Sitting }
import ./palace { Motion }
import ./player { app_for, press_keys, right_of_map, rows_on_screen, squeezed }
import ./samples
import ./seats { Seats }
import ./story
import ./vote { HerStand }

fn with_sign(number: Int) -> Text {
  if number > 0 { "+{number}" } else { "{number}" }
}

fn name_of(game: Game, room: Room) -> Text { "the {game.palace.rooms[room].place.title}" }

fn motion_row(game: Game, motion: Motion) -> Text {
  match motion {
    :open(a, b) => "Open the door between {name_of(game, a)} and {name_of(game, b)}."
    :shut(a, b) => "Shut the door between {name_of(game, a)} and {name_of(game, b)}."
    :grant(room, family) => "Give {name_of(game, room)} to the {family.title}."
  }
}

// The row of seats, for someone who can tell how just these families vote.
fn seats_row(known: [Reckoning], needed: Int) -> Text {
  ayes = known.sum(each => each.adults * Int(each.total > 0))
  nays = known.sum(each => each.adults * Int(each.total < 0))
  abstaining = known.sum(each => each.adults * Int(each.total == 0))
  unknown = 25 - ayes - nays - abstaining
  var seats = List<Text>(), counts = ""
  for (count, seat, word) in [
    (ayes, "●", "aye"),
    (unknown, "?", "unknown"),
    (abstaining, "·", "abstain"),
    (nays, "×", "nay"),
  ] {
    for _ in 0..count { seats.push(seat) }
    if count > 0 or word == "aye" { counts.add(" {count} {word}") }
  }

  seats.insert(needed, "│")
  "{seats.join("")} {needed} needed:{counts}"
}

fn vote_word(total: Int) -> Str {
  if total > 0 { "AYE" } else if total < 0 { "NAY" } else { "abstain" }
}

fn forecast_rows(sums: Reckoning, is_met: Bool, label: Str) -> List<Text> {
  heading = "{Int(sums.family) + 1} {sums.family.title} {sums.adults}"
  if not is_met { return ["{heading} ?", "not met yet"] }

  var parts = List<Text>()
  for at, symbol in ["♣", "≈", "▲"] {
    if sums.gains[at] != 0 { parts.push("{symbol}{with_sign(sums.gains[at])}") }
  }

  if sums.favors + sums.pledge != 0 { parts.push("{label} {sums.favors + sums.pledge}") }
  margin = if sums.total == 0 { "" } else { " by {sums.total.abs()}" }
  ["{heading} {vote_word(sums.total)}{margin}", parts.join(" ")]
}

fn check_forecast(
  screen: [Text],
  game: Game,
  motion: Motion,
  sitting: Sitting,
  label: Str = "owe",
) {
  known = sitting.reckonings.filter(each => game.relation(each.family).is_met)
  expect squeezed(screen[19]) == motion_row(game, motion)
  expect squeezed(screen[21]) == seats_row(known, sitting.needed)
  for at, sums in sitting.reckonings {
    expect screen[1 + 3 * at..3 + 3 * at].map(row => right_of_map(row))
      == forecast_rows(sums, known.has(sums), label)
  }
}

fn minutes_row(sums: Reckoning) -> Text {
  var row = "{sums.family.title}"
  for at, gain in sums.gains {
    row.add(" {sums.before[at]}→{sums.after[at]} ×{sums.tastes[at]}")
    if gain != 0 { row.add(" {with_sign(gain)}") }
  }

  "{row} {with_sign(sums.favors)} {with_sign(sums.pledge)} {with_sign(sums.total)}"
}

fn aftermath(sitting: Sitting) -> List<Text> {
  if not sitting.is_carried and sitting.repaid.is_empty() {
    return ["The palace stays as it was, and no favors are spent."]
  }

  var sentences = List<Text>()
  if not sitting.is_carried { sentences.push("The palace stays as it was.") }
  if not sitting.repaid.is_empty() {
    sentences.push("The {story.names(sitting.repaid)} have now repaid your gifts.")
  }

  if sitting.defection is some(moved) {
    sentences.push(
      "An adult leaves the {moved.from.title} for the {moved.to.title}, and takes a vote along."
    )
  }

  sentences
}

// `closing` is what follows the aftermath: the news of promises, and the keys.
fn check_minutes(screen: [Text], dusk: Game, motion: Motion, sitting: Sitting, closing: [Text]) {
  expect squeezed(screen[0])
    == "Night {dusk.day} {if sitting.is_carried { "CARRIED" } else { "DEFEATED" }}"
  expect squeezed(screen[2]) == motion_row(dusk, motion)
  expect squeezed(screen[3]) == seats_row(sitting.reckonings, sitting.needed)
  for at, sums in sitting.reckonings {
    expect squeezed(screen[7 + 2 * at]) == minutes_row(sums)
    expect squeezed(screen[8 + 2 * at]).starts_with("{sums.adults} {vote_word(sums.total)} @")
  }

  expect squeezed(screen[17..].join(" ")) == (aftermath(sitting) + closing).join(" ")
}

table refusal_words(refusal: Refusal) -> Str {
  :not_on_her_map  => "what's on your map"
  :no_such_door    => "no door there"
  :changes_nothing => "how things already are"
  :common_ground   => "belongs to all monkeys"
  :last_room       => "left without a room"
  :shuts_her_away  => "shut your camp away"
}

// Proposes the motion that she's pointing at, and returns what was on the screen before and after.
pub fn check_proposal(edit app: App) -> List<Text> {
  dusk = copy app.game
  :council(drafted) = app.screen else panic("she's at the council")
  motion = drafted.motion(dusk) else return []
  before = rows_on_screen(app)
  app.press(:enter)
  after = rows_on_screen(app)
  if model.refusal_of(dusk, motion) is some(refusal) {
    expect before[21].contains("Out of order") and before[21].contains(refusal_words(refusal))
    expect after == before and app.game == dusk
  } else {
    sitting = model.sitting_on(dusk, motion)
    check_forecast(before, dusk, motion, sitting)
    closing = debate.promise_news(dusk, app.game) + ["Enter sleep until dawn"]
    check_minutes(after, dusk, motion, sitting, closing)
  }

  before + after
}

// Does the same for the Speaker's motion, and goes on to her own council.
fn check_hearing(edit app: App, stand: HerStand) -> List<Text> {
  dusk = copy app.game
  :notice(motion) = dusk.agenda else panic("a hearing follows a notice")
  if stand is :opposed { app.press(:char('o')) }
  before = rows_on_screen(app)
  app.press(:enter)
  after = rows_on_screen(app)

  sitting = model.speakers_sitting_on(dusk, motion, stand)
  check_forecast(before, dusk, motion, sitting, "favors")
  closing = debate.promise_news(dusk, app.game) + ["Enter your own motion"]
  check_minutes(after, dusk, motion, sitting, closing)

  mover = Family.all[(dusk.day - 1) % 5].title
  expect squeezed(before[18]) == "The {mover} move:" and after[1].contains("Moved by the {mover}.")
  for row in [before[22], after[1]] {
    expect row.contains(if stand is :opposed { "oppose" } else { "silent" })
  }

  press_keys(edit app, "\rm")
  expect rows_on_screen(app)[..23] == after[..23]
  app.press(:escape)
  before + after
}

fn check_lapse(app: App) {
  row = squeezed(rows_on_screen(app)[18])
  if app.game.agenda is :notice(motion) {
    mover = app.game.speaker().title
    expect model.refusal_of(app.game, motion) == :shuts_her_away
    expect row == "The {mover}' motion lapses: it would shut your camp away from the Courtyard."
  } else {
    expect row == ""
  }
}

fn check_councils(seed: u32) -> List<Text> {
  var rng = random.new(seed), shown = List<Text>()
  var app = app_for(Game.new(samples.disorderly_setup(edit rng)))
  for _ in 0..12 {
    samples.wander(edit app.game, edit rng)
    app.screen = :day
    app.press(:enter)
    if app.screen is :hearing(_) {
      shown.append(check_hearing(edit app, HerStand.all[rng.below(2)]))
    }

    check_lapse(app)
    for _ in 0..rng.below(4) { app.press(:tab) }
    for _ in 0..rng.below(3) { app.press(:char("wasd".char_list()[rng.below(4)])) }
    app.press(:char("12345".char_list()[rng.below(5)]))
    shown.append(check_proposal(edit app))
  }

  shown
}

test "the forecast and the minutes show the model's numbers" (seed: u32) {
  _ = check_councils(seed)
}

test "those councils show every kind of result" {
  var shown = List<Text>()
  for seed in 0..20 { shown.append(check_councils(u32(seed))) }
  results: List<Text> = [
    "CARRIED",
    "DEFEATED",
    "unknown",
    "abstain",
    "owe -",
    "repaid",
    "An adult leaves",
    "broken your word",
    "You were silent.",
    "You opposed it.",
    "favors -",
    "stays as it was.",
    "Capuchins' motion lapses",
  ]
  expect results.filter(words => not shown.any(row => row.contains(words))) == []

  // The pointer never stops at a wall.
  for refusal in Refusal.all.filter(each => each is not :no_such_door) {
    expect shown.any(row => row.contains(refusal_words(refusal)))
  }
}

// Random play seldom gets this far.
test "the throne room's door shows its two thirds" {
  var setup = samples.sample_setup()
  setup.palace = setup.palace.after(:open(11, 12))
  (ayes, verdict) = each((16, "DEFEATED"), (17, "CARRIED"))
  setup.seats = Seats.new([ayes, 22 - ayes, 1, 1, 1])
  var app = app_for(Game.new(setup))
  press_keys(edit app, "1wddd\rnw\rw")
  shown = check_proposal(edit app).join(" ")
  expect shown.count("17 needed: {ayes} aye") == 2 and shown.contains(verdict)
}
