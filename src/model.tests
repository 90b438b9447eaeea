// Compares the council with a slow, plain version that's written from the rules, and shares no
// logic with it.
import random
import ./family { Amounts, Family }
import ./game { Game, Minutes, OutOfTurn, Ruling }
import ./grid { Room, courtyard, throne_room }
import ./palace { Motion, Objection, Palace }
import ./ruins
import ./samples
import ./seats { Defection }
import ./vote { HerStand }

// Each open door is listed in both directions.
data Plan { open_doors: Set<(Int, Int)>, holders: List<Family?> }

fn plan_of(palace: Palace) -> Plan {
  var open_doors = Set<(Int, Int)>()
  for room, chamber in palace.rooms {
    if chamber.east is :open_door { open_doors.extend([(room, room + 1), (room + 1, room)]) }
    if chamber.south is :open_door { open_doors.extend([(room, room + 5), (room + 5, room)]) }
  }

  Plan { open_doors, holders: palace.rooms.map(chamber => chamber.holder) }
}

fn amended(take plan: Plan, motion: Motion) -> Plan {
  match motion {
    :open(a, b) => plan.open_doors.extend([(a, b), (b, a)])
    :shut(a, b) => plan.open_doors.retain(door => door != (a, b) and door != (b, a))
    :grant(room, family) => plan.holders[room] = family
  }

  plan
}

fn spread(plan: Plan, take rooms: Set<Int>, steps: Int) -> Set<Int> {
  for _ in 0..steps {
    further = plan.open_doors.keys().filter(door => rooms.has(door.0)).map(door => door.1)
    rooms.extend(further)
  }

  rooms
}

fn range(plan: Plan, family: Family) -> Set<Int> {
  var held = Set<Int>()
  for room, holder in plan.holders {
    if holder == some(family) { held.add(room) }
  }

  spread(plan, held, 2)
}

pub fn forages_in(palace: Palace, family: Family, room: Room) -> Bool {
  range(plan_of(palace), family).has(room)
}

fn listed(amounts: Amounts) -> List<Int> { [amounts.fruit, amounts.water, amounts.shade] }

fn takings(game: Game, plan: Plan, family: Family) -> List<Int> {
  ranges = Family.all.map(each => range(plan, each))
  List.filled_by(
    3,
    resource => ranges[Int(family)].keys().sum(
      room => listed(game.palace.rooms[room].yield)[resource] / ranges.count(each => each.has(room))
    ),
  )
}

fn pledged(game: Game, family: Family) -> Int {
  deadline = game.relations[Int(family)].promised_by else return 0
  is_delivered = game.wishes[Int(family)].wanted_rooms.any(
    room => game.palace.rooms[room].holder == some(family)
  )
  if is_delivered or game.day <= deadline { 5 } else { -5 }
}

// One family's sums. Each list has its fruit, its water and its shade.
pub data Reckoning {
  family: Family,
  adults: Int,
  before: List<Int>,
  after: List<Int>,
  tastes: List<Int>,
  gains: List<Int>,
  favors: Int,
  pledge: Int,
  total: Int,
}

// `side` is 1 if she's for the motion, 0 if she's silent and -1 if she's against it.
fn reckon(game: Game, motion: Motion, family: Family, side: Int = 1) -> Reckoning {
  before = takings(game, plan_of(game.palace), family)
  after = takings(game, amended(plan_of(game.palace), motion), family)
  tastes = listed(game.wishes[Int(family)].tastes)
  gains = List.filled_by(3, resource => (after[resource] - before[resource]) * tastes[resource])
  (favors, pledge) = (side * game.relations[Int(family)].favors, side * pledged(game, family))
  (adults, total) = (game.seats.of(family), gains.sum() + favors + pledge)
  Reckoning { family, adults, before, after, tastes, gains, favors, pledge, total }
}

// What should come of a motion that's in order.
pub data Sitting {
  reckonings: List<Reckoning>,
  needed: Int,
  is_carried: Bool = false,
  repaid: List<Family> = [],
  defection: Defection? = none,
}

pub fn sitting_on(game: Game, motion: Motion) -> Sitting {
  reckonings = Family.all.map(family => reckon(game, motion, family))
  ayes = reckonings.filter(each => each.total > 0)
  needed = if motion is :open(a, b) and [a, b].has(throne_room) { 17 } else { 13 }
  if ayes.sum(each => each.adults) < needed { return Sitting { reckonings, needed } }

  repaid = ayes.filter(each => each.total <= each.favors).map(each => each.family)
  Sitting { defection: defection_among(reckonings), reckonings, needed, is_carried: true, repaid }
}

pub fn speakers_sitting_on(game: Game, motion: Motion, stand: HerStand) -> Sitting {
  reckonings = Family.all.map(family => reckon(game, motion, family, -Int(stand is :opposed)))
  if reckonings.sum(each => each.adults * Int(each.total > 0)) >= 13 {
    return Sitting {
      defection: defection_among(reckonings),
      reckonings,
      needed: 13,
      is_carried: true,
    }
  }

  dissuaded = reckonings.filter(each => each.total <= 0 and each.total - each.favors > 0)
  Sitting { repaid: dissuaded.map(each => each.family), reckonings, needed: 13 }
}

fn defection_among(reckonings: [Reckoning]) -> Defection? {
  var worst = 0, best = 0, loser: Family? = none, winner: Family? = none
  for each in reckonings {
    gain = each.gains.sum()
    if gain < worst { (worst, loser) = (gain, some(each.family)) }
    if gain > best { (best, winner) = (gain, some(each.family)) }
  }

  (from, to) = (try loser, try winner)
  if reckonings[Int(from)].adults > 1 { Defection { from, to } } else { none }
}

// These have the names of the game's Rulings and Objections.
pub type Refusal =
  | not_on_her_map
  | no_such_door
  | changes_nothing
  | common_ground
  | last_room
  | shuts_her_away

fn has_door(palace: Palace, a: Room, b: Room) -> Bool {
  first = palace.rooms[min(a, b)]
  ((a - b).abs() == 1 and first.east is not :wall)
    or ((a - b).abs() == 5 and first.south is not :wall)
}

pub fn refusal_of(game: Game, motion: Motion) -> Refusal? {
  match motion {
    :open(a, b) | :shut(a, b) => {
      if game.map[a] != :visited and game.map[b] != :visited { return :not_on_her_map }
      if not has_door(game.palace, a, b) { return :no_such_door }
    }
    :grant(room, _) => if game.map[room] == :unknown { return :not_on_her_map }
  }

  after = amended(plan_of(game.palace), motion)
  if after == plan_of(game.palace) { return :changes_nothing }
  if [courtyard, throne_room].any(room => after.holders[room] is not none) { return :common_ground }
  if Family.all.any(family => not after.holders.has(some(family))) { return :last_room }
  if spread(after, Set.of([Int(game.position)]), 20).has(courtyard) {
    none
  } else {
    :shuts_her_away
  }
}

// The motions that a Speaker would think of, doors and then rooms, each in reading order.
fn speakers_ideas(game: Game, speaker: Family, voted: [Motion]) -> [List<Motion>; 2] {
  var doors = List<Motion>(), rooms = List<Motion>()
  for a in 0..20 {
    for b in [a + 1, a + 5] {
      if b >= 20 or [a, b].has(throne_room) { continue }
      either: List<Motion> = [:open(a, b), :shut(a, b)]
      if not either.any(motion => voted.has(motion)) { doors.extend(either) }
    }

    is_cherished = Family.all.any(family => {
      game.palace.rooms[a].holder == some(family) and game.wishes[Int(family)].wanted_rooms.has(a)
    })

    if not is_cherished and not Family.all.any(family => voted.has(:grant(a, family))) {
      rooms.push(:grant(a, speaker))
    }
  }

  [doors, rooms]
}

// The notice that a dawn should bring, after the Speakers' motions that have been `voted` on.
pub fn notice_at(dawn: Game, voted: [Motion]) -> Motion? {
  if dawn.day == 1 { return none }
  speaker = Family.all[(dawn.day - 1) % 5]
  for ideas in speakers_ideas(dawn, speaker, voted) {
    var best: Motion? = none, most = 0
    for motion in ideas.filter(idea => refusal_of(dawn, idea) is none) {
      gain = reckon(dawn, motion, speaker).gains.sum()
      if gain <= most { continue }
      gainers = Family.all.filter(family => reckon(dawn, motion, family).gains.sum() > 0)
      if gainers.sum(family => dawn.seats.of(family)) >= 13 { (best, most) = (some(motion), gain) }
    }

    if best is not none { return best }
  }

  none
}

type Outcome =
  | refused(Refusal)
  | defeated
  | carried(spends_favors: Bool, moves_an_adult: Bool)
  | lapsed
  | speaker_lost(spends_favors: Bool)
  | speaker_won(is_room: Bool)

fn check_council(edit game: Game, motion: Motion) -> Outcome {
  dusk = copy game
  minutes = game.propose(motion) catch e {
    reason = match e {
      Objection(objection) => objection.name
      Ruling(ruling) => ruling.name
      OutOfTurn(turn) => turn.name
    }

    refusal = Refusal.from_name(reason) else panic("the model doesn't know of {reason}")
    expect game == dusk and refusal_of(dusk, motion) == refusal
    return :refused(refusal)
  }

  expect refusal_of(dusk, motion) is none and minutes.vote == dusk.forecast(motion)
  sitting = sitting_on(dusk, motion)
  check_effects(dusk, game, motion, minutes, sitting)
  if not sitting.is_carried { return :defeated }
  :carried(not sitting.repaid.is_empty(), sitting.defection is not none)
}

fn check_effects(dusk: Game, game: Game, motion: Motion, minutes: Minutes, sitting: Sitting) {
  before = plan_of(dusk.palace)
  expect plan_of(game.palace) == if sitting.is_carried { amended(before, motion) } else { before }
  expect minutes.vote.ballots.map(ballot => ballot.total())
    == sitting.reckonings.map(each => each.total)
  expect minutes.vote.count(:aye)
    == sitting.reckonings.sum(each => each.adults * Int(each.total > 0))
  expect minutes.defection == sitting.defection
  for each in sitting.reckonings {
    joined = Int(sitting.defection?.to == each.family) - Int(sitting.defection?.from == each.family)
    expect game.seats.of(each.family) == each.adults + joined
    expect game.relation(each.family).favors
      == if sitting.repaid.has(each.family) { 0 } else { dusk.relation(each.family).favors }
  }
}

fn check_hearing(edit game: Game, motion: Motion, stand: HerStand) -> Outcome {
  dusk = copy game
  if refusal_of(dusk, motion) is some(refusal) {
    expect game.hear_speaker(stand) fails :no_motion_due
    expect refusal is :shuts_her_away and game == dusk
    return :lapsed
  }

  minutes = game.hear_speaker(stand)
  expect minutes.vote == dusk.speakers_forecast(stand) and minutes.vote.motion == motion
  expect game.day == dusk.day and game.due_motion() is none
  sitting = speakers_sitting_on(dusk, motion, stand)
  check_effects(dusk, game, motion, minutes, sitting)
  if sitting.is_carried { return :speaker_won(motion is :grant(_, _)) }
  :speaker_lost(not sitting.repaid.is_empty())
}

fn check_campaign(seed: u32, is_disorderly: Bool) -> List<Outcome> {
  var rng = random.new(seed), outcomes = List<Outcome>()
  setup = if is_disorderly { samples.disorderly_setup(edit rng) } else { ruins.generate(edit rng) }
  var game = Game.new(setup), notice: Motion? = none, voted = List<Motion>()
  for _ in 0..60 {
    samples.wander(edit game, edit rng)
    if notice is some(motion) {
      expect game.agenda == :notice(motion)
      hearing = check_hearing(edit game, motion, HerStand.all[rng.below(2)])
      if hearing is not :lapsed { (notice, voted) = (none, voted + [motion]) }
      outcomes.push(hearing)
    } else {
      expect game.agenda is not :notice(_)
    }

    outcome = check_council(edit game, samples.any_motion(edit rng))
    if outcome is not :refused(_) { notice = notice_at(game, voted) }
    outcomes.push(outcome)
  }

  outcomes
}

test "every council agrees with the model" (seed: u32) {
  for is_disorderly in [false, true] { _ = check_campaign(seed, is_disorderly) }
}

test "those campaigns reach every outcome" {
  var seen = Set<Outcome>()
  for seed in 0..40 {
    seen.extend(check_campaign(u32(seed), is_disorderly: seed >= 20))
  }

  expect seen.has(:defeated)
  for refusal in Refusal.all { expect seen.has(:refused(refusal)) }
  expect seen.count(outcome => outcome is :carried(_, _)) == 4
  expect seen.count(outcome => outcome is :lapsed | :speaker_lost(_) | :speaker_won(_)) == 5
}
