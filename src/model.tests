// Compares the council with a slow, plain version that's written from the rules, and shares no
// logic with it.
import random
import ./family { Amounts, Family }
import ./game { Game, Ruling }
import ./grid { Room, courtyard, throne_room }
import ./palace { Motion, Palace }
import ./ruins
import ./samples

// Each open door is listed in both directions.
data Plan { open_doors: Set<(Int, Int)>, holders: List<Family?> }

fn plan_of(palace: Palace) -> Plan {
  var open_doors = Set<(Int, Int)>()
  for room, chamber in palace.rooms {
    if chamber.east is :open_door { open_doors.extend([(room, room + 1), (room + 1, room)]) }
    if chamber.south is :open_door { open_doors.extend([(room, room + 5), (room + 5, room)]) }
  }

  Plan { open_doors, holders: palace.rooms.map(chamber => chamber.holder) }
}

fn amended(take plan: Plan, motion: Motion) -> Plan {
  match motion {
    :open(a, b) => plan.open_doors.extend([(a, b), (b, a)])
    :shut(a, b) => plan.open_doors.retain(door => door != (a, b) and door != (b, a))
    :grant(room, family) => plan.holders[room] = family
  }

  plan
}

fn spread(plan: Plan, take rooms: Set<Int>, steps: Int) -> Set<Int> {
  for _ in 0..steps {
    further = plan.open_doors.keys().filter(door => rooms.has(door.0)).map(door => door.1)
    rooms.extend(further)
  }

  rooms
}

fn range(plan: Plan, family: Family) -> Set<Int> {
  var held = Set<Int>()
  for room, holder in plan.holders {
    if holder == some(family) { held.add(room) }
  }

  spread(plan, held, 2)
}

fn welfare(game: Game, plan: Plan, family: Family) -> Int {
  ranges = Family.all.map(each => range(plan, each))
  Amounts { fruit, water, shade } = game.wishes[Int(family)].tastes
  ranges[Int(family)].keys().sum(room => {
    (yield, crowd) = (game.palace.rooms[room].yield, ranges.count(each => each.has(room)))
    fruit * (yield.fruit / crowd) + water * (yield.water / crowd) + shade * (yield.shade / crowd)
  })
}

fn owed(game: Game, family: Family) -> Int {
  relation = game.relations[Int(family)]
  deadline = relation.promised_by else return relation.favors
  is_delivered = game.wishes[Int(family)].wanted_rooms.any(
    room => game.palace.rooms[room].holder == some(family)
  )
  relation.favors + if is_delivered or game.day <= deadline { 5 } else { -5 }
}

type Outcome = carried | defeated | would_strand_her | otherwise_out_of_order

fn check_council(edit game: Game, motion: Motion) -> Outcome {
  dusk = copy game
  before = plan_of(dusk.palace)
  after = amended(before, motion)
  is_stranded = not spread(after, Set.of([Int(dusk.position)]), 20).has(courtyard)
  minutes = game.propose(motion) catch e {
    expect game == dusk
    if e is not Ruling(:shuts_her_away) { return :otherwise_out_of_order }
    expect is_stranded
    return :would_strand_her
  }

  totals = Family.all.map(
    family => welfare(dusk, after, family) - welfare(dusk, before, family) + owed(dusk, family)
  )
  ayes = Family.all.filter(family => totals[Int(family)] > 0).sum(family => dusk.seats.of(family))
  needed = if motion is :open(a, b) and [a, b].has(throne_room) { 17 } else { 13 }
  expect not is_stranded and minutes.vote == dusk.forecast(motion)
  expect minutes.vote.ballots.map(ballot => ballot.total()) == totals
  expect minutes.vote.count(:aye) == ayes
  expect plan_of(game.palace) == if ayes >= needed { after } else { before }
  if ayes >= needed { :carried } else { :defeated }
}

fn check_campaign(seed: u32) -> List<Outcome> {
  var rng = random.new(seed), outcomes = List<Outcome>()
  var game = Game.new(ruins.generate(edit rng))
  for _ in 0..60 {
    samples.wander(edit game, edit rng)
    outcomes.push(check_council(edit game, samples.any_motion(edit rng)))
  }

  outcomes
}

test "every council agrees with the model" (seed: u32) { _ = check_campaign(seed) }

test "those campaigns reach every outcome" {
  var seen = Set<Outcome>()
  for seed in 0..20 { seen.extend(check_campaign(u32(seed))) }
  expect seen == Set.of(Outcome.all)
}
