import ./challenge { Challenge }
import ./family { Amounts }
import ./samples { sample_setup }

fn sample_game() -> Game { Game.new(sample_setup()) }

// Makes every family owe her so much that the motion can't fail, and proposes it.
pub fn carry(edit game: Game, motion: Motion) {
  for edit relation in game.relations { relation.favors = 999 }
  minutes = game.propose(motion)
  expect minutes.vote.is_carried()
}

// The game under a notice of each motion that's in order. Only this module can set an agenda.
pub fn with_each_notice(game: Game) -> List<Game> {
  doors = grid.adjoining_pairs()
  motions = doors.map(((a, b)) => Motion.open(a, b))
    + doors.map(((a, b)) => Motion.shut(a, b))
    + grid.all_rooms().map(room => Motion.grant(room, game.speaker()))
  motions.filter_map(motion => {
    _ = game.admit(motion) catch _ { return none }
    some(Game { ..game, agenda: :notice(motion) })
  })
}

test "she starts in the courtyard with the Speaker, who names the rooms that it wants" {
  game = sample_game()
  expect Family.all.filter(family => game.relation(family).is_met) == [:langurs]
  expect grid.all_rooms().filter(room => game.map[room] is :glimpsed) == [11, 12, 13, 15, 17]
  expect game.map[courtyard] is :visited
}

test "walking takes time, maps the room and meets its family" {
  var game = sample_game()
  game.walk(:east)
  expect game.position == 17 and game.hours == daylight_hours - 2
  expect game.map[17] is :visited and game.relation(:macaques).is_met
  game.walk(:west)
  expect game.hours == daylight_hours - 3
}

test "walls, shut doors and dusk stop her" {
  var game = sample_game()
  expect game.walk(:south) fails :wall
  game.walk(:east)
  expect game.walk(:east) fails :wall
  expect game.walk(:north) fails :shut_door
  for direction in [Direction.west, :east, :west, :east, :west] { game.walk(direction) }
  expect game.hours == 1
  expect game.walk(:east) fails :too_dark
}

test "she picks a gift up once, and can give it once" {
  var game = sample_game()
  for direction in [Direction.east, :west, :east] { game.walk(direction) }
  expect game.give(:comb) == :macaques and game.relation(:macaques).favors == 3
  expect game.give(:comb) fails :not_carried
}

test "a favorite gift is worth more, and a family that owes her lets her hurry through" {
  var game = sample_game()
  expect game.give(:mirror) == :langurs and game.relation(:langurs).favors == 7
  expect game.hours_to_enter(11) == 1 and game.hours_to_enter(17) == 2
}

test "there's nobody to bargain with in an empty room" {
  var setup = sample_setup()
  setup.palace.set_between(10, 15, :open_door)
  var game = Game.new(setup)
  for direction in [Direction.west, :north] { game.walk(direction) }
  expect game.give(:mirror) fails :nobody_here
  expect game.collect_pledge() fails :nobody_here
}

test "a family pledges once, and one that still wants a room won't while another is waiting" {
  var game = sample_game()
  expect game.collect_pledge() == :langurs and game.pledge_of(:langurs) == :promised(3)
  expect game.collect_pledge() fails :already_pledged
  game.walk(:east)
  expect game.collect_pledge() fails :promised_to(:langurs)
}

// She stands in room 11, beside the shut door to the Tamarins' room 12.
fn game_at_the_door() -> Game {
  var game = sample_game()
  game.walk(:north)
  game
}

test "a motion that fails costs only the night" {
  var game = game_at_the_door()
  vote = game.propose(:open(11, 12)).vote

  // The Langurs would get a third of rooms 12 and 13, and a fourth family would share their fruit.
  expect vote.ballots[0].after == Amounts { fruit: 1, water: 4, shade: 4 }
  expect vote.ballots.map(ballot => ballot.gain()) == [9, -3, -2, -1, -7]
  expect (vote.count(:aye), vote.count(:nay)) == (7, 18)
  expect game.palace == sample_game().palace and game.day == 2 and game.hours == daylight_hours
}

test "favors carry a motion, and are used up only where they tipped the vote" {
  var game = sample_game()
  _ = game.give(:mirror)
  for direction in [Direction.east, :west, :west] { game.walk(direction) }
  expect game.give(:comb) == :howlers
  for direction in [Direction.east, :north] { game.walk(direction) }
  expect game.forecast(:open(11, 12)).count(:aye) == 12

  game.sleep()
  game.walk(:south)
  expect game.collect_pledge() == :macaques
  minutes = game.propose(:open(11, 12))
  expect minutes.vote.count(:aye) == 18 and game.palace.is_open(11, 12)
  expect game.relation(:langurs).favors == 7 and game.relation(:howlers).favors == 0
  expect minutes.defection == Defection { from: :capuchins, to: :langurs }
  expect game.forecast(:shut(11, 12)).ballots.map(ballot => ballot.adults) == [8, 6, 5, 4, 2]
}

test "a door can be shut ahead of her, but not behind her" {
  var game = game_at_the_door()
  expect game.propose(each(Motion.shut(11, 16), Motion.shut(16, 11))) fails Ruling.shuts_her_away
  game.walk(:south)
  expect game.forecast(:shut(11, 16)).motion == :shut(11, 16)
}

test "a door can be shut behind her if there's another way round" {
  var setup = sample_setup()
  setup.palace = setup.palace.after(:open(11, 12)).after(:open(12, 17))
  var game = Game.new(setup)
  game.walk(:north)
  expect game.forecast(:shut(11, 16)).motion == :shut(11, 16)
}

test "she can't propose what she hasn't mapped" {
  motion = each(Motion.open(4, 9), Motion.open(11, 12), Motion.grant(14, :langurs))
  expect sample_game().forecast(motion) fails Ruling.not_on_her_map
}

test "a promise breaks after three councils, and can still be mended" {
  var game = sample_game()
  _ = game.collect_pledge()
  for _ in 0..3 {
    expect game.goodwill(:langurs) == 5
    game.sleep()
  }

  expect game.pledge_of(:langurs) is :broken and game.goodwill(:langurs) == -5
  for edit relation in game.relations { relation.favors = 99 }
  _ = game.propose(:grant(13, :langurs))
  expect game.pledge_of(:langurs) is :kept
}

test "each dawn brings a new Speaker, and a gift that waits in the courtyard" {
  var game = game_at_the_door()
  for _ in 0..3 { game.sleep() }
  expect game.speaker() is :tamarins and game.satchel.sum() == 1
  game.walk(:south)
  expect game.relation(:tamarins).is_met and game.satchel.sum() == 2
}

test "she can neither pass nor propose until the Speaker's motion has been heard" {
  var game = Challenge.new(8).start
  game.sleep()
  expect game.sleep() fails :speaker_first
  expect game.propose(:shut(16, 17)) fails OutOfTurn.speaker_first
  _ = game.hear_speaker(each(HerStand.all))
  expect game.hear_speaker(:silent) fails OutOfTurn.no_motion_due
  expect game.propose(:shut(16, 17)).night == 2
}
