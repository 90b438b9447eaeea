// Chooses a palace that's worth playing.
import random
import ./game { Game, Setup }
import ./rival
import ./ruins

// Five nights is the fewest possible. If the Surveyor comes close to that, the families hardly need
// persuading, and if he takes very long, the game is mostly waiting for gifts.
const shortest_record = 10
const longest_record = 14

// `record` is the number of nights that the Royal Surveyor took in this palace. In his day the
// Speakers brought no motions.
pub data Challenge { number: u32, start: Game, record: Int }

pub fn Challenge.new(number: u32) -> Challenge {
  var rng = random.new(number)
  loop {
    setup = ruins.generate(edit rng)
    record = rival.finish(Game.new(Setup { ..setup, speakers_may_move: false })).nights()
    if shortest_record <= record <= longest_record {
      return Challenge { number, start: Game.new(setup), record }
    }
  }
}

test "a number always gives the same palace, with a fair record" (number: u32) {
  challenge = Challenge.new(number)
  expect challenge == Challenge.new(number)
  expect challenge.start.nights() == 0 and 10 <= challenge.record <= 14
}

test "the records are those from before the Speakers brought motions" {
  expect List.filled_by(20, number => Challenge.new(u32(number)).record)
    == [14, 13, 14, 12, 11, 12, 13, 11, 11, 13, 12, 12, 14, 11, 14, 13, 14, 11, 11, 14]
}
