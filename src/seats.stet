// The balance of power: how many adults, and so how many votes, each family has.
import ./family { Family, family_count }
import ./vote { Vote }

pub const seat_count = 25

pub type Seats { adults: [Int; family_count] }
  // No vote is ever made or lost, and no family dies out.
  claim @adults.sum() == seat_count
  claim every count in @adults { count >= 1 }

pub fn Seats.new(adults: [Int; family_count]) -> Seats {
  require adults.sum() == seat_count, adults.all(count => count >= 1)

  Seats { adults }
}

pub fn Seats.of(self, family: Family) -> Int { @adults[Int(family)] }

pub data Defection { from: Family, to: Family }

// After a decision, one adult leaves the family that lost most for the one that gained most. A tie
// goes to the family that's listed first.
pub fn Seats.follow_fortune(edit self, carried: Vote) -> Defection? {
  claim if result is none { identical(self, old self) }
  claim if result is some(moved) {
    every family: Family {
      @of(family) == (old self).of(family) + Int(family == moved.to) - Int(family == moved.from)
    }
  }

  loser = try carried.ballots.min_by(ballot => ballot.gain())
  winner = try carried.ballots.min_by(ballot => -ballot.gain())
  if loser.gain() >= 0 or winner.gain() <= 0 or @of(loser.family) == 1 { return none }

  @adults[Int(loser.family)] -= 1
  @adults[Int(winner.family)] += 1
  Defection { from: loser.family, to: winner.family }
}
