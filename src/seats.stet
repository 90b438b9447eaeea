// The balance of power: how many adults, and so how many votes, each family has.
import ./family { Family, family_count }
import ./vote { Vote, change_in_worth }

pub const seat_count = 25

pub type Seats { adults: [Int; family_count] }
  // No vote is ever made or lost, and no family dies out.
  claim @adults.sum() == seat_count
  claim every count in @adults { count >= 1 }

pub fn Seats.new(adults: [Int; family_count]) -> Seats {
  require adults.sum() == seat_count, adults.all(count => count >= 1)

  Seats { adults }
}

pub fn Seats.of(self, family: Family) -> Int { @adults[Int(family)] }

pub data Defection { from: Family, to: Family }

// Says that the family gained, that none gained more, and that none before it gained as much. With
// a `sign` of -1, it says the same of losses.
spec fn is_most_affected(family: Family, vote: Vote, sign: Int) -> Bool {
  any at, ballot in vote.ballots {
    most = sign * change_in_worth(ballot)
    ballot.family == family and most > 0 and every i, other in vote.ballots {
      if i < at {
        sign * change_in_worth(other) < most
      } else {
        sign * change_in_worth(other) <= most
      }
    }
  }
}

// Says that `defection` is the move that the vote calls for, or none if it calls for none, and that
// no other adult has moved.
pub spec fn follows_fortune(
  vote: Vote,
  defection: Defection?,
  before: Seats,
  after: Seats,
) -> Bool {
  is_right_move = every from: Family, to: Family {
    (defection == some(Defection { from, to }))
      == (is_most_affected(from, vote, -1)
        and is_most_affected(to, vote, 1)
        and before.of(from) > 1)
  }

  is_right_move and every family: Family {
    after.of(family) - before.of(family) == match defection {
      some(moved) => Int(family == moved.to) - Int(family == moved.from)
      none => 0
    }
  }
}

// After a decision, one adult leaves the family that lost most for the one that gained most. A tie
// goes to the family that's listed first.
pub fn Seats.follow_fortune(edit self, carried: Vote) -> Defection? {
  claim if result is none { identical(self, old self) }
  claim follows_fortune(carried, result, old self, self)

  loser = try carried.ballots.min_by(ballot => ballot.gain())
  winner = try carried.ballots.min_by(ballot => -ballot.gain())
  if loser.gain() >= 0 or winner.gain() <= 0 or @of(loser.family) == 1 { return none }

  @adults[Int(loser.family)] -= 1
  @adults[Int(winner.family)] += 1
  Defection { from: loser.family, to: winner.family }
}
