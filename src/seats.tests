import ./family { Amounts }
import ./vote { Ballot }

fn vote_with_gains(gains: [Int; family_count]) -> Vote {
  ballots = Family.all.map(family => Ballot {
    family,
    adults: 5,
    tastes: Amounts { fruit: 1 },
    before: Amounts { fruit: 9 },
    after: Amounts { fruit: 9 + gains[Int(family)] },
  })

  Vote { motion: :open(0, 1), ballots }
}

test "an adult leaves the biggest loser for the biggest winner" {
  var seats = Seats.new([5; 5])
  expect seats.follow_fortune(vote_with_gains([-1, 2, -4, 3, 0]))
    == Defection { from: :howlers, to: :tamarins }
  expect seats.adults == [5, 5, 4, 6, 5]
}

test "a tie goes to the family that's listed first" {
  var seats = Seats.new([5; 5])
  expect seats.follow_fortune(vote_with_gains([-2, 2, -2, 2, 0]))
    == Defection { from: :langurs, to: :macaques }
}

test "nobody moves unless there's both a loser and a winner" {
  var seats = Seats.new([5; 5])
  expect seats.follow_fortune(vote_with_gains([each(-3, 0, 3), 0, 0, 0, 0])) is none
}

test "a family's last adult stays" {
  var seats = Seats.new([1, 9, 5, 5, 5])
  expect seats.follow_fortune(vote_with_gains([-3, 3, -1, 0, 0])) is none
}
