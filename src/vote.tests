// This family would swap 3 fruit for 2 water, which costs it 5 in all.
const loser = Ballot {
  family: :langurs,
  adults: 5,
  tastes: Amounts { fruit: 3, water: 2, shade: 1 },
  before: Amounts { fruit: 6, shade: 4 },
  after: Amounts { fruit: 3, water: 2, shade: 4 },
}

fn vote_of(motion: Motion, ayes: Int, nays: Int, abstaining: Int) -> Vote {
  Vote {
    motion,
    ballots: [
      Ballot { ..loser, adults: ayes, favors: 6 },
      Ballot { ..loser, family: :macaques, adults: nays },
      Ballot { ..loser, family: :howlers, adults: abstaining, favors: 5 },
    ],
  }
}

test "favors and pledges have to outweigh a loss" {
  expect loser.gain() == -5
  expect Ballot { ..loser, favors: 4 }.family_vote() is :nay
  expect Ballot { ..loser, favors: 5 }.family_vote() is :abstain
  expect Ballot { ..loser, favors: 2, pledge: 4 }.family_vote() is :aye
  expect Ballot { ..loser, favors: 6, pledge: -4 }.family_vote() is :nay
}

test "favors only matter if they tip the vote" {
  expect Ballot { ..loser, favors: 1, pledge: 5 }.relies_on_favors()
  expect not Ballot { ..loser, favors: 1, pledge: 6 }.relies_on_favors()
  expect not Ballot { ..loser, favors: 5 }.relies_on_favors()
}

test "a motion needs 13 of 25, however many abstain" {
  expect vote_of(:open(0, 1), 13, 12, 0).is_carried()
  expect not vote_of(:open(0, 1), 12, 1, 12).is_carried()
}

test "a tie fails" { expect not vote_of(:open(0, 1), 12, 12, 0).is_carried() }

test "opening the throne room needs 17 of 25, and shutting it doesn't" {
  motion = each(Motion.open(throne_room, 9), Motion.open(3, throne_room))
  expect vote_of(motion, 17, 8, 0).is_carried()
  expect not vote_of(motion, 16, 9, 0).is_carried()
  expect vote_of(:shut(throne_room, 9), 13, 12, 0).is_carried()
}

test "when she's opposed, what a family owes her counts against the motion" {
  winner = Ballot { ..loser, before: loser.after, after: loser.before }
  expect Ballot { ..winner, favors: 7, pledge: 5 }.with_stand(:silent).total() == 5
  (favors, pledge, total, is_held_back) = each(
    (4, 0, 1, false),
    (5, 0, 0, true),
    (3, 5, -3, false),
    (9, -5, 1, false),
    (12, -5, -2, true),
  )
  opposed = Ballot { ..winner, favors, pledge }.with_stand(:opposed)
  expect opposed.total() == total and opposed.is_held_back_by_favors() == is_held_back
}
