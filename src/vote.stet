// How each family makes up its mind, and how the votes are counted.
import ./family { Amounts, Family, Resource }
import ./grid { throne_room }
import ./palace { Motion }

pub type FamilyVote = aye | nay | abstain

// The position that she takes on a Speaker's motion.
pub type HerStand = silent | opposed

pub type Mover = mapmaker | speaker(Family, HerStand)

// Everything that decides one family's vote. The screen explains the vote from this same record.
// The favors and the pledge are as they're counted, so their signs are reversed if she's opposed.
pub data Ballot {
  family: Family,
  adults: Int,
  tastes: Amounts,  // what one of each resource is worth to the family
  before: Amounts,
  after: Amounts,
  favors: Int = 0,
  pledge: Int = 0,  // more favors, or a negative number for a broken promise
}

pub fn Ballot.gain_in(self, resource: Resource) -> Int {
  claim result == match resource {
    :fruit => (@after.fruit - @before.fruit) * @tastes.fruit
    :water => (@after.water - @before.water) * @tastes.water
    :shade => (@after.shade - @before.shade) * @tastes.shade
  }

  (@after.get(resource) - @before.get(resource)) * @tastes.get(resource)
}

pub fn Ballot.gain(self) -> Int {
  claim result == change_in_worth(self)

  @gain_in(:fruit) + @gain_in(:water) + @gain_in(:shade)
}

pub fn Ballot.total(self) -> Int {
  claim result == change_in_worth(self) + @favors + @pledge

  @gain() + @favors + @pledge
}

spec fn worth(amounts: Amounts, tastes: Amounts) -> Int {
  amounts.fruit * tastes.fruit + amounts.water * tastes.water + amounts.shade * tastes.shade
}

pub spec fn change_in_worth(ballot: Ballot) -> Int {
  worth(ballot.after, ballot.tastes) - worth(ballot.before, ballot.tastes)
}

pub fn Ballot.family_vote(self) -> FamilyVote {
  spec offered = worth(@after, @tastes) + @favors + @pledge
  claim (result is :aye) == (offered > worth(@before, @tastes))
  claim (result is :nay) == (offered < worth(@before, @tastes))

  if @total() > 0 { :aye } else if @total() < 0 { :nay } else { :abstain }
}

// True if the family votes aye, but wouldn't have without the favors that it owes.
pub fn Ballot.relies_on_favors(self) -> Bool {
  spec without_favors = change_in_worth(self) + @pledge
  claim result == (without_favors <= 0 < without_favors + @favors)

  @family_vote() is :aye and @gain() + @pledge <= 0
}

// True if the family doesn't vote aye, but would have without the favors that it owes.
pub fn Ballot.is_held_back_by_favors(self) -> Bool {
  spec without_favors = change_in_worth(self) + @pledge
  claim result == (without_favors + @favors <= 0 < without_favors)

  @family_vote() is not :aye and @gain() + @pledge > 0
}

// Turns a ballot on a motion of hers into one on the same motion from a Speaker.
pub fn Ballot.with_stand(self, stand: HerStand) -> Ballot {
  match stand {
    :silent => Ballot { ..self, favors: 0, pledge: 0 }
    :opposed => Ballot { ..self, favors: -@favors, pledge: -@pledge }
  }
}

pub fn opens_throne_room(motion: Motion) -> Bool {
  claim result == match motion {
    :open(a, b) => [a, b].has(throne_room)
    :shut(_, _) | :grant(_, _) => false
  }

  motion is :open(a, b) and (a == throne_room or b == throne_room)
}

pub data Vote { motion: Motion, ballots: List<Ballot> }

pub fn Vote.count(self, cast: FamilyVote) -> Int {
  @ballots.sum(ballot => if ballot.family_vote() == cast { ballot.adults } else { 0 })
}

// A motion needs more than half of all the adults, or two thirds to open the throne room.
pub fn Vote.needed(self) -> Int {
  adults = @ballots.sum(ballot => ballot.adults)
  if opens_throne_room(@motion) { (2 * adults).ceil_div(3) } else { adults.floor_div(2) + 1 }
}

pub fn Vote.is_carried(self) -> Bool {
  spec ayes = @ballots.filter(ballot => ballot.family_vote() is :aye).sum(ballot => ballot.adults)
  spec others = @ballots.sum(ballot => ballot.adults) - ayes
  claim result == if opens_throne_room(@motion) { ayes >= 2 * others } else { ayes > others }

  @count(:aye) >= @needed()
}

pub proof fn every_adult_is_counted_once(vote: Vote) {
  claim vote.count(:aye) + vote.count(:nay) + vote.count(:abstain)
    == vote.ballots.sum(ballot => ballot.adults)
}

pub proof fn carries_if_unanimous(vote: Vote) {
  require vote.ballots.size > 0
  require every ballot in vote.ballots { ballot.adults > 0 and ballot.family_vote() is :aye }

  claim vote.is_carried()
}
