// The vote on a Speaker's motion, which comes before her own council.
part of game

pub type OutOfTurn = no_motion_due | speaker_first

pub spec fn is_motion_due(game: Game) -> Bool {
  game.agenda is :notice(motion) and not would_shut_her_away(motion, game)
}

// The Speaker's motion that would be heard if dusk fell now. It lapses if it would shut her camp
// away from the courtyard.
pub fn Game.due_motion(self) -> Motion? {
  claim (result is not none) == is_motion_due(self)
  claim if result is some(due) { @agenda == :notice(due) and is_in_order(due, self) }

  :notice(motion) = @agenda else return none
  _ = @admit(motion) catch _ { return none }
  motion
}

// Returns how the families would vote on the Speaker's motion, if one is due.
pub fn Game.speakers_forecast(self, stand: HerStand) -> Vote? {
  spec side = if stand is :opposed { -1 } else { 0 }
  claim (result is not none) == is_motion_due(self)
  claim if result is some(counted) {
    @agenda == :notice(counted.motion)
      and counted.ballots.size == family_count
      and every family: Family {
        counted.ballots[Int(family)].family == family
          and counted.ballots[Int(family)].adults == @seats.of(family)
      }
  }

  // A family counts its own gain, less its favors and its pledge if she's opposed.
  claim if result is some(counted) {
    every ballot in counted.ballots {
      ballot.before == forage.harvest(@palace, ballot.family)
        and ballot.after == forage.harvest(@palace.after(counted.motion), ballot.family)
        and ballot.tastes == @wishes[Int(ballot.family)].tastes
        and ballot.favors == side * @relations[Int(ballot.family)].favors
        and ballot.pledge == side * @pledge_of(ballot.family).favors()
    }
  }

  claim if result is some(counted) {
    counted.ballots.sum(ballot => ballot.adults) == 25 and counted.needed() == 13
  }

  motion = try @due_motion()
  as_hers = @forecast(motion) catch _ { panic("a motion that's due is in order") }
  Vote { motion, ballots: as_hers.ballots.map(ballot => ballot.with_stand(stand)) }
}

// Puts the Speaker's motion to the vote, or fails if none is due. The night goes on.
pub fn Game.hear_speaker(edit self, stand: HerStand) -> Minutes {
  claim succeeds == is_motion_due(old self)
  claim if fails { identical(self, old self) }
  claim has_found_nothing(old self, self) and @satchel == old @satchel
  claim if succeeds {
    some(result.vote) == (old self).speakers_forecast(stand)
      and result.night == @day
      and result.mover == :speaker(@speaker(), stand)
  }

  claim if succeeds {
    old @agenda == :notice(result.vote.motion) and @agenda is :heard
  }

  // **Once in a game.** The vote uses up its door or room, and no other.
  claim if succeeds {
    voted = result.vote.motion.subject()
    (old @unvoted).has(voted) and every subject: Subject {
      @unvoted.has(subject) == ((old @unvoted).has(subject) and subject != voted)
    }
  }

  claim if succeeds { @unvoted.size < (old @unvoted).size }
  claim if succeeds {
    if result.vote.is_carried() {
      is_enacted(result.vote.motion, old @palace, @palace)
        and follows_fortune(result.vote, result.defection, old @seats, @seats)
    } else {
      @palace == old @palace and @seats == old @seats and result.defection is none
    }
  }

  // A family's favors are all spent if they kept it from voting for a motion that's defeated, and
  // are otherwise all kept.
  claim if succeeds {
    every family: Family {
      is_spent =
        not result.vote.is_carried() and result.vote.ballots[Int(family)].is_held_back_by_favors()
      @relation(family).favors == if is_spent { 0 } else { (old self).relation(family).favors }
    }
  }

  // Whatever a Speaker moves, she's left no further from keeping her word.
  claim every family: Family {
    @pledge_of(family) == (old self).pledge_of(family) or @pledge_of(family) is :kept
  }

  held = @speakers_forecast(stand) else fail OutOfTurn.no_motion_due
  @agenda = :heard
  @unvoted.retain(subject => subject != held.motion.subject())
  @settle(held, :speaker(@speaker(), stand))
}
