// The vote on a Speaker's motion, which comes before her own council.
part of game

pub type OutOfTurn = no_motion_due | speaker_first

pub spec fn is_motion_due(game: Game) -> Bool {
  game.agenda is :notice(motion) and not would_shut_her_away(motion, game)
}

// The Speaker's motion that would be heard if dusk fell now. It lapses if it would shut her camp
// away from the courtyard.
pub fn Game.due_motion(self) -> Motion? {
  :notice(motion) = @agenda else return none
  _ = @admit(motion) catch _ { return none }
  motion
}

// Returns how the families would vote on the Speaker's motion, if one is due.
pub fn Game.speakers_forecast(self, stand: Stand) -> Vote? {
  motion = try @due_motion()
  as_hers = @forecast(motion) catch _ { panic("a motion that's due is in order") }
  Vote { motion, ballots: as_hers.ballots.map(ballot => ballot.with_stand(stand)) }
}

// Puts the Speaker's motion to the vote, or fails if none is due. The night goes on.
pub fn Game.hear_speaker(edit self, stand: Stand) -> Minutes {
  held = @speakers_forecast(stand) else fail OutOfTurn.no_motion_due
  changed = @admit(held.motion)
  var minutes = Minutes { night: @day, vote: held, mover: :speaker(@speaker(), stand) }
  @agenda = :heard
  @unvoted.retain(subject => subject != held.motion.subject())
  if held.is_carried() {
    @palace = changed
    minutes.defection = @seats.follow_fortune(held)
  } else {
    for ballot in held.ballots {
      if ballot.is_held_back_by_favors() { @relations[Int(ballot.family)].favors = 0 }
    }
  }

  minutes
}
