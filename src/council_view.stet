// The screens at dusk, where she sees how the Speaker's motion would fare, and then drafts her own.
import extra/tui { Frame }
import ./debate
import ./draft { Draft }
import ./family { Family, Resource }
import ./game { Game, Ruling }
import ./ink
import ./map_view { Extras, Mark, below, beside }
import ./palace { Motion, Objection }
import ./sidebar_view { row_of }
import ./vote { Ballot, HerStand, Vote }
import ./vote_view { Leaning }

pub fn draw(edit page: Frame, game: Game, drafted: Draft) {
  pointer: Mark = match drafted {
    :door(a, b) => :arrows(palace.door_between(a, b))
    :room(room, _) => :corners(room)
  }

  draw_chamber(edit page, game, "Parliament is in session", pointer)

  // She comes here with a notice unheard only if its motion has lapsed.
  if game.agenda is :notice(_) {
    reason = debate.ruling_text(:shuts_her_away)
    ink.put_prose(edit page, below, "The {game.speaker().title}' motion lapses: {reason}", ink.gold)
  }

  if drafted.motion(game) is some(motion) {
    draw_forecast(edit page, game, motion)
  } else {
    hint = "You may propose one change. Point at a door to open or shut it, or point at a room and "
      + "press a family's number to give it to them. You'll see a forecast before you commit."
    ink.put_prose(edit page, below + 1, hint)
  }

  keys: [(Str, Str); 7] = [
    ("←↑↓→", "point"),
    ("Tab", "door"),
    ("1-5", "family"),
    ("Enter", "propose"),
    ("n", "pass"),
    ("Esc", "back"),
    ("?", "rules"),
  ]
  ink.put_keys(edit page, keys.filter(((key, _)) => key != "Esc" or game.agenda is not :heard))
}

pub fn draw_hearing(edit page: Frame, game: Game, stand: HerStand) {
  vote = game.speakers_forecast(stand) else panic("only a motion that's due gets a hearing")
  draw_chamber(edit page, game, "The Speaker has the floor", :arrows(vote.motion.subject()))
  ink.put_prose(edit page, below, "The {game.speaker().title} move:")
  ink.put_prose(edit page, below + 1, debate.wording(game, vote.motion))
  draw_count(edit page, game, vote, "favors")

  (her_part, switch) = match stand {
    :silent => ("You're silent, so favors and pledges don't count.", "oppose")
    :opposed =>
      ("You oppose it, so favors and pledges are subtracted from each family's gain.", "be silent")
  }

  ink.put_prose(edit page, below + 4, her_part)
  ink.put_keys(edit page, [
    ("o", switch),
    ("Enter", "hold the vote"),
    ("Esc", "back"),
    ("m", "minutes"),
    ("?", "rules"),
    ("q", "quit"),
  ])
}

fn draw_chamber(edit page: Frame, game: Game, heading: Str, mark: Mark) {
  page.put(1, 0, "Night {game.day}  ", ink.bold(ink.plain))
  page.append(heading, ink.gold)
  map_view.draw(edit page, game, Extras { mark })
  map_view.draw_legend(edit page)
  for family in Family.all {
    page.put(beside, row_of(family), "{Int(family) + 1} ", ink.gold)
    page.append(family.title.pad_end(10), ink.bold(ink.of_family(family)))
    page.append("{game.seats.of(family)}".pad_start(2), ink.of_family(family))
    if game.relation(family).is_met {
      sidebar_view.draw_wanted_rooms(edit page, beside + 2, game, family)
    }
  }

  sidebar_view.draw_next_deadline(edit page, game)
}

fn draw_forecast(edit page: Frame, game: Game, motion: Motion) {
  // The wording would give away the name of a room that she hasn't seen.
  if game.has_mapped(motion) {
    ink.put_prose(edit page, below + 1, debate.wording(game, motion))
  }

  vote = game.forecast(motion) catch e {
    reason = match e {
      Objection(objection) => debate.objection_text(objection)
      Ruling(ruling) => debate.ruling_text(ruling)
    }

    return ink.put_prose(edit page, below + 3, "Out of order: {reason}", ink.bad)
  }

  draw_count(edit page, game, vote, "owe")
  if game.warning_for(motion) is some(warning) {
    ink.put_prose(edit page, below + 4, debate.warning_text(warning), ink.bad)
  }
}

// `favors_label` introduces what a family's favors and pledge add to its total.
fn draw_count(edit page: Frame, game: Game, vote: Vote, favors_label: Str) {
  vote_view.draw_seats(edit page, below + 3, vote, ballot => known_leaning(game, ballot))
  for ballot in vote.ballots {
    draw_leaning(edit page, ballot, known_leaning(game, ballot), favors_label)
  }
}

fn known_leaning(game: Game, ballot: Ballot) -> Leaning {
  spec is_met = game.relations[Int(ballot.family)].is_met
  claim match result {
    :unknown => not is_met
    :aye => is_met and ballot.family_vote() is :aye
    :abstain => is_met and ballot.family_vote() is :abstain
    :nay => is_met and ballot.family_vote() is :nay
  }

  if game.relation(ballot.family).is_met {
    vote_view.leaning_of(ballot.family_vote())
  } else {
    :unknown
  }
}

fn draw_leaning(edit page: Frame, ballot: Ballot, leaning: Leaning, favors_label: Str) {
  row = row_of(ballot.family)
  page.put(beside + 15, row, leaning.word, ink.bold(leaning.style))
  if leaning is :unknown {
    return page.put(beside + 2, row + 1, "not met yet", ink.faint)
  }

  if leaning is not :abstain { page.append(" by {ballot.total().abs()}", leaning.style) }

  page.put(beside, row + 1, " ", ink.plain)
  for resource in Resource.all.filter(each => ballot.gain_in(each) != 0) {
    change = " {ink.symbol(resource)}{ink.signed(ballot.gain_in(resource))}"
    page.append(change, ink.of_resource(resource))
  }

  favors = ballot.favors + ballot.pledge
  if favors != 0 { page.append(" {favors_label} {favors}", ink.plain) }
}
