// Draws votes: the row of seats, and the page that explains a result.
import extra/tui { Frame, Style }
import ./app { Report }
import ./debate
import ./family { Resource }
import ./game { Game }
import ./ink
import ./vote { Ballot, Mover, FamilyVote, Vote }

// How a family's vote is shown. Before the council, she can't tell how strangers will vote.
pub table Leaning | word: Str | seat: Str | style: Style {
  aye             | "AYE"     | "●"       | ink.good
  unknown         | "?"       | "?"       | ink.soft
  abstain         | "abstain" | "·"       | ink.soft
  nay             | "NAY"     | "×"       | ink.bad
}

pub table leaning_of(cast: FamilyVote) -> Leaning {
  :aye     => :aye
  :nay     => :nay
  :abstain => :abstain
}

// Draws a seat for each adult, with the ayes first, and a bar after the last one that's needed.
pub fn draw_seats(edit page: Frame, row: Int, vote: Vote, leaning: fn(Ballot) -> Leaning) {
  seats = vote.ballots.flat_map(ballot => List.filled(ballot.adults, leaning(ballot)))
  page.put(0, row, " ", ink.plain)
  for index, seat in seats.sorted_by(each => Int(each)) {
    if index == vote.needed() { page.append("│", ink.gold) }
    page.append(seat.seat, seat.style)
  }

  page.append(" {vote.needed()} needed:", ink.gold)
  for kind in Leaning.all {
    count = seats.count(seat => seat == kind)
    if count > 0 or kind is :aye { page.append(" {count} {kind}", kind.style) }
  }
}

const table_top = 5
const resource_left = 13
const resource_width = 15
const favors_left = 58
const aftermath_top = table_top + 13

pub fn draw_report(edit page: Frame, game: Game, report: Report) {
  draw_result(edit page, game, report)
  next = if report.minutes.mover is :mapmaker { "sleep until dawn" } else { "your own motion" }
  ink.put_keys(edit page, [("Enter", next)])
}

pub fn draw_old_report(edit page: Frame, game: Game, report: Report) {
  draw_result(edit page, game, report)
  ink.put_keys(edit page, [("←", "earlier"), ("→", "later"), ("Enter/Esc/m", "back")])
}

pub fn draw_no_minutes(edit page: Frame) {
  ink.put_prose(edit page, 2, "No vote has been held yet.")
  ink.put_keys(edit page, [("Enter/Esc/m", "back")])
}

// The game may have moved on since the vote, so it's used only for the names of its rooms.
fn draw_result(edit page: Frame, game: Game, report: Report) {
  minutes = report.minutes
  vote = minutes.vote
  page.put(1, 0, "Night {minutes.night}  ", ink.bold(ink.plain))
  if vote.is_carried() {
    page.append(" CARRIED ", ink.inverted(ink.good))
  } else {
    page.append(" DEFEATED ", ink.inverted(ink.bad))
  }

  if minutes.mover is :speaker(family, stand) {
    her_part = if stand is :opposed { "You opposed it." } else { "You were silent." }
    ink.put_prose(edit page, 1, "Moved by the {family.title}. {her_part}")
  }

  ink.put_prose(edit page, 2, debate.wording(game, vote.motion))
  draw_seats(edit page, 3, vote, ballot => leaning_of(ballot.family_vote()))

  for index, resource in Resource.all {
    heading = "{ink.symbol(resource)} {resource}"
    page.put(resource_left + resource_width * index, table_top, heading, ink.of_resource(resource))
  }

  page.put(favors_left, table_top, " favors pledge  total", ink.soft)
  page.put(resource_left, table_top + 1, "before→after × how much they prize it", ink.soft)
  for index, ballot in vote.ballots {
    draw_ballot(edit page, table_top + 2 + 2 * index, ballot, minutes.mover)
  }

  draw_aftermath(edit page, debate.aftermath(minutes) + report.news)
}

// Each sentence starts a row, unless they would then run into the list of keys.
fn draw_aftermath(edit page: Frame, sentences: [Text]) {
  spaced_out = sentences.join("\n")
  if aftermath_top + ink.prose_rows(spaced_out) < ink.page_rows {
    ink.put_prose(edit page, aftermath_top, spaced_out)
  } else {
    ink.put_prose(edit page, aftermath_top - 1, sentences.join(" "))
  }
}

fn draw_ballot(edit page: Frame, row: Int, ballot: Ballot, mover: Mover) {
  page.put(1, row, ballot.family.title, ink.bold(ink.of_family(ballot.family)))
  for index, resource in Resource.all {
    gain = ballot.gain_in(resource)
    before = "{ballot.before.get(resource)}".pad_start(2)
    after = "{ballot.after.get(resource)}".pad_end(2)
    change = "{before}→{after} ×{ballot.tastes.get(resource)} "
    page.put(
      resource_left + resource_width * index,
      row,
      change,
      if gain == 0 { ink.faint } else { ink.plain },
    )
    if gain != 0 { page.append(ink.signed(gain), ink.of_sign(gain)) }
  }

  for index, number in [ballot.favors, ballot.pledge, ballot.total()] {
    page.put(favors_left + 7 * index, row, ink.signed(number).pad_start(7), ink.of_sign(number))
  }

  leaning = leaning_of(ballot.family_vote())
  page.put(2, row + 1, "{ballot.adults} {leaning.word}", ink.bold(leaning.style))
  page.put(resource_left, row + 1, ink.face(ballot.total()), ink.of_family(ballot.family))
  page.append(" {debate.reason(ballot, mover)}", ink.soft)
}
