// What the game tells the player at the council.
import ./family { Family, Resource }
import ./game { Game, Minutes, Ruling, Warning, pledge_favors }
import ./palace { Motion, Objection }
import ./story { room_name }
import ./vote { Ballot, FamilyVote, Mover }

pub fn wording(game: Game, motion: Motion) -> Text {
  match motion {
    :open(a, b) => "Open the door between {room_name(game, a)} and {room_name(game, b)}."
    :shut(a, b) => "Shut the door between {room_name(game, a)} and {room_name(game, b)}."
    :grant(room, family) => "Give {room_name(game, room)} to the {family.title}."
  }
}

pub table objection_text(objection: Objection) -> Str {
  :no_such_door    => "there's no door there."
  :changes_nothing => "that's how things already are."
  :common_ground   => "that room belongs to all monkeys alike."
  :last_room       => "no family may be left without a room."
}

pub table ruling_text(ruling: Ruling) -> Str {
  :not_on_her_map => "you can only speak of what's on your map."
  :shuts_her_away => "it would shut your camp away from the Courtyard."
}

pub fn warning_text(warning: Warning) -> Text {
  match warning {
    :owed_again(family, night) =>
      "If this carries, you'll owe the {family.title} a ♥ room again, by night {night}."
    :broken(family) =>
      "If this carries, you'll break your word to the {family.title}: {pledge_favors} against you."
  }
}

// Says in a sentence what decided a family's vote.
pub fn reason(ballot: Ballot, mover: Mover = :mapmaker) -> Text {
  worst_first = Resource.all.sorted_by(resource => ballot.gain_in(resource))
  (worst, best) = (worst_first[0], worst_first[worst_first.size - 1])
  gain = ballot.gain()
  her_side: FamilyVote = if mover is :speaker(_, :opposed) { :nay } else { :aye }
  is_on_her_side = ballot.family_vote() == her_side
  match ballot.family_vote() {
    :abstain if gain == 0 => "\"It's all one to us. Wake us when it's over.\""
    :abstain => "\"With the favors counted, it comes out exactly even.\""

    // It follows its own interest.
    :aye if mover is :speaker(family, _) and family == ballot.family =>
      "\"More {best} for us. That's why we moved it.\""
    :aye if gain > 0 => "\"More {best} for us? We'd have proposed it ourselves.\""
    :nay if gain < ballot.total() and not is_on_her_side =>
      "\"We owe you something, but not that much {worst}.\""
    :nay if gain < 0 => "\"Hands off our {worst}!\""

    // What it owes has brought it to her side.
    _ if is_on_her_side and gain == 0 => "\"It's all one to us, and we do owe you.\""
    :aye if is_on_her_side => "\"It costs us {worst}, but we owe you more than that.\""
    :nay if is_on_her_side => "\"We'd like the {best}, but we owe you more than that.\""

    // A broken promise has turned it against her.
    :aye => "\"You broke your word. If you're against it, we're for it.\""
    :nay => "\"You promised us a room. We remember.\""
  }
}

// A sentence for each thing that a vote did, besides the motion itself.
pub fn aftermath(minutes: Minutes) -> List<Text> {
  var lines = List<Text>()
  repaid = minutes.vote.ballots.filter(ballot => minutes.spends_favors_of(ballot))
  if not minutes.vote.is_carried() {
    if repaid.is_empty() {
      return ["The palace stays as it was, and no favors are spent."]
    }

    lines.push("The palace stays as it was.")
  }

  if not repaid.is_empty() {
    names = story.names(repaid.map(ballot => ballot.family))
    lines.push("The {names} have now repaid your gifts.")
  }

  if minutes.defection is some(moved) {
    lines.push(
      "An adult leaves the {moved.from.title} for the {moved.to.title}, and takes a vote along."
    )
  }

  lines
}

// Says which promises were kept or broken overnight. Several can run out at once, so the broken
// ones share a sentence.
pub fn promise_news(before: Game, after: Game) -> List<Text> {
  var news = List<Text>(), wronged = List<Family>()
  for family in Family.all.filter(each => after.pledge_of(each) != before.pledge_of(each)) {
    match after.pledge_of(family) {
      :kept => news.push("You've kept your word to the {family.title}, so their pledge stands.")
      :broken => wronged.push(family)
      :promised(night) =>
        news.push("The {family.title} are waiting for a room again, by night {night}.")
      :unasked => panic("a promise is never forgotten")
    }
  }

  if not wronged.is_empty() {
    names = story.names(wronged)
    news.push("You've broken your word to the {names}, who now count {pledge_favors} against you.")
  }

  news
}
