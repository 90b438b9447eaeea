// What the game tells the player by day.
import ./family { Family, Gift, Resource }
import ./game { Game, Obstacle, Rebuff, Snag, pledge_favors }
import ./grid { Room, courtyard }

table greeting(family: Family) -> Str {
  :langurs   => "\"You will address the chair. I am sitting on it.\""
  :macaques  => "\"Nice satchel. Heavy, is it?\""
  :howlers   => "\"WE CAN SPEAK IN CONFIDENCE HERE.\""
  :tamarins  => "\"Down here. No, lower. We are a major power.\""
  :capuchins => "\"We've checked your map, and found two mistakes.\""
}

table thanks(family: Family) -> Str {
  :langurs   => "\"We never take bribes. Leave it by the door.\""
  :macaques  => "\"Saves us stealing it.\""
  :howlers   => "\"NOBODY WILL HEAR OF THIS.\""
  :tamarins  => "\"Tribute! At last!\""
  :capuchins => "\"Splendid. We'll take it apart at once.\""
}

// Joins names as in "a, b and c".
fn listed(names: [Text], conjunction: Str) -> Text {
  if names.size < 2 { return names.join("") }
  "{names[..names.size - 1].join(", ")} {conjunction} {names[names.size - 1]}"
}

pub fn names(families: [Family]) -> Text { listed(families.map(family => "{family.title}"), "and") }

pub fn room_name(game: Game, room: Room) -> Text { "the {game.palace.rooms[room].place.title}" }

fn either_wanted_room(game: Game, family: Family) -> Text {
  listed(game.wishes_of(family).wanted_rooms.map(room => room_name(game, room)), "or")
}

pub fn introduction(game: Game, family: Family) -> Text {
  wishes = game.wishes_of(family)
  prized = Resource.all.sorted_by(resource => -wishes.tastes.get(resource))[0]
  "{greeting(family)} The {family.title} prize {prized}, want {either_wanted_room(game, family)}, "
    + "and would love a {wishes.favorite}."
}

fn todays_speaker(game: Game) -> Text { "Today's Speaker is one of the {game.speaker().title}." }

pub fn surroundings(game: Game) -> Text {
  place = game.palace.rooms[game.position].place
  scene = "{place.title}. {place.description}"
  if game.position != courtyard { return scene }
  "{scene} {todays_speaker(game)}"
}

// A sentence for each gift that she has found and each family that she has met.
pub fn discoveries(before: Game, after: Game) -> List<Text> {
  found = Gift.all.filter(gift => after.satchel[Int(gift)] > before.satchel[Int(gift)])
  met = Family.all.filter(
    family => after.relation(family).is_met and not before.relation(family).is_met
  )
  found.map(gift => "You pick up a {gift}.") + met.map(family => introduction(after, family))
}

pub fn arrival(before: Game, after: Game) -> Text {
  "{surroundings(after)}\n{discoveries(before, after).join(" ")}"
}

// This leaves out the courtyard's description, so that it needs no more rows than `arrival` does.
pub fn hurried_back(before: Game, after: Game) -> Text {
  "You follow your thread back. {todays_speaker(after)}\n{discoveries(before, after).join(" ")}"
}

pub fn dawn(before: Game, after: Game, news: [Text]) -> Text {
  speaker = "Dawn. {todays_speaker(after)}"
  (news + [speaker] + discoveries(before, after)).join(" ")
}

// Says what would become of the motion in the Speaker's notice, if dusk fell now.
pub fn banner(game: Game) -> Text {
  mover = game.speaker().title
  if game.due_motion() is none { return "The {mover}' motion lapses if you camp here" }
  "The {mover} will bring a motion at dusk"
}

pub table blocked(obstacle: Obstacle) -> Str {
  :wall      => "That's a wall. Not even Parliament can open it."
  :shut_door => "That door is shut by order of Parliament. You can move to open it at dusk."
  :too_dark  => "There isn't enough daylight left to go that way. Press Enter for the council."
}

pub fn snagged(game: Game, snag: Snag) -> Text {
  match snag {
    :already_back => "You're already in the Courtyard."
    :too_dark(hours) => "Following your thread back takes {hours.with_noun("hour", "hours")}, "
      + "and there isn't enough daylight."
    :shut_door(near, far) => "You can't follow your thread back: the door between "
      + "{room_name(game, near)} and {room_name(game, far)} is shut. You'll have to walk round."
  }
}

pub fn gift_given(game: Game, family: Family, gift: Gift) -> Text {
  delight = if gift == game.wishes_of(family).favorite { "adore" } else { "accept" }
  "{thanks(family)} The {family.title} {delight} the {gift}, "
    + "and now owe you {game.relation(family).favors} favors."
}

pub fn pledge_collected(game: Game, family: Family) -> Text {
  offer = "The {family.title} pledge {pledge_favors} favors to every motion of yours"
  last_night = game.promise_deadline()
  if game.holds_wanted_room(family) {
    return "{offer}, since they already have a room that they wanted. "
      + "If they're without one after night {last_night}, they'll count {pledge_favors} against you."
  }

  "{offer}. In return, you promise to win them {either_wanted_room(game, family)} by night {last_night}. "
    + "If you fail, they'll count {pledge_favors} against you."
}

pub fn rebuffed(rebuff: Rebuff) -> Text {
  match rebuff {
    :nobody_here => "There's nobody here but lizards, and they have no vote."
    :not_carried => "You aren't carrying that gift. A ♦ on the map marks one to pick up."
    :already_pledged => "You've already made this family a promise."
    :promised_to(waiting) => "\"First let's see what your word to the {waiting.title} is worth.\""
  }
}

pub fn range(game: Game, family: Family) -> Text {
  "The {family.title} forage in the bright rooms, which are up to two open doors from their own. "
    + "They want {either_wanted_room(game, family)} (♥)."
}

// Suggests something that she could do now, in one row. The message above it may be about any
// family, so it has to name its own.
pub fn hint(game: Game) -> Text? {
  if game.host_of(game.position) is some(host) {
    favorite = game.wishes_of(host).favorite
    if game.satchel[Int(favorite)] > 0 {
      return "The {host.title} can't take their eyes off your {favorite}. Press {Int(favorite) + 1} to give it."
    }

    if game.pledge_rebuff(host) is none {
      if game.holds_wanted_room(host) {
        return "The {host.title} have a ♥ room. Press p to collect their pledge."
      }

      return "Press p to promise the {host.title} a ♥ room by night {game.promise_deadline()} "
        + "(+{pledge_favors} on your motions)."
    }
  }

  if game.hours == 0 { "The sun is down. Press Enter for the council." } else { none }
}
