// The pages around the game: its title, its rules, the question on quitting and the ending.
import extra/tui { Frame }
import ./challenge { Challenge }
import ./family { Family }
import ./game { Game, favorite_gift_favors, gift_favors, nights_to_keep_promise, pledge_favors }
import ./ink
import ./story

const monkey: [Str; 5] = [`   .-"-.`, ` _/.-.-.\_`, `( ( o o ) )`, ` |/  "  \|`, `  \ --- /`]

fn draw_bench(edit page: Frame, top: Int, mood: fn(Family) -> Int) {
  for index, family in Family.all {
    (left, style) = (4 + 15 * index, ink.of_family(family))
    (eyes, mouth) = match mood(family).sign() {
      1 => ("^ ^", `\_/`)
      0 => ("o o", "---")
      else => ("> <", `/^\`)
    }

    for row, line in monkey {
      page.put(left, top + row, line.replace("o o", eyes).replace("---", mouth), style)
    }

    page.put(left, top + monkey.size, "══'w═══w'══", style)
    page.put(left + (12 - family.title.size) / 2, top + monkey.size + 1, family.title, style)
  }
}

fn draw_heading(edit page: Frame, heading: Str) {
  page.put((ink.page_columns - heading.size) / 2, 1, heading, ink.bold(ink.gold))
}

pub fn draw_title(edit page: Frame, challenge: Challenge) {
  draw_heading(edit page, "T H E   M O N K E Y   P A R L I A M E N T")
  draw_bench(edit page, 3, _ => 0)
  ink.put_prose(edit page, 11, """
    The last king left in a hurry, and the monkeys who moved in found his
    constitution under a cushion. They have taken it very seriously.

    You have come to finish the map of the palace, and the map needs its throne
    room. But no door here opens or shuts without a vote of the five families.

    By day, walk the halls, learn their wishes, carry gifts and collect pledges.
    At dusk, propose one change of doors or territory.

    This is palace {challenge.number}. The Royal Surveyor got in after {challenge.record} nights
    of bribery, and has never stopped mentioning it.
    """)
  ink.put_keys(edit page, [("Enter", "begin"), ("?", "rules"), ("q", "quit")])
}

pub type Chapter = by_day | at_dusk | speakers

pub fn Chapter.next(self) -> Chapter? { Chapter.all.get(Int(self) + 1) }

const day_rules = """
  WALKING  A step takes an hour, or two into the room of a family that owes you
  nothing. A gap in a wall is an open door, and ▒ is a shut one. Press Enter to
  go to the council. You camp where you stopped, and wake there.

  THREAD  You pay out a thread (·) from the Courtyard, and wind in any loop.
  Press b to hurry back along it, at an hour a room, if its doors are all open.

  WISHES  Meet a family in any of its rooms, or as the day's Speaker in the
  Courtyard. Your notebook then shows how much it prizes ♣ fruit, ≈ water and
  ▲ shade, the gift that it loves (♦) and the rooms that it wants (♥).

  GIFTS  Walk onto a ♦ to pick a gift up, and press its number to give it. The
  family then owes you {gift_favors} favors, or {favorite_gift_favors} for the one that it loves. At dawn a
  peddler leaves a gift in the Courtyard, unless one is still lying there.

  PLEDGES  Press p to promise a family one of its ♥ rooms within {nights_to_keep_promise} nights. It
  pledges {pledge_favors} favors to every motion of yours, and these never run out. But if
  you're late, it counts {pledge_favors} against you until you deliver. If it's later left
  with no ♥ room, you owe it one again. While a promise is waiting, only a
  family that already has a ♥ room will pledge.
  """

const dusk_rules = """
  MOTIONS  Each night you may move to open a door, to shut one, or to give a
  room to a family. Nothing may shut your camp away from the Courtyard.

  FORAGING  A family reaches its own rooms, and those up to two open doors from
  them. Press f by day to see which. A room's fruit, water and shade are split
  equally among the families that reach it, rounding down.

  VOTING  Each family weighs what it would gain and lose by how much it prizes
  them, and adds the favors that it owes you. Above 0, all its adults vote aye,
  below 0 nay, and at 0 they abstain. A motion needs 13 ayes of the 25, and
  opening the throne room needs 17.

  AFTERWARD  If the motion carries, a family that your gifts won over has repaid
  them all. And one adult leaves the family that lost most for the one that
  gained most, so each decision changes the next.

  MINUTES  Press m, by day or at the council, to read the minutes of the latest
  vote again, and ← or → for earlier and later ones. Reading takes no time.
  """

const speakers_rules = """
  NOTICE  From day 2, the Speaker may give notice at dawn of a motion that you
  could make, and that profits families with 13 adults, its own among them. It
  prefers a door to a room for itself, and then its greatest gain. It never
  touches the throne room's doors, a ♥ room whose holder wants it, or a door or
  room that a Speaker has put to a vote before. Arrows mark it on your map.

  HEARING  Enter shows that motion, and you can't skip its vote. If you're
  silent, only gains count. Press o to oppose it, and favors and pledges are
  subtracted, so a broken promise adds {pledge_favors}. It needs 13 ayes.

  AFTERWARD  If it carries, an adult moves as usual, no favors are spent, and a
  ♥ room that's won keeps your promise. If it's defeated, a family that your
  gifts kept from voting aye has repaid them all. Your own council follows, and
  you can't go back to the day.

  LAPSING  If it would shut your camp away from the Courtyard, it lapses, with
  no vote. It stands again if you walk back, and may come up on another day.
  """

pub fn draw_rules(edit page: Frame, chapter: Chapter) {
  (heading, rules, next) = match chapter {
    :by_day => ("B Y   D A Y", day_rules, "next page")
    :at_dusk => ("A T   D U S K", dusk_rules, "next page")
    :speakers => ("T H E   S P E A K E R S", speakers_rules, "play")
  }

  draw_heading(edit page, heading)
  ink.put_prose(edit page, 3, rules)
  for row, line in rules.lines() {
    if line.cut_text("  ") is (topic, some(_)) { page.put(1, 3 + row, topic, ink.gold) }
  }

  ink.put_keys(edit page, [("Enter", next), ("Esc", "close")])
}

pub fn draw_leaving(edit page: Frame, challenge: Challenge) {
  draw_heading(edit page, "L E A V E   T H E   P A L A C E ?")
  draw_bench(edit page, 3, _ => 0)
  ink.put_prose(
    edit page,
    12,
    "Your game isn't saved. To start this one again, give {challenge.number} as the argument.",
  )
  ink.put_keys(edit page, [("y", "leave"), ("Esc", "stay")])
}

pub fn draw_ending(edit page: Frame, game: Game, challenge: Challenge) {
  draw_heading(edit page, "T H E   T H R O N E   R O O M")
  draw_bench(edit page, 3, family => game.goodwill(family))
  ink.put_prose(edit page, 11, """
    A fig tree has grown straight through the throne, and one very small monkey is
    asleep in the crown. You draw the last four walls as quietly as you can.

    You finished palace {challenge.number} in {game.nights()} nights, and the Royal Surveyor took {challenge.record}.
    {verdict(game.nights(), challenge.record)}

    {legacy(game).join("\n")}
    """)
  ink.put_keys(edit page, [("n", "next palace"), ("r", "this one again"), ("q", "quit")])
}

fn verdict(nights: Int, record: Int) -> Str {
  if nights < record { return "He will hear of it, and have to lie down." }
  if nights == record { return "He will point out that he did it first." }
  "He sends his sympathy, in a letter to the newspapers."
}

fn legacy(game: Game) -> List<Text> {
  var lines = List<Text>()
  kept = Family.all.filter(family => game.pledge_of(family) is :kept)
  if not kept.is_empty() { lines.push("You kept your word to the {story.names(kept)}.") }

  unkept = Family.all.filter(family => game.pledge_of(family) is :promised(_) | :broken)
  if not unkept.is_empty() {
    lines.push(
      "The {story.names(unkept)} are left without the room you promised. You leave by a window."
    )
  }

  lines
}
