import ./grid
import ./samples
import ./seats { Defection }

test "the minutes show every number behind the vote" {
  var game = Game.new(samples.sample_setup()), page = ink.blank_page()
  game.walk(:east)
  _ = game.give(:comb)
  for direction in [grid.Direction.west, :west] { game.walk(direction) }
  _ = game.collect_pledge()
  for direction in [grid.Direction.east, :north] { game.walk(direction) }
  minutes = game.propose(:open(11, 12))
  draw_minutes(edit page, game, minutes, [])
  expect page.text().lines().map(line => line.trim_prefix(" "))[..19].join("\n") == """
    Night 1   DEFEATED

    Open the door between the Orchard and the Cistern.
    ●●●●●●●●●●●●·│·····××××××× 13 needed: 12 aye 6 abstain 7 nay

                ♣ fruit        ≈ water        ▲ shade         favors pledge  total
                before→after × how much they prize it
    Langurs      2→1  ×1 -1     2→4  ×3 +6     2→4  ×2 +4          0      0     +9
     7 AYE      @^.^@ "More water for us? We'd have proposed it ourselves."
    Macaques     2→1  ×3 -3     2→2  ×2        2→2  ×1            +3      0      0
     6 abstain  @o.o@ "With the favors counted, it comes out exactly even."
    Howlers      2→1  ×2 -2     2→2  ×1        2→2  ×3             0     +5     +3
     5 AYE      @^.^@ "It costs us fruit, but we owe you more than that."
    Tamarins     2→3  ×3 +3     4→2  ×1 -2     3→2  ×2 -2          0      0     -1
     4 NAY      @>.<@ "Hands off our water!"
    Capuchins    2→2  ×1        4→2  ×2 -4     3→2  ×3 -3          0      0     -7
     3 NAY      @>.<@ "Hands off our water!"

    The palace stays as it was, and no favors are spent.
    """
}

test "the longest aftermath fits between the ballots and the keys" {
  var game = Game.new(samples.sample_setup()), page = ink.blank_page()
  var minutes = game.propose(:grant(12, :langurs))
  for edit ballot in minutes.vote.ballots { (ballot.after, ballot.favors) = (ballot.before, 3) }
  minutes.defection = Defection { from: :capuchins, to: :macaques }
  most_news: List<Text> = [
    "You've kept your word to the Langurs, so their pledge stands.",
    "The Howlers are waiting for a room again, by night 1000.",
    "You've broken your word to the Macaques, Tamarins and Capuchins, who now count 5 against you.",
  ]
  news = most_news[..each(0..4)]
  draw_minutes(edit page, game, minutes, news)
  expect page.text().lines()[17..].join(" ").words().list().join(" ")
    == (debate.aftermath(minutes) + news + ["Enter sleep until dawn"]).join(" ")
}
