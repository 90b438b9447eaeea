import ./challenge { Challenge }
import ./grid
import ./samples
import ./seats { Defection }

test "the minutes show every number behind the vote" {
  var game = Game.new(samples.sample_setup()), page = ink.blank_page()
  game.walk(:east)
  _ = game.give(:comb)
  for direction in [grid.Direction.west, :west] { game.walk(direction) }
  _ = game.collect_pledge()
  for direction in [grid.Direction.east, :north] { game.walk(direction) }
  minutes = game.propose(:open(11, 12))
  draw_report(edit page, game, Report { minutes, news: [] })
  expect page.text().lines().map(line => line.trim_prefix(" "))[..19].join("\n") == """
    Night 1   DEFEATED

    Open the door between the Orchard and the Cistern.
    ●●●●●●●●●●●●·│·····××××××× 13 needed: 12 aye 6 abstain 7 nay

                ♣ fruit        ≈ water        ▲ shade         favors pledge  total
                before→after × how much they prize it
    Langurs      2→1  ×1 -1     2→4  ×3 +6     2→4  ×2 +4          0      0     +9
     7 AYE      @^.^@ "More water for us? We'd have proposed it ourselves."
    Macaques     2→1  ×3 -3     2→2  ×2        2→2  ×1            +3      0      0
     6 abstain  @o.o@ "With the favors counted, it comes out exactly even."
    Howlers      2→1  ×2 -2     2→2  ×1        2→2  ×3             0     +5     +3
     5 AYE      @^.^@ "It costs us fruit, but we owe you more than that."
    Tamarins     2→3  ×3 +3     4→2  ×1 -2     3→2  ×2 -2          0      0     -1
     4 NAY      @>.<@ "Hands off our water!"
    Capuchins    2→2  ×1        4→2  ×2 -4     3→2  ×3 -3          0      0     -7
     3 NAY      @>.<@ "Hands off our water!"

    The palace stays as it was, and no favors are spent.
    """
}

test "a Speaker's minutes name the mover and her stand, and show the favors as counted" {
  var game = Challenge.new(18).start, page = ink.blank_page()
  game.sleep()
  _ = game.give(:comb)
  minutes = game.hear_speaker(:opposed)
  draw_report(edit page, game, Report { minutes, news: [] })
  expect page.text().lines().map(line => line.trim_prefix(" "))[..20].join("\n") == """
    Night 2   DEFEATED
    Moved by the Macaques. You opposed it.
    Shut the door between the Orangery and the Courtyard.
    ●●●●●●●●●····│·····××××××× 13 needed: 9 aye 9 abstain 7 nay

                ♣ fruit        ≈ water        ▲ shade         favors pledge  total
                before→after × how much they prize it
    Langurs     10→9  ×1 -1    10→9  ×3 -3     3→2  ×2 -2          0      0     -6
     7 NAY      @>.<@ "Hands off our water!"
    Macaques     4→4  ×2       12→13 ×3 +3     7→7  ×1            -3      0      0
     5 abstain  @o.o@ "With the favors counted, it comes out exactly even."
    Howlers      6→8  ×3 +6     9→10 ×1 +1    16→16 ×2             0      0     +7
     5 AYE      @^.^@ "More fruit for us? We'd have proposed it ourselves."
    Tamarins    13→13 ×3       10→10 ×1        9→9  ×2             0      0      0
     4 abstain  @o.o@ "It's all one to us. Wake us when it's over."
    Capuchins   13→14 ×2 +2     6→6  ×1       10→10 ×3             0      0     +2
     4 AYE      @^.^@ "More fruit for us? We'd have proposed it ourselves."

    The palace stays as it was.
    The Macaques have now repaid your gifts.
    """
}

test "the longest aftermath fits between the ballots and the keys" {
  var game = Game.new(samples.sample_setup()), page = ink.blank_page()
  var minutes = game.propose(:grant(12, :langurs))
  for edit ballot in minutes.vote.ballots { (ballot.after, ballot.favors) = (ballot.before, 3) }
  minutes.defection = Defection { from: :capuchins, to: :macaques }
  most_news: List<Text> = [
    "You've kept your word to the Langurs, so their pledge stands.",
    "The Howlers are waiting for a room again, by night 1000.",
    "You've broken your word to the Macaques, Tamarins and Capuchins, who now count 5 against you.",
  ]
  news = most_news[..each(0..4)]
  draw_report(edit page, game, Report { minutes, news })
  expect page.text().lines()[17..].join(" ").words().list().join(" ")
    == (debate.aftermath(minutes) + news + ["Enter sleep until dawn"]).join(" ")
}
