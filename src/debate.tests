import ./family { Amounts }
import ./samples

fn reason_for(water: Int, favors: Int, pledge: Int) -> Text {
  reason(Ballot {
    family: :langurs,
    adults: 5,
    tastes: Amounts { water: 1 },
    before: Amounts { water: 9 },
    after: Amounts { water: 9 + water },
    favors,
    pledge,
  })
}

expect reason_for(-4, 3, 0).contains("not that much water")
expect reason_for(4, 0, -5).contains("You promised us a room")
expect reason_for(0, 3, 0).contains("we do owe you")
expect reason_for(0, 0, 0).contains("Wake us")

test "a broken promise is news once" {
  var game = Game.new(samples.sample_setup())
  _ = game.collect_pledge()
  for night in 1..=4 {
    before = copy game
    game.sleep()
    expect promise_news(before, game).join("")
      == if night == 3 {
        "You've broken your word to the Langurs, who now count 5 against you."
      } else {
        ""
      }
  }
}
