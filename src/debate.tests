import ./family { Amounts }
import ./samples

fn reason_for(water: Int, favors: Int, pledge: Int) -> Text {
  reason(Ballot {
    family: :langurs,
    adults: 5,
    tastes: Amounts { water: 1 },
    before: Amounts { water: 9 },
    after: Amounts { water: 9 + water },
    favors,
    pledge,
  })
}

expect reason_for(-4, 3, 0).contains("not that much water")
expect reason_for(4, 0, -5).contains("You promised us a room")
expect reason_for(0, 3, 0).contains("we do owe you")
expect reason_for(0, 0, 0).contains("Wake us")

fn check_reason(fruit: Int, water: Int, shade: Int, favors: Int, pledge: Int) {
  said = reason(Ballot {
    family: :langurs,
    adults: 5,
    tastes: Amounts { fruit: 1, water: 2, shade: 3 },
    before: Amounts { fruit: 9, water: 9, shade: 9 },
    after: Amounts { fruit: 9 + fruit, water: 9 + water, shade: 9 + shade },
    favors,
    pledge,
  })

  gains = [fruit, 2 * water, 3 * shade]
  (gain, owed) = (gains.sum(), favors + pledge)
  expect said.contains("proposed it ourselves") == (gain > 0 and gain + owed > 0)
  expect said.contains("we do owe you") == (gain == 0 and owed > 0)
  expect said.contains("we owe you more than that") == (0 < -gain < owed)
  expect said.contains("You promised us a room") == (0 <= gain < -owed)
  expect said.contains("but not that much") == (0 < owed < -gain)
  expect said.contains("Hands off") == (gain < 0 and owed <= 0)
  expect said.contains("Wake us") == (gain == 0 and owed == 0)
  expect said.contains("exactly even") == (gain != 0 and gain == -owed)
  if ["fruit", "water", "shade"].find_where(name => said.contains(name)) is some(named) {
    expect gains[named] == if gain > 0 { gains.max() } else { gains.min() }
  }
}

test "what a family says about its vote is true" {
  (favors, pledge) = (each(0, 3, 5, 7), each(-5, 0, 5))
  for fruit in -3..=3 {
    for water in -3..=3 {
      for shade in -3..=3 { check_reason(fruit, water, shade, favors, pledge) }
    }
  }
}

fn check_reason_when_opposed(fruit: Int, water: Int, favors: Int, pledge: Int) {
  ballot = Ballot {
    family: :langurs,
    adults: 5,
    tastes: Amounts { fruit: 1, water: 2 },
    before: Amounts { fruit: 9, water: 9 },
    after: Amounts { fruit: 9 + fruit, water: 9 + water },
    favors,
    pledge,
  }

  said = reason(ballot.with_stand(:opposed), :speaker(:howlers, :opposed))
  gains = [fruit, 2 * water, 0]
  (gain, owed) = (gains.sum(), favors + pledge)
  expect said.contains("proposed it ourselves") == (gain > 0 and gain > owed)
  expect said.contains("You broke your word") == (owed < gain <= 0)
  expect said.contains("We'd like the") == (0 < gain < owed)
  expect said.contains("we do owe you") == (gain == 0 and owed > 0)
  expect said.contains("Hands off") == (gain < 0 and gain < owed)
  expect said.contains("Wake us") == (gain == 0 and owed == 0)
  expect said.contains("exactly even") == (gain != 0 and gain == owed)
  if ["fruit", "water", "shade"].find_where(name => said.contains(name)) is some(named) {
    expect gains[named] == if gain > 0 { gains.max() } else { gains.min() }
  }
}

test "what a family says about a motion that she opposed is true" {
  (favors, pledge) = (each(0, 3, 5, 7), each(-5, 0, 5))
  for fruit in -5..=5 {
    for water in -5..=5 { check_reason_when_opposed(fruit, water, favors, pledge) }
  }
}

test "a broken promise is news once" {
  var game = Game.new(samples.sample_setup())
  _ = game.collect_pledge()
  for night in 1..=4 {
    before = copy game
    game.sleep()
    expect promise_news(before, game).join("")
      == if night == 3 {
        "You've broken your word to the Langurs, who now count 5 against you."
      } else {
        ""
      }
  }
}
