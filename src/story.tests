import ./samples

expect listed(["a"], "or") == "a" and listed(["a", "b", "c"], "and") == "a, b and c"

fn tell_walk(edit game: Game, direction: grid.Direction) -> Text {
  before = copy game
  game.walk(direction)
  arrival(before, game)
}

test "a family is introduced, and a gift is found, only the first time" {
  var game = Game.new(samples.sample_setup())
  expect tell_walk(edit game, :east)
    == "Baths. The queen's tub now seats eleven.\nYou pick up a comb. \"Nice satchel. Heavy, is it?\" "
      + "The Macaques prize fruit, want the Pantry, and would love a bell."
  expect tell_walk(edit game, :west).ends_with("Today's Speaker is one of the Langurs.\n")
  expect tell_walk(edit game, :east) == "Baths. The queen's tub now seats eleven.\n"
}

test "a pledge names its price and its night" {
  var game = Game.new(samples.sample_setup())
  family = game.collect_pledge()
  expect pledge_collected(game, family).contains("win them the Cistern or the Armory by night 3.")
}
