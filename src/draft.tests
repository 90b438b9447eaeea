import random
import ./samples

// The proof that she can always win supposes that she can propose any door on her map.
test "Tab comes to every door that she knows, and to no other" (seed: u32) {
  var rng = random.new(seed)
  var game = Game.new(samples.disorderly_setup(edit rng))
  for _ in 0..10 {
    samples.wander(edit game, edit rng)
    samples.pass_night(edit game)
  }

  var drafted = Draft.room(game.position, none), offered = List<Motion?>()
  for _ in grid.adjoining_pairs() {
    drafted = drafted.next_door(game)
    offered.push(drafted.motion(game))
  }

  for (a, b) in grid.adjoining_pairs() {
    is_known = game.map[a] is :visited or game.map[b] is :visited
    expect offered.has(:open(a, b)) == (is_known and game.palace.between(a, b) is :shut_door)
    expect offered.has(:shut(a, b)) == (is_known and game.palace.between(a, b) is :open_door)
  }
}
