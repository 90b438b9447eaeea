import random
import ./model
import ./samples

fn drawn(highlighted: Family?) -> Text {
  var game = Game.new(samples.sample_setup()), page = ink.blank_page()
  game.walk(:north)
  draw(edit page, game, highlighted)
  page.text().trim()
}

test "the map shows what she has seen, and nothing more" {
  expect drawn(none) == """
    ┌┄┄┄┄┄┄┄┄┄┬┄┄┄┄┄┄┄┄┄┬┄┄┄┄┄┄┄┄┄┬┄┄┄┄┄┄┄┄┄┬┄┄┄┄┄┄┄┄┄┐
    ┆         ┆         ┆         ┆         ┆ Throne  ┆
    ┆    ?    ┆    ?    ┆    ?    ┆    ?    ┆    ?    ┆
    ┆         ┆         ┆         ┆         ┆         ┆
    ├┄┄┄┄┄┄┄┄┄┼┄┄┄┄┄┄┄┄┄┼┄┄┄┄┄┄┄┄┄┼┄┄┄┄┄┄┄┄┄┼┄┄┄┄┄┄┄┄┄┤
    ┆         ┆         ┆         ┆         ┆         ┆
    ┆    ?    ┆    ?    ┆    ?    ┆    ?    ┆    ?    ┆
    ┆         ┆         ┆         ┆         ┆         ┆
    ├┄┄┄┄┄┄┄┄┄┼─────────┼┄┄┄┄┄┄┄┄┄┼┄┄┄┄┄┄┄┄┄┼┄┄┄┄┄┄┄┄┄┤
    ┆         │ Orchard │ Cistern ┆ Armory  ┆         ┆
    ┆    ?    │   ♣6    ▒   ≈8    ┆   ▲6    ┆    ?    ┆
    ┆         │L  YOU   │T @o.o@  ┆T @o.o@  ┆         ┆
    ├┄┄┄┄┄┄┄┄┄┼───   ───┼┄┄┄┄┄┄┄┄┄┼┄┄┄┄┄┄┄┄┄┼┄┄┄┄┄┄┄┄┄┤
    ┆ Library │Courtyard│  Baths  ┆         ┆         ┆
    ┆   ▲7                  ≈6    ┆    ?    ┆    ?    ┆
    ┆H @o.o@  │L @o.o@  │M @o.o@ ♦┆         ┆         ┆
    └┄┄┄┄┄┄┄┄┄┴─────────┴┄┄┄┄┄┄┄┄┄┴┄┄┄┄┄┄┄┄┄┴┄┄┄┄┄┄┄┄┄┘
    """
}

test "a highlighted family's wanted rooms have hearts" {
  expect drawn(:langurs).contains("│T @o.o@♥ ┆T @o.o@♥ ┆") and drawn(:langurs).count("♥") == 2
}

// The style of a room's name, or none if the name isn't on the map.
fn style_of(page: Frame, title: Str) -> Style? {
  page.runs().flat_map(row => row).first_where(run => run.text.contains(title))?.style
}

test "the throne room fades with the other rooms that a family can't reach" {
  var page = ink.blank_page()
  draw(edit page, Game.new(samples.sample_setup()), :langurs)
  expect style_of(page, "Cistern") == ink.faint and style_of(page, "Baths") != ink.faint
  expect style_of(page, "Throne") == ink.faint
}

fn check_names(game: Game, highlighted: Family?) {
  var page = ink.blank_page()
  draw(edit page, game, highlighted)
  for room in grid.all_rooms() {
    chamber = game.palace.rooms[room]
    shown = style_of(page, chamber.place.title)
    expect (shown is not none) == (game.map[room] is not :unknown or room == throne_room)
    style = shown else continue
    is_bright = highlighted.map(family => model.forages_in(game.palace, family, room)) else true

    // Without colors, only the bold type tells a bright room from a faded one.
    expect style.bold == is_bright and (style == ink.faint) == not is_bright
    if is_bright {
      expect Family.all.first_where(family => ink.of_family(family).color == style.color)
        == chamber.holder
    }
  }
}

test "a room's name has its holder's color, and fades just where the family doesn't forage" (
  seed: u32,
) {
  var rng = random.new(seed)
  var game = Game.new(samples.disorderly_setup(edit rng))
  for _ in 0..rng.below(10) {
    samples.wander(edit game, edit rng)
    samples.pass_night(edit game)
  }

  check_names(game, none)
  for family in Family.all { check_names(game, family) }
}
