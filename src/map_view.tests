import ./samples

fn drawn(highlighted: Family?) -> Text {
  var game = Game.new(samples.sample_setup()), page = ink.blank_page()
  game.walk(:north)
  draw(edit page, game, highlighted)
  page.text().trim()
}

test "the map shows what she has seen, and nothing more" {
  expect drawn(none) == """
    ┌┄┄┄┄┄┄┄┄┄┬┄┄┄┄┄┄┄┄┄┬┄┄┄┄┄┄┄┄┄┬┄┄┄┄┄┄┄┄┄┬┄┄┄┄┄┄┄┄┄┐
    ┆         ┆         ┆         ┆         ┆ Throne  ┆
    ┆    ?    ┆    ?    ┆    ?    ┆    ?    ┆    ?    ┆
    ┆         ┆         ┆         ┆         ┆         ┆
    ├┄┄┄┄┄┄┄┄┄┼┄┄┄┄┄┄┄┄┄┼┄┄┄┄┄┄┄┄┄┼┄┄┄┄┄┄┄┄┄┼┄┄┄┄┄┄┄┄┄┤
    ┆         ┆         ┆         ┆         ┆         ┆
    ┆    ?    ┆    ?    ┆    ?    ┆    ?    ┆    ?    ┆
    ┆         ┆         ┆         ┆         ┆         ┆
    ├┄┄┄┄┄┄┄┄┄┼─────────┼┄┄┄┄┄┄┄┄┄┼┄┄┄┄┄┄┄┄┄┼┄┄┄┄┄┄┄┄┄┤
    ┆         │ Orchard │ Cistern ┆ Armory  ┆         ┆
    ┆    ?    │   ♣6    ▒   ≈8    ┆   ▲6    ┆    ?    ┆
    ┆         │L  YOU   │T @o.o@  ┆T @o.o@  ┆         ┆
    ├┄┄┄┄┄┄┄┄┄┼───   ───┼┄┄┄┄┄┄┄┄┄┼┄┄┄┄┄┄┄┄┄┼┄┄┄┄┄┄┄┄┄┤
    ┆ Library │Courtyard│  Baths  ┆         ┆         ┆
    ┆   ▲7                  ≈6    ┆    ?    ┆    ?    ┆
    ┆H @o.o@  │L @o.o@  │M @o.o@ ♦┆         ┆         ┆
    └┄┄┄┄┄┄┄┄┄┴─────────┴┄┄┄┄┄┄┄┄┄┴┄┄┄┄┄┄┄┄┄┴┄┄┄┄┄┄┄┄┄┘
    """
}

test "a highlighted family's wanted rooms have hearts" {
  expect drawn(:langurs).contains("│T @o.o@♥ ┆T @o.o@♥ ┆") and drawn(:langurs).count("♥") == 2
}

// The style of a room's name, or none if the name isn't on the map.
fn style_of(page: Frame, title: Str) -> Style? {
  page.runs().flat_map(row => row).first_where(run => run.text.contains(title))?.style
}

test "the throne room fades with the other rooms that a family can't reach" {
  var page = ink.blank_page()
  draw(edit page, Game.new(samples.sample_setup()), :langurs)
  expect style_of(page, "Cistern") == ink.faint and style_of(page, "Baths") != ink.faint
  expect style_of(page, "Throne") == ink.faint
}
