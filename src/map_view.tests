import random
import ./app { App }
import ./expeditions { expedition, game_after, model_dots }
import ./game { carry, with_each_notice }
import ./model
import ./palace { Motion }
import ./player { after_keys, app_for, dots_on_map, palace_after, rows_on_screen }
import ./samples

fn drawn(highlighted: Family?) -> Text {
  var game = Game.new(samples.sample_setup()), page = ink.blank_page()
  game.walk(:north)
  draw(edit page, game, Extras { highlighted })
  page.text().trim()
}

test "the map shows what she has seen, and nothing more" {
  expect drawn(none) == """
    ┌┄┄┄┄┄┄┄┄┄┬┄┄┄┄┄┄┄┄┄┬┄┄┄┄┄┄┄┄┄┬┄┄┄┄┄┄┄┄┄┬┄┄┄┄┄┄┄┄┄┐
    ┆         ┆         ┆         ┆         ┆ Throne  ┆
    ┆    ?    ┆    ?    ┆    ?    ┆    ?    ┆    ?    ┆
    ┆         ┆         ┆         ┆         ┆         ┆
    ├┄┄┄┄┄┄┄┄┄┼┄┄┄┄┄┄┄┄┄┼┄┄┄┄┄┄┄┄┄┼┄┄┄┄┄┄┄┄┄┼┄┄┄┄┄┄┄┄┄┤
    ┆         ┆         ┆         ┆         ┆         ┆
    ┆    ?    ┆    ?    ┆    ?    ┆    ?    ┆    ?    ┆
    ┆         ┆         ┆         ┆         ┆         ┆
    ├┄┄┄┄┄┄┄┄┄┼─────────┼┄┄┄┄┄┄┄┄┄┼┄┄┄┄┄┄┄┄┄┼┄┄┄┄┄┄┄┄┄┤
    ┆         │ Orchard │ Cistern ┆ Armory  ┆         ┆
    ┆    ?    │   ♣6    ▒   ≈8    ┆   ▲6    ┆    ?    ┆
    ┆         │L  YOU   │T @o.o@  ┆T @o.o@  ┆         ┆
    ├┄┄┄┄┄┄┄┄┄┼───   ───┼┄┄┄┄┄┄┄┄┄┼┄┄┄┄┄┄┄┄┄┼┄┄┄┄┄┄┄┄┄┤
    ┆ Library │Courtyard│  Baths  ┆         ┆         ┆
    ┆   ▲7                  ≈6    ┆    ?    ┆    ?    ┆
    ┆H @o.o@  │L @o.o@  │M @o.o@ ♦┆         ┆         ┆
    └┄┄┄┄┄┄┄┄┄┴─────────┴┄┄┄┄┄┄┄┄┄┴┄┄┄┄┄┄┄┄┄┴┄┄┄┄┄┄┄┄┄┘
    """
}

test "a highlighted family's wanted rooms have hearts" {
  expect drawn(:langurs).contains("│T @o.o@♥ ┆T @o.o@♥ ┆") and drawn(:langurs).count("♥") == 2
}

// The style of a room's name, or none if the name isn't on the map.
fn style_of(page: Frame, title: Str) -> Style? {
  page.runs().flat_map(row => row).first_where(run => run.text.contains(title))?.style
}

test "the throne room fades with the other rooms that a family can't reach" {
  var page = ink.blank_page()
  draw(edit page, Game.new(samples.sample_setup()), Extras { highlighted: :langurs })
  expect style_of(page, "Cistern") == ink.faint and style_of(page, "Baths") != ink.faint
  expect style_of(page, "Throne") == ink.faint
}

fn check_names(game: Game, highlighted: Family?) {
  var page = ink.blank_page()
  draw(edit page, game, Extras { highlighted })
  for room in grid.all_rooms() {
    chamber = game.palace.rooms[room]
    shown = style_of(page, chamber.place.title)
    expect (shown is not none) == (game.map[room] is not :unknown or room == throne_room)
    style = shown else continue
    is_bright = highlighted.map(family => model.forages_in(game.palace, family, room)) else true

    // Without colors, only the bold type tells a bright room from a faded one.
    expect style.bold == is_bright and (style == ink.faint) == not is_bright
    if is_bright {
      expect Family.all.first_where(family => ink.of_family(family).color == style.color)
        == chamber.holder
    }
  }
}

test "a room's name has its holder's color, and fades just where the family doesn't forage" (
  seed: u32,
) {
  var rng = random.new(seed)
  var game = Game.new(samples.disorderly_setup(edit rng))
  for _ in 0..rng.below(10) {
    samples.wander(edit game, edit rng)
    samples.pass_night(edit game)
  }

  check_names(game, none)
  for family in Family.all { check_names(game, family) }
}

test "a door that's shut on the thread shows both" {
  var game = game_after([:north, :east])
  for motion in [Motion.shut(11, 16), :shut(11, 12)] { carry(edit game, motion) }
  var app = app_for(game)
  screen = rows_on_screen(app).map(line => line.char_list())
  expect screen[13][14..17] == "▒·▒".char_list()
  expect screen[10..13].map(line => line[20]) == "▒·▒".char_list()
}

// From top to bottom, the wall between two rooms that are side by side.
fn side_wall(app: App, west: Str, east: Str) -> Text {
  titles = app.game.palace.rooms.map(chamber => "{chamber.place.title}")
  room = titles.find_where(title => title == east) else panic("there's no such room")
  expect titles[room - 1] == west
  (x, y) = (10 * (room % 5), 4 * (room / 5) + 2)
  rows_on_screen(app)[y..y + 3].map(line => "{line.char_list()[x]}").join("")
}

test "between a Speaker's arrows, the thread's dot gives way to a shut door" {
  var app = palace_after(1031, "\raw2bwds\r\t\t\t\r\r")
  expect side_wall(app, "Lily Pool", "Treasury") == "▼▒▲"
  expect dots_on_map(app) == [(15, 13)]
}

test "beside a room that a Speaker's arrows mark, a shut door keeps the thread's dot" {
  var app = palace_after(20, "\rwa\rd\r\r")
  expect side_wall(app, "Baths", "Pantry") == "►·▒"
}

// Reads each wall between two rooms, from corner to corner.
fn check_doors(app: App) {
  game = app.game
  screen = rows_on_screen(app).map(line => line.char_list())
  thread_dots = model_dots(game.thread)
  for (a, b) in grid.adjoining_pairs() {
    (x, y) = model_dots([a, b])[0]
    is_side_wall = b == a + 1
    wall = if is_side_wall {
      screen[y - 2..y + 3].map(line => line[x])
    } else {
      copy screen[y][x - 5..x + 6]
    }

    is_mapped = game.map[a] is :visited or game.map[b] is :visited
    is_shut = game.palace.between(a, b) is :shut_door
    expect wall.has('▒') == (is_mapped and is_shut)

    is_marked = game.agenda is :notice(motion) and motion.subject() == :door(a, b)
    gives_way = is_side_wall and is_shut and is_marked
    expect wall.has('·') == (thread_dots.has((x, y)) and not gives_way)
  }
}

test "by day, every door and the thread are drawn truly, under any notice or none" (seed: u32) {
  for outing in expedition(seed) {
    app = after_keys(outing.dawn, outing.keys)
    if app.game.is_won() { break }
    check_doors(app)
    for game in with_each_notice(app.game) {
      check_doors(App { ..app, game })
      check_doors(App { ..app, game, highlighted: game.speaker() })
    }
  }
}
