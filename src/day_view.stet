// The screen by day: the map, her notebook and her satchel.
import extra/tui { Frame }
import ./app { App }
import ./family { Family, Gift, Resource }
import ./game { Game, daylight_hours }
import ./ink
import ./map_view { Extras, Mark }
import ./sidebar_view
import ./story

// The rows between her satchel and the list of keys.
pub const message_rows = ink.page_rows - map_view.below - 2

pub fn draw(edit page: Frame, app: App) {
  game = app.game
  page.put(1, 0, "Day {game.day}  ", ink.bold(ink.plain))
  page.append("●".repeat(game.hours), ink.gold)
  page.append("○".repeat(daylight_hours - game.hours), ink.faint)
  page.append(" {game.hours.with_noun("hour", "hours")} until dusk", ink.soft)

  // A room's corners could be under the banner, so a notice marks even a room with arrows.
  mark: Mark? = if game.agenda is :notice(motion) { :arrows(motion.subject()) } else { none }
  map_view.draw(edit page, game, Extras { highlighted: app.highlighted, shows_thread: true, mark })
  map_view.draw_legend(edit page)
  if game.agenda is :notice(_) { map_view.draw_banner(edit page, story.banner(game)) }

  for family in Family.all {
    draw_notes(edit page, game, family, app.highlighted == some(family))
  }

  sidebar_view.draw_next_deadline(edit page, game)
  page.put(map_view.beside, 17, "Record to beat: {app.challenge.record} nights", ink.soft)
  draw_satchel(edit page, game)
  message = if app.highlighted is some(family) { story.range(game, family) } else { app.message }
  ink.put_prose(edit page, map_view.below + 1, message)
  if ink.prose_rows(message) < message_rows and story.hint(game) is some(hint) {
    ink.put_prose(edit page, map_view.below + message_rows, hint, ink.soft)
  }

  ink.put_keys(edit page, [
    ("←↑↓→", "walk"),
    ("b", "back"),
    ("1-5", "give"),
    ("p", "pledge"),
    ("f", "reach"),
    ("m", "minutes"),
    ("Enter", "dusk"),
    ("?", "rules"),
    ("q", "quit"),
  ])
}

fn draw_notes(edit page: Frame, game: Game, family: Family, is_highlighted: Bool) {
  (left, top) = (map_view.beside, sidebar_view.row_of(family))
  style = ink.of_family(family)
  page.put(
    left,
    top,
    family.title,
    if is_highlighted { ink.inverted(style) } else { ink.bold(style) },
  )
  page.put(left + 10, top, game.seats.of(family).with_noun("vote", "votes"), style)
  if not game.relation(family).is_met {
    return page.put(left + 1, top + 1, "not met yet", ink.faint)
  }

  pledge = game.pledge_of(family).favors()
  if game.relation(family).favors > 0 or pledge != 0 {
    page.append(" owe {game.relation(family).favors}", ink.plain)
    if pledge != 0 { page.append(ink.signed(pledge), ink.of_sign(pledge)) }
  }

  wishes = game.wishes_of(family)
  page.put(left, top + 1, " ", ink.plain)
  for resource in Resource.all {
    page.append("{ink.symbol(resource)}×{wishes.tastes.get(resource)} ", ink.of_resource(resource))
  }

  page.append(" ♦ {wishes.favorite}", ink.soft)
  sidebar_view.draw_wanted_rooms(edit page, left + 1, game, family)
}

fn draw_satchel(edit page: Frame, game: Game) {
  page.put(1, map_view.below, "Satchel", ink.soft)
  for index, gift in Gift.all {
    count = game.satchel[index]
    page.append("  {index + 1} {gift}", if count > 0 { ink.gold } else { ink.faint })
    if count > 0 { page.append(" ×{count}", ink.plain) }
  }
}
