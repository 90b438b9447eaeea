// What both the day and the council show beside the map.
import extra/tui { Frame }
import ./family { Family }
import ./game { Game }
import ./ink
import ./map_view

// The first of the family's three rows.
pub fn row_of(family: Family) -> Int { 1 + 3 * Int(family) }

pub fn draw_wanted_rooms(edit page: Frame, column: Int, game: Game, family: Family) {
  titles = game.wishes_of(family).wanted_rooms.map(room => game.palace.rooms[room].place.title)
  page.put(column, row_of(family) + 2, "♥ {titles.join(", ")}", ink.soft)
}

// If she takes back a room that she has delivered, several promises can be waiting. This shows the
// one that's due first.
pub fn draw_next_deadline(edit page: Frame, game: Game) {
  waiting = Family.all.filter_map(each => if game.pledge_of(each) is :promised(night) {
    some((each, night))
  } else {
    none
  })

  (family, last_night) = waiting.min_by(((_, night)) => night) else return
  reminder = "♥ {family.title} by night {last_night}!"
  page.put(map_view.beside, 16, reminder, ink.bold(ink.of_family(family)))
}
