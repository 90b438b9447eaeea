// Passes keys to the app, and draws its page in the middle of the terminal.
import extra/term_ui as ui
import extra/tui { Event, Frame, Key }
import ./app { App }
import ./council_view
import ./day_view
import ./ink { page_columns, page_rows }
import ./pages
import ./vote_view

pub fn show(edit app: App) {
  ui.intercept_keys(event => {
    key = key_of(event) else return false
    app.press(key)
    if app.has_quit { ui.quit() }
    true
  })

  ui.canvas((edit frame) => draw(edit frame, app))
}

// The keypad's Enter can send a line feed, which is the same byte as Ctrl-J.
fn key_of(event: Event) -> Key? {
  match event {
    :key(:char('j'), :ctrl) => :enter
    :key(:char(char), :plain) => :char(char.lower_ascii())
    :key(key, :plain) => key
    else => none
  }
}

fn draw(edit frame: Frame, app: App) {
  ink.clear(edit frame)
  frame.put_frame(
    max(frame.columns - page_columns, 0) / 2,
    max(frame.rows - page_rows, 0) / 2,
    page_of(app),
  )
  if frame.columns < page_columns or frame.rows < page_rows {
    warning = "Please enlarge this to {page_columns}×{page_rows}."
    frame.put(0, 0, warning.pad_end(frame.columns), ink.inverted(ink.bad))
  }
}

pub fn page_of(app: App) -> Frame {
  var page = ink.blank_page()
  match app.cover {
    some(:title) => pages.draw_title(edit page, app.challenge)
    some(:rules(chapter)) => pages.draw_rules(edit page, chapter)
    some(:leaving) => pages.draw_leaving(edit page, app.challenge)
    none => match app.reading {
      some(:report(index)) => vote_view.draw_old_report(edit page, app.game, app.reports[index])
      some(:no_vote_yet) => vote_view.draw_no_minutes(edit page)
      none => draw_screen(edit page, app)
    }
  }

  page
}

fn draw_screen(edit page: Frame, app: App) {
  match app.screen {
    :day => day_view.draw(edit page, app)
    :hearing(stand) => council_view.draw_hearing(edit page, app.game, stand)
    :council(drafted) => council_view.draw(edit page, app.game, drafted)
    :report(report) => vote_view.draw_report(edit page, app.game, report)
    :ending => pages.draw_ending(edit page, app.game, app.challenge)
  }
}
