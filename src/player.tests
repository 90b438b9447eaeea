// The helpers with which tests play the game and read its screen.
//
// All but the last two call the app directly, so a panic fails the test. Use `play_on_terminal` or
// `after_bytes` only for a test about the terminal itself, such as its size or how its bytes are
// decoded. They go through a Session, which recovers from a panic as the real program does.
import random
import extra/term_ui as ui
import extra/tui { Key }
import ./app { App }
import ./challenge { Challenge }
import ./game { Game }
import ./samples
import ./view

// The app starts on the day's screen.
pub fn app_for(take game: Game) -> App {
  App { ..App.new(Challenge { number: 0, start: game, record: 10 }), cover: none }
}

pub fn sample_app() -> App { app_for(Game.new(samples.sample_setup())) }

// The keys start at the title page.
pub fn palace_after(number: u32, keys: Str) -> App {
  after_keys(App.new(Challenge.new(number)), keys)
}

// It's day 6, the throne room's door is open, and she's two steps west of that room.
pub fn app_near_the_throne() -> App {
  palace_after(
    4,
    "\rapdww1\rssd\r\rsdasa\r\r\rddddwww\r\rdw4dw3\rd\r\rdasapd\rddwww\r\rwdwa\rddd\r\r",
  )
}

pub fn app_on_each_screen() -> List<App> {
  three_votes = "w" + "\r\t\r\r".repeat(3)
  var apps = ["", "?", "?\r", "?\r\r", "dq", "w\r", "w\r\t\r", "m", "{three_votes}ma"].map(
    keys => after_keys(sample_app(), keys)
  )
  for keys in ["\r\rn\r", "\r\rn\r\r"] { apps.push(palace_after(8, keys)) }
  apps.push(App { ..sample_app(), cover: :title })
  apps.push(App { ..sample_app(), screen: :ending })
  apps
}

// The app after each key that leaves her on the day's screen.
pub fn moments_by_day(seed: u32) -> List<App> {
  var rng = random.new(seed), moments = List<App>()
  var app = app_for(Game.new(samples.disorderly_setup(edit rng)))
  keys = "wasdwasdwasd12345bpfno\t\r\r\r\r".char_list()
  for _ in 0..300 {
    press_keys(edit app, "{keys[rng.below(keys.size)]}")
    if app.game.is_won() { break }
    if app.screen is :day { moments.push(app) }
  }

  moments
}

pub fn sample_moments() -> List<App> {
  List.filled_by(20, seed => moments_by_day(u32(seed))).flat_map(moments => moments)
}

table key_for(char: Char) -> Key {
  '\r'   => :enter
  '\t'   => :tab
  '\x1b' => :escape
  else   => :char(char)
}

pub fn press_keys(edit app: App, keys: Str) {
  for char in keys.chars { app.press(key_for(char)) }
}

pub fn after_keys(take app: App, keys: Str) -> App {
  press_keys(edit app, keys)
  app
}

// The name of her room, and the hours that she has left.
pub fn whereabouts(app: App) -> (Text, Int) {
  (app.game.palace.rooms[app.game.position].place.title, app.game.hours)
}

pub fn screen_of(app: App) -> Text { view.page_of(app).text() }

// Presses the keys, and returns what's then on the screen.
pub fn play(edit app: App, keys: Str) -> Text {
  press_keys(edit app, keys)
  screen_of(app)
}

pub fn sample_screen(keys: Str) -> Text { screen_of(after_keys(sample_app(), keys)) }

pub fn rows_on_screen(app: App) -> List<Text> { screen_of(app).lines().map(line => "{line}") }

// Leaves one space between every two words.
pub fn squeezed(text: Str) -> Text { text.words().list().join(" ") }

pub fn words_on_screen(app: App) -> Text { squeezed(screen_of(app)) }

// Leaves out the last row, which lists the keys.
pub fn above_keys(screen: Str) -> Text { screen.lines()[..23].join("\n") }

pub fn right_of_map(row: Str) -> Text {
  squeezed(row.pad_end(80).char_list()[52..].map(char => "{char}").join(""))
}

// The column and row of each dot on the map, in reading order.
pub fn dots_on_map(app: App) -> List<(Int, Int)> {
  var dots = List<(Int, Int)>()
  for row, line in rows_on_screen(app)[..18] {
    for column, char in line.char_list() {
      if char == '·' { dots.push((column, row)) }
    }
  }

  dots
}

// The favors, pledge and total in a family's row of the minutes.
pub fn counted(minutes: Str, family: Str) -> Text {
  row = minutes.lines().first_where(line => line.starts_with(" {family}")) else panic("no such row")
  row.words().list().last_items(3).join(" ")
}

pub fn play_on_terminal(edit app: App, bytes: Str, size: (Int, Int) = (80, 24)) -> Text {
  var session = ui.Session.new(size)
  session.send_keys(bytes, uses_alt: false)
  session.render((edit provider) => with ui.View = edit provider { view.show(edit app) }).text()
}

pub fn after_bytes(take app: App, bytes: Str) -> App {
  _ = play_on_terminal(edit app, bytes)
  app
}
