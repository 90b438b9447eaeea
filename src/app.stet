// The state of the interface, and what each key does to it.
import extra/tui { Key }
import ./challenge { Challenge }
import ./debate
import ./draft { Draft }
import ./family { Family, Gift }
import ./game { Game, Minutes, has_hurried_back, is_motion_due }
import ./grid { Direction, Room }
import ./pages { Chapter }
import ./palace { Motion, is_enacted }
import ./story
import ./vote { HerStand }

// A vote and its news of promises, as they were shown on their night.
pub data Report { minutes: Minutes, news: List<Text> }

pub type Screen =
  | day
  | hearing(HerStand)  // the Speaker's motion
  | council(Draft)     // her own
  | report(Report)     // of the vote that has just been held
  | ending

// A page that covers the screen until it's dismissed.
pub type Cover = title | rules(Chapter) | leaving

// What she sees while she's reading the minutes: one of the reports, or that there are none.
pub type Reading = report(index: Int) | no_vote_yet

pub data App {
  challenge: Challenge,
  game: Game,
  screen: Screen = :day,
  reading: Reading? = none,  // lies over the screen, and under any cover
  cover: Cover? = :title,
  reports: Frozen<List<Report>> = Frozen.of([]),  // frozen, since the App is copied at every key
  message: Text,
  highlighted: Family? = none,
  has_quit: Bool = false,
}

pub fn App.new(take challenge: Challenge) -> App {
  game = copy challenge.start
  message = "{story.surroundings(game)} {story.introduction(game, game.speaker())}"
  App { challenge, game, message }
}

table direction_of(key: Key) -> Direction? {
  :up or :char('w') or :char('k')    => :north
  :right or :char('d') or :char('l') => :east
  :down or :char('s') or :char('j')  => :south
  :left or :char('a') or :char('h')  => :west
  else                               => none
}

// The item that a digit picks from a list, counting from 1.
fn numbered<T: Copy>(key: Key, items: [T]) -> T? {
  :char(char) = key else return none
  items.get(Int(try char.to_digit(10)) - 1)
}

// Says that the key has put the motion on her screen to the vote, whether it's the one that she was
// pointing at or the one in the Speaker's notice, and that the minutes now on the screen have the
// vote that was forecast for it.
spec fn has_held_vote(key: Key, before: App, after: App) -> Bool {
  key is :enter
    and before.cover is none
    and before.reading is none
    and after.screen is :report(Report { minutes, .. })
    and match before.screen {
      :council(drafted) => drafted.motion(before.game) is some(motion)
        and before.game.forecast(motion) returns forecast
        and minutes.vote == forecast
        and minutes.mover is :mapmaker
      :hearing(stand) => before.game.agenda == :notice(minutes.vote.motion)
        and before.game.speakers_forecast(stand) == some(minutes.vote)
        and minutes.mover == :speaker(before.game.speaker(), stand)
      else => false
    }
}

// Says that the Speaker's motion is heard before hers, and that the day is over once it has been.
spec fn keeps_order_of_business(app: App) -> Bool {
  match app.screen {
    :day => app.game.agenda is not :heard
    :hearing(_) => is_motion_due(app.game)
    :council(_) => not is_motion_due(app.game)
    :report(_) | :ending => true
  }
}

// Says that the minutes on the screen are of a carried motion, which is all that changed the
// palace.
spec fn shows_enactment(before: App, after: App) -> Bool {
  after.screen is :report(Report { minutes, .. })
    and minutes.vote.is_carried()
    and is_enacted(minutes.vote.motion, before.game.palace, after.game.palace)
}

spec fn starts_new_game(key: Key, app: App) -> Bool {
  key is :char('n') | :char('r')
    and app.cover is none
    and app.reading is none
    and app.screen is :ending
}

spec fn reads_what_exists(app: App) -> Bool {
  match app.reading {
    some(:report(index)) => 0 <= index < app.reports.size
    some(:no_vote_yet) => app.reports.size == 0
    none => true
  }
}

pub fn App.press(edit self, key: Key) {
  // Until the game ends, no key changes the palace except by the motion on her screen.
  claim if old @screen is not :ending and @game.palace != (old @game).palace {
    has_held_vote(key, old self, self) and shows_enactment(old self, self)
  }

  // New minutes are always of that motion, and if they say that it carried, it has taken effect.
  claim if @screen is :report(Report { minutes, .. }) and @screen != old @screen {
    has_held_vote(key, old self, self)
      and if minutes.vote.is_carried() { shows_enactment(old self, self) }
  }

  // New minutes are kept just as they're shown, and only a new game loses or alters any.
  claim if starts_new_game(key, old self) {
    @reports.size == 0
  } else if @screen is :report(report) and @screen != old @screen {
    @reports.value == (old @reports).value + [report]
  } else {
    @reports == old @reports
  }

  // Old minutes take the names of their rooms from the game, so those mustn't change either.
  claim starts_new_game(key, old self) or every room: Room {
    @game.palace.rooms[room].place == (old @game).palace.rooms[room].place
  }

  // Opening, reading and closing the minutes leave her game and her screen as they were.
  claim if key is :char('m') or old @reading is not none {
    identical(self, App { ..old self, reading: @reading, cover: @cover, has_quit: @has_quit })
  }

  // Either b changes nothing in her game, or it's day and she has followed her thread back.
  claim if key is :char('b') and @game != old @game {
    old @screen is :day
      and old @cover is none
      and old @reading is none
      and has_hurried_back(old @game, @game)
  }

  claim if reads_what_exists(old self) { reads_what_exists(self) }
  claim if keeps_order_of_business(old self) and not starts_new_game(key, old self) {
    keeps_order_of_business(self)
  }

  if key is :char('q') { return @ask_to_leave() }
  if key is :char('?') {
    @cover = :rules(:by_day)
    return
  }

  if @cover is some(cover) { return @press_on_cover(key, cover) }
  if @reading is some(reading) { return @press_while_reading(key, reading) }
  if key is :char('m') and @screen is :day | :hearing(_) | :council(_) { return @read_minutes() }
  match @screen {
    :day => @press_by_day(key)
    :hearing(stand) => @press_at_hearing(key, stand)
    :council(drafted) => @press_at_council(key, drafted)
    :report(_) => if key is :enter | :escape | :char(' ') { @close_report() }
    :ending => @press_at_ending(key)
  }
}

// Only asks if she has something to lose.
fn App.ask_to_leave(edit self) {
  if @game == @challenge.start or @game.is_won() { @has_quit = true } else { @cover = :leaving }
}

fn App.press_on_cover(edit self, key: Key, cover: Cover) {
  if cover is :leaving and key is :char('y') { @has_quit = true }
  if key is :escape or (cover is :leaving and key is :char('n')) { @cover = none }
  if key is :enter | :char(' ') {
    @cover = if cover is :rules(shown) and shown.next() is some(next) { :rules(next) } else { none }
  }
}

fn App.read_minutes(edit self) {
  @reading = if @reports.is_empty() { :no_vote_yet } else { :report(@reports.size - 1) }
}

fn App.press_while_reading(edit self, key: Key, reading: Reading) {
  if key is :enter | :escape | :char('m') { @reading = none }
  :report(index) = reading else return
  if direction_of(key) == :west and index > 0 { @reading = :report(index - 1) }
  if direction_of(key) == :east and index < @reports.size - 1 { @reading = :report(index + 1) }
}

fn App.press_at_ending(edit self, key: Key) {
  // The palace after the last one is the first.
  if key is :char('n') { self = App.new(Challenge.new(@challenge.number +% 1)) }
  if key is :char('r') { self = App.new(@challenge) }
}

fn App.press_by_day(edit self, key: Key) {
  if key is :char('f') { return @highlight_next() }
  @highlighted = none
  if direction_of(key) is some(direction) { @walk(direction) }
  if key is :char('b') { @hurry_back() }
  if numbered(key, Gift.all) is some(gift) { @give(gift) }
  if key is :char('p') { @collect_pledge() }
  if key is :enter {
    if @game.due_motion() is none { @open_council() } else { @screen = :hearing(:silent) }
  }
}

fn App.open_council(edit self) { @screen = :council(:room(@game.position, none)) }

fn App.close_report(edit self) {
  if @game.agenda is :heard { @open_council() } else { @screen = :day }
}

fn App.press_at_hearing(edit self, key: Key, stand: HerStand) {
  match key {
    :char('o') => @screen = :hearing(if stand is :silent { :opposed } else { :silent })
    :enter => @hear_speaker(stand)
    :escape => @screen = :day
    else => {}
  }
}

fn App.hear_speaker(edit self, stand: HerStand) {
  before = copy @game
  minutes = @game.hear_speaker(stand) catch _ { panic("only a motion that's due gets a hearing") }
  @show_report(Report { minutes, news: debate.promise_news(before, @game) })
}

fn App.show_report(edit self, take report: Report) {
  @reports.edit_value(reports => reports.push(report))
  @screen = :report(report)
}

fn App.press_at_council(edit self, key: Key, drafted: Draft) {
  if direction_of(key) is some(direction) { @screen = :council(drafted.moved(@game, direction)) }
  if numbered(key, Family.all) is some(family) and drafted is :room(room, _) {
    @screen = :council(:room(room, family))
  }

  match key {
    :tab => @screen = :council(drafted.next_door(@game))
    :enter => if drafted.motion(@game) is some(motion) { @propose(motion) }
    :char('n') => @adjourn()
    :escape => if @game.agenda is not :heard { @screen = :day }
    else => {}
  }
}

fn App.propose(edit self, motion: Motion) {
  claim @game.palace == (old @game).palace or shows_enactment(old self, self)
  claim if @screen != old @screen
      and @screen is :report(Report { minutes, .. })
      and minutes.vote.is_carried() {
    shows_enactment(old self, self)
  }

  before = copy @game

  // If the motion is out of order, the council's screen already says why.
  minutes = @game.propose(motion) catch _ { return }
  @show_report(Report { minutes, news: debate.promise_news(before, @game) })
  @message = story.dawn(before, @game, [])
}

fn App.adjourn(edit self) {
  before = copy @game
  @game.sleep() catch _ {
    panic("her council opens only when no Speaker's motion is due")
  }

  @screen = :day
  @message = story.dawn(before, @game, debate.promise_news(before, @game))
}

fn App.walk(edit self, direction: Direction) {
  before = copy @game
  @message = {
    @game.walk(direction)
    story.arrival(before, @game)
  } catch obstacle {
    story.blocked(obstacle)
  }

  if @game.is_won() { @screen = :ending }
}

fn App.hurry_back(edit self) {
  before = copy @game
  @message = {
    @game.hurry_back()
    story.hurried_back(before, @game)
  } catch snag {
    story.snagged(@game, snag)
  }
}

fn App.give(edit self, gift: Gift) {
  @message = {
    family = @game.give(gift)
    story.gift_given(@game, family, gift)
  } catch rebuff {
    story.rebuffed(rebuff)
  }
}

fn App.collect_pledge(edit self) {
  @message = {
    family = @game.collect_pledge()
    story.pledge_collected(@game, family)
  } catch rebuff {
    story.rebuffed(rebuff)
  }
}

// Steps through the families that she has met, and then back to none.
fn App.highlight_next(edit self) {
  first = if @highlighted is some(family) { Int(family) + 1 } else { 0 }
  @highlighted = Family.all[first..].first_where(family => @game.relation(family).is_met)
}
