// Plays the game through its keys, and reads the screen. Each file beside this one uses it to test
// one subject.
import extra/term_ui as ui
import ../app { App }
import ../landmark { Thing }
import ../scene
import ../sound { Sound }
import ../speech { Phrase }
import ../view
import ../word { Word }

// What a terminal sends for each key.
pub const enter = "\r"
pub const tab = "\t"
pub const escape = "\x1b"
pub const backspace = "\x7f"
pub const left = "\x1b[D"
pub const right = "\x1b[C"

// How long each frame of a flight lasts.
pub const beat_length = 80ms

// The keys that type this word, and pick the first place where it has this sound to be clear.
pub fn with_clear(word: Word, sound: Sound) -> Text {
  position = word.sounds.find(sound) else panic("{word.name} has no {sound.name}")
  word.name + arrows_to(position, word)
}

// ← goes straight to a word's last sound.
fn arrows_to(position: Size, word: Word) -> Text {
  if position == word.sounds.size - 1 { left } else { right.repeat(position + 1) }
}

// The keys that type this phrase, and pick its clear sound if it has one.
pub fn keys_for(phrase: Phrase) -> Text {
  line = phrase.words.map(word => word.name).join(" ")
  spot = phrase.clear else return line
  [word] = phrase.words else panic("only a single word's clear sound can be picked")
  line + arrows_to(spot.sound, word)
}

pub type Player {
  pub readonly app: App,
  pub session: ui.Session,
  // The text that was last drawn.
  pub readonly screen: Text = "",
  // What `fly_to` says on each leg, from the first. Where these run out, it says an open way.
  lines: List<Text>,
}

// Most tests play one of these, so they're laid out just once.
const common_apps: List<App> = [App.new(1), App.new(5)]

// Starts on leg 1, just past the rules.
pub fn Player.new(seed: Int = 1, lines: [Str] = []) -> Player {
  app: App = common_apps.first_where(common => common.seed == seed) else App.new(seed)
  var player = Player.of(app, lines.map(line => "{line}"))
  player.press(enter)
  player
}

pub fn on_seed_5() -> Player {
  Player.new(5, [
    "ship", "brook", "steer", "rose", "dry", "brown", "blond", "peak", "teal", "dog bright",
    "goat rose", "pond pool",
  ])
}

// His voice is back on the last leg, so the pair that finishes leg 11 can get him home too.
pub fn on_seed_508() -> Player {
  Player.new(508, [
    "ship", "shed", "gray", "damp", "kid", "brown", "chill", "damp", "rank", "well bright",
    "blond chill", "blond chill",
  ])
}

// Sits down at this game, in a window of 80 by 24.
pub fn Player.of(take app: App, take lines: List<Text> = []) -> Player {
  var player = Player { app, session: ui.Session.new((80, 24)), lines }
  player.redraw()
  player
}

// A second player, who goes on from the same point.
pub fn Player.fork(self) -> Player { Player.of(@app, @lines) }

// Keys and time

pub fn Player.redraw(edit self) {
  edit app = @app
  frame = @session.render((edit provider) => with ui.View = edit provider { view.show(edit app) })
  @screen = frame.text()
}

pub fn Player.press(edit self, keys: Str) {
  @session.send_keys(keys)
  @redraw()
}

pub fn Player.erase_line(edit self) { @press(backspace.repeat(@app.current.draft.text.size)) }

// Lets time pass, with each timer firing when it's due.
pub fn Player.wait(edit self, time: Duration) {
  var time_left = time
  while time_left > 0s {
    step = min(time_left, @session.next_timeout() else time_left)
    @session.advance(step)
    @redraw()
    time_left -= step
  }
}

// One turn

// Presses these keys, says what's then on the line, and stops at the start of the flight.
pub fn Player.take_off(edit self, keys: Str = "") {
  @press(keys + enter)
  expect @app.current.stage is :flight(_, _, _)
}

// Stops at the instant that the verdict comes up.
pub fn Player.watch_flight(edit self) {
  while @app.current.stage is :flight(_, _, _) {
    @wait(@session.next_timeout() else panic("the flight has stalled"))
  }
}

pub fn Player.skip_flight(edit self) {
  @press(enter)
  expect @app.current.stage is :verdict(_, _)
}

// Takes off and skips the flight, so that the verdict is on the screen.
pub fn Player.say(edit self, keys: Str = "") {
  @take_off(keys)
  @skip_flight()
}

pub fn Player.leave_verdict(edit self) {
  expect @app.current.stage is :verdict(_, _)
  @press(enter)
}

// Says it and leaves the verdict, wherever the geese went.
pub fn Player.fly(edit self, keys: Str = "") {
  @say(keys)
  @leave_verdict()
}

pub fn Player.finish_leg(edit self, keys: Str) {
  legs_done = @app.journey.legs_done
  @fly(keys)
  expect @app.journey.legs_done == legs_done + 1
}

// Presses these keys on an empty line. Enter then has to give this complaint, and leave the line
// and the journey as they were.
pub fn Player.expect_refused(edit self, keys: Str, complaint: Str) {
  @erase_line()
  @press(keys)
  before = copy @app
  @press(enter)
  expect @screen.contains(complaint) and @app.current.stage is :typing(_)
  expect @app.current.draft == before.current.draft and @app.journey == before.journey
}

// Many turns

// Legs count from 1.
pub type Stop = leg(Size) | side_trip_after(Size) | camp_after(Size) | home

// Flies the legs with his mouth shut, and passes up the side trips unless he's to win them. The
// test fails if he comes to any other camp or ending on the way.
pub fn Player.fly_to(edit self, stop: Stop, wins_berries: Bool = false) {
  while not @is_at(stop) {
    expect @app.current.stage is :typing(_)
    if @app.journey.place is :leg {
      @finish_leg(@next_line())
    } else if wins_berries {
      @fly(@open_way())
    } else {
      @press(tab)
    }
  }
}

fn Player.is_at(self, stop: Stop) -> Bool {
  journey = @app.journey
  match stop {
    :leg(number) => journey.place is :leg and journey.legs_done + 1 == number
    :side_trip_after(number) => journey.place is :side_trip(_) and journey.legs_done == number
    :camp_after(number) => journey.place is :camp and journey.legs_done == number
    :home => journey.status() is :home
  }
}

fn Player.next_line(self) -> Text { @lines.get(@app.journey.legs_done) else @open_way() }

// The keys for a way from here that he isn't too hoarse for.
pub fn Player.open_way(self) -> Text { keys_for(@app.journey.open_way()) }

// Takes wrong turns on leg 1, where "boat" always leads to the goat, until he has this much grip.
pub fn Player.turn_wrong_until(edit self, grip: Size) {
  // A clear vowel doesn't help, so this one costs 3.
  if (@app.journey.grip - grip) % 2 == 1 { @fly(with_clear(:boat, :oh)) }
  while @app.journey.grip > grip { @fly("boat") }
  expect @app.journey.grip == grip and @app.journey.legs_done == 0
}

// Finishes legs with a clear sound, for 1 grip each, until he has this much.
pub fn Player.open_mouth_until(edit self, grip: Size) {
  while @app.journey.grip > grip {
    @finish_leg(@next_line() + right)
    @fly_to(:leg(@app.journey.legs_done + 1))
  }

  expect @app.journey.grip == grip
}

// Reading the screen

pub const scene_row = 1
const caption_row = 14
const panel_row = 16
const chart_row = 20

pub fn Player.top_row(self) -> Text { @screen.lines()[0] }

// The rows under the panel's heading, as one line.
pub fn Player.panel(self) -> Text { @screen.lines()[panel_row..chart_row].join(" ") }

pub fn Player.line_shown(self) -> Text {
  @screen.lines()[panel_row].trim().trim_prefix("He means").trim()
}

// What the verdict says under this thing, such as "1 mi, fits" or "3 mi, 2 off".
pub fn Player.caption_under(self, thing: Thing) -> Text {
  :verdict(turn, _) = @app.current.stage else panic("there's no verdict")
  landscape = turn.place.landscape(@app.journey.legs[turn.leg_index])
  position =
    landscape.view().find_where(landmark => landmark.thing == thing) else panic("not in view")
  middle = scene.column_of(landscape, position)
  caption = @screen.lines()[caption_row].pad_end(scene.width)[middle - 8..middle + 8].trim()
  expect caption.starts_with("{position + 1} mi, ")
  caption
}

// The caption without its distance.
pub fn Player.fit_shown(self, thing: Thing) -> Text {
  @caption_under(thing).cut_text(", ").1 else panic("a caption has two parts")
}

// Whether the screen says that his voice is back. It never says just half of that.
pub fn Player.shows_voice_back(self) -> Bool {
  is_shown = @screen.contains("His voice is back here.")
  expect @screen.contains("He may repeat a word.") == is_shown
  is_shown
}

pub fn too_hoarse(word: Str) -> Text { "He's too hoarse to say “{word}” again." }
