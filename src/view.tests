// These tests play the game through its keys, and read the screen.

import ./speech { Spot }
import ./word { Word }

const right = "\x1b[C"
const left = "\x1b[D"

type Player { app: App, session: ui.Session }

// Most tests play one of these, so they're laid out just once.
const common_apps: List<App> = [App.new(1), App.new(5)]

// Starts just past the rules.
fn Player.new(seed: Int = 1) -> Player {
  app: App = common_apps.first_where(common => common.seed == seed) else App.new(seed)
  var player = Player { app, session: ui.Session.new((80, 24)) }
  _ = player.press("\r")
  player
}

// Returns the text on the screen after these keys.
fn Player.press(edit self, keys: Str) -> Text {
  @session.send_keys(keys)
  edit app = @app
  @session.render((edit provider) => with ui.View = edit provider { show(edit app) }).text()
}

fn Player.safe_words(self) -> Text { @app.journey.answer().words.map(word => word.name).join(" ") }

// Passes up the side trips on the way.
fn Player.fly_to_leg(edit self, number: Size) {
  while @app.journey.legs_done + 1 < number { _ = @press("{@safe_words()}\r\r\r\t") }
}

test "the game waits while the window is too small" {
  var player = Player.new()
  player.session.resize(each((79, 24), (80, 23), (20, 5)))
  expect player.press("boat\r").contains("enlarge")
  player.session.resize((120, 40))
  screen = player.press("")
  expect screen.contains("Send the geese") and screen.contains("Grip 8")
}

// Flies a seed, finishes this leg by this line, and goes on from its verdict.
fn after_finishing(seed: Int, leg_number: Size, line: Str) -> Player {
  var player = Player.new(seed)
  player.fly_to_leg(leg_number)
  _ = player.press("{line}\r\r\r")
  expect player.app.journey.legs_done == leg_number
  player
}

fn too_hoarse(word: Str) -> Text { "He's too hoarse to say “{word}” again." }

// Types these keys in place of the line, and returns the text on the screen.
fn Player.retype(edit self, keys: Str) -> Text {
  @press("\x7f".repeat(@app.draft.text.size) + keys)
}

fn Player.expect_refused(edit self, keys: Str, complaint: Str) {
  _ = @retype(keys)
  before = copy @app
  expect @press("\r").contains(complaint) and @app.stage is :typing
  expect @app.draft == before.draft and @app.journey == before.journey
}

test "he can still say a leg's only way, so with 1 grip he gets home" {
  // No other word would do on seed 10. On seed 7 one would, but it isn't true of the landmark.
  (seed, leg_number, word) = each((10, 8, "shrill"), (7, 2, "jade"))
  var player = Player.new(seed)
  _ = player.press("boat\r\r\r".repeat(3) + "ship{right}\r\r\r")
  player.fly_to_leg(leg_number)
  screen = player.press("{word}\r\r\r{word}\r\r")
  expect screen.contains("Leg {leg_number + 1} of 12") and screen.contains("Right on course")
  _ = player.press("\r")
  player.expect_refused(word, too_hoarse(word))
  _ = player.retype("")
  player.fly_to_leg(12)
  expect player.press("{player.safe_words()}\r\r\r").contains("1 of 8 grip")
}

test "where every way has a hoarse word, he can say each of them, and any other line with it" {
  var player = after_finishing(88, 10, "rose coach")
  _ = player.press("\t")
  for line in ["rose", "rose ship", "coach rose"] {
    var other = Player { app: player.app, session: ui.Session.new((80, 24)) }
    expect other.press("{line}\r\r").contains("He meant “{line}”")
  }

  expect player.press("bright rose{right}").contains(story.open_mouth_warning)
  screen = player.retype(each("bright rose", "rose lit") + "\r\r")
  expect screen.contains("Right on course") and screen.contains("Grip 8")
}

test "he can still win a berry that only hoarse words reach" {
  var player = after_finishing(21, 10, "still calm")
  expect player.press(each("calm{right}", "still{left}")).contains(story.open_mouth_warning)
  expect player.press("\r\r").contains("Berries 1  Grip 7")
}

// Finishes a leg with each line, and passes up the side trips between them.
fn after_flying(seed: Int, lines: Str) -> Player {
  var player = Player.new(seed)
  for line in lines.split_text(", ") { _ = player.press("\t{line}\r\r\r") }
  expect player.app.journey.legs_done == lines.count(", ") + 1
  player
}

// Says these keys in place of the line, and goes on from the verdict.
fn Player.expect_said(edit self, keys: Str, reaches: Str, grip: Size) {
  verdict = @retype("{keys}\r\r")
  expect verdict.contains("flew to the {reaches}") and verdict.contains("Grip {grip}")
  _ = @press("\r")
}

test "he isn't too hoarse for the word that a leg needs, and it makes him hoarse again" {
  var player = after_flying(44, "ship, gray, pine, dry")
  expect player.press("").contains("Side trip")
  player.expect_refused("dry", too_hoarse("dry"))

  expect player.press("\t").contains("Leg 5 of 12")
  player.expect_said("hot", reaches: "cold gold pig", grip: 6)
  expect player.press("dry{right}").contains(story.open_mouth_warning)
  verdict = player.press("\r\r")
  expect ["out came “Dwi”", "Right on course", "Grip 5"].all(words => verdict.contains(words))

  expect player.press("\r\t").contains("Leg 6 of 12")
  player.expect_refused("dry", too_hoarse("dry"))
}

const lines_to_calm_side_trip = "ship, jade, rose, jade, drake, puss, white, calf, rank, calm still"

test "picking a sound of a hoarse word doesn't show whether it would win the berry" {
  var player = after_flying(21, lines_to_calm_side_trip)
  _ = player.press("calm")
  for _ in Word.calm.sounds {
    screen = player.press(right)
    expect screen.contains(story.open_mouth_warning) and not screen.contains("hoarse")
  }

  player.expect_said("calm{left}", reaches: "wet gold cat", grip: 5)
  expect player.press("").contains("Leg 11 of 12")
  player.expect_refused("calm hill", too_hoarse("calm"))
}

test "on a side trip that needs a hoarse word, that word costs what any other would" {
  (arrow, outcome, score) = each(
    ("", "flew to the wet gold cat", "Berries 0  Grip 6"),
    (right, "He wins a berry!", "Berries 1  Grip 7"),
  )
  var player = after_flying(21, lines_to_calm_side_trip)
  verdict = player.press("calm{arrow}\r\r")
  expect verdict.contains(outcome) and verdict.contains(score)
  expect player.press("\r").contains("Leg 11 of 12")
  player.expect_refused("still", too_hoarse("still"))
}

const lines_to_blond_lake =
  "ship, shed, gray, damp, kid, brown, chill, damp, rank, well bright, blond chill"

test "on a leg that needs a hoarse word, a wrong guess with one isn't free" {
  var player = after_flying(508, lines_to_blond_lake)
  expect player.press("\t").contains("Leg 12 of 12")
  player.expect_refused("blond chill pond", "hasn't the breath")
  player.expect_said("lake blond", reaches: "wet gold bull", grip: 6)
  player.expect_said("pond chill", reaches: "cold green boat", grip: 4)
  home = player.press("blond chill\r\r\r")
  expect home.contains("Home!") and home.contains("4 of 8 grip")
}

// Whether the screen says that his voice is back. It never says just half of that.
fn shows_voice_back(screen: Str) -> Bool {
  is_shown = screen.contains("His voice is back here.")
  expect screen.contains("He may repeat a word.") == is_shown
  is_shown
}

test "a leg says that his voice is back before he types, after a wrong turn and beside a cost" {
  var player = after_flying(44, "ship, gray, pine, dry")
  expect not shows_voice_back(player.press(""))
  expect shows_voice_back(player.press("\t"))
  expect shows_voice_back(player.press("hot\r\r\r"))
  picked = player.press("dry{right}")
  expect shows_voice_back(picked) and picked.contains(story.open_mouth_warning)
  expect not shows_voice_back(player.press("\r\r\r\t"))
}

test "a side trip says that his voice is back beside its terms, and the next leg doesn't" {
  var player = after_flying(21, lines_to_calm_side_trip)
  for keys in ["", "calm{right}", right, right] {
    screen = player.press(keys)
    expect shows_voice_back(screen) and story.side_trip_terms.all(line => screen.contains(line))
  }

  expect not shows_voice_back(player.press(each("\r\r\r", "\t")))
}

test "a complaint doesn't hide that his voice is back" {
  var player = after_flying(508, lines_to_blond_lake)
  expect shows_voice_back(player.press("\t"))
  screen = player.press("blond chill pond\r")
  expect shows_voice_back(screen) and screen.contains("hasn't the breath")
}

// A plain model of the ways from where he is, which tries the geese on each of the target's lines.
fn Player.ways(self) -> List<Phrase> {
  leg = @app.journey.leg()
  landscape = @app.journey.place.landscape(leg)
  words = landscape.target.words()
  var lines = List<Phrase>()
  for word in words {
    if @app.journey.place is :side_trip(_) {
      for sound in 0..word.sounds.size {
        lines.push(Phrase { words: [word], clear: Spot { word: 0, sound } })
      }
    } else {
      lines.push(Phrase { words: [word] })
      if leg.breath() == 2 {
        lines += words.map(second => Phrase { words: [word, second] })
      }
    }
  }

  lines.filter(line => landscape.is_solved_by(line))
}

// Checks that nothing is drawn over the geese, the landmarks, or a side trip's berry and terms.
fn Player.expect_whole_scene(edit self) {
  place = copy @app.journey.place
  landscape = copy place.landscape(@app.journey.leg())
  var picture = Frame.new((width, scene.height))
  scene.draw_landscape(edit picture, landscape)
  sky.draw_flyers(edit picture, width / 2, @app.beat)
  screen = @press("")
  if place is :side_trip(_) {
    scene.draw_berry(edit picture, landscape)
    expect story.side_trip_terms.all(line => screen.contains(line))
  }

  for row, line in picture.text().lines() {
    shown = screen.lines()[scene_row + row].char_list()
    for column, char in line.char_list() { expect char == ' ' or shown[column] == char }
  }
}

// Checks the landscape that he's asked about, and returns whether every way has a hoarse word.
fn Player.expect_voice_shown(edit self, hoarse_words: [Word]) -> Bool {
  is_back = @ways().all(way => way.words.any(word => hoarse_words.has(word)))
  word = hoarse_words[0].name
  picked = if is_back { story.open_mouth_warning } else { too_hoarse(word) }
  for (keys, message) in [("", ""), ("\r", "Type a word first"), ("{word}{right}", picked)] {
    screen = @press(keys)
    expect shows_voice_back(screen) == is_back and screen.contains(message)
  }

  @expect_whole_scene()
  expect not shows_voice_back(@press("?")) and shows_voice_back(@press(" ")) == is_back
  is_back
}

test "whichever way he came, the screen says that his voice is back just where the model does" {
  set_time_limit(120s)
  var player = Player.new(each(7, 21, 44, 88, 362, 508)), times_back = 0
  for _ in 0..11 {
    for way in player.ways().filter(way => player.app.journey.refusal(way) is none) {
      var next = Player { app: player.app, session: ui.Session.new((80, 24)) }
      expect not shows_voice_back(next.press(way.words.map(word => word.name).join(" ") + "\r"))
      expect not shows_voice_back(next.press("\r"))
      _ = next.press("\r")
      if next.app.journey.place is :side_trip(_) {
        if next.expect_voice_shown(way.words) { times_back += 1 }
        _ = next.press("\t")
      }

      if next.expect_voice_shown(way.words) { times_back += 1 }
    }

    _ = player.press("{player.safe_words()}\r\r\r\t")
  }

  expect times_back > 0
}

test "neither a camp before such a leg nor a fall on it says that his voice is back" {
  var player = after_flying(45, "ship, gray")
  camp = player.press("duck{left}\r\r\rdamp\r\r\r")
  expect camp.contains("Camp") and not shows_voice_back(camp)
  _ = player.press("\t")
  for _ in 0..4 {
    expect shows_voice_back(player.press(""))
    for keys in ["boat\r", "\r"] { expect not shows_voice_back(player.press(keys)) }
    _ = player.press("\r")
  }

  ending = player.press("")
  expect ending.contains("He let go") and not shows_voice_back(ending)
}

// The line as the screen shows it.
fn line_shown(screen: Str) -> Text {
  screen.lines()[panel_row + 1].trim().trim_prefix("He means").trim()
}

test "whatever is typed, the whole line is in sight, with room for the cursor" (
  runs: [(u8, u8); 6],
) {
  pieces = ["a", "Z", "ship ", " ", "7", "é", "\x7f", right]
  var player = Player.new()
  for (piece, count) in runs {
    screen = player.press(pieces[piece % pieces.size].repeat(count % 100))
    expect line_shown(screen) == player.app.draft.text.trim()
    expect draft_column + player.app.draft.text.size < width
  }
}
