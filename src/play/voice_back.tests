// Where every way has a hoarse word, he may repeat any word, and a notice says so.
import extra/tui { Frame }
import ../scene
import ../sky
import ../speech { Phrase, Spot }
import ../story
import ../word { Word }
import ./player {
  Player, enter, keys_for, on_seed_508, right, scene_row, tab, too_hoarse, with_clear,
}

// The geese have to take these keys to this landmark. He then leaves the verdict.
fn Player.expect_flown(edit self, keys: Str, reaches: Str, grip: Size) {
  @erase_line()
  @say(keys)
  expect @screen.contains("flew to the {reaches}") and @screen.contains("Grip {grip}")
  @leave_verdict()
}

// On a leg

test "a leg that needs a hoarse word says so throughout, and the word makes him hoarse again" {
  var player = Player.new(44, ["ship", "gray", "pine", "dry"])
  player.fly_to(:side_trip_after(4))
  expect player.screen.contains("Side trip") and not player.shows_voice_back()
  player.expect_refused("dry", too_hoarse("dry"))

  player.press(tab)
  expect player.screen.contains("Leg 5 of 12") and player.shows_voice_back()
  player.expect_flown("hot", reaches: "cold gold pig", grip: 6)
  expect player.shows_voice_back()
  player.press(with_clear(:dry, :d))
  expect player.shows_voice_back() and player.screen.contains(story.open_mouth_warning)
  player.say()
  for words in ["out came “Dwi”", "Right on course", "Grip 5"] {
    expect player.screen.contains(words)
  }

  player.leave_verdict()
  player.press(tab)
  expect player.screen.contains("Leg 6 of 12") and not player.shows_voice_back()
  player.expect_refused("dry", too_hoarse("dry"))
}

test "where every way has a hoarse word, he can say each of them, and any other line with it" {
  var player = Player.new(88)
  player.fly_to(:leg(10))
  player.finish_leg("rose coach")
  player.press(tab)
  for line in ["rose", "rose ship", "coach rose"] {
    var other = player.fork()
    other.say(line)
    expect other.screen.contains("He meant “{line}”")
  }

  player.press("bright rose{right}")
  expect player.screen.contains(story.open_mouth_warning)
  player.erase_line()
  player.say(each("bright rose", "rose lit"))
  expect player.screen.contains("Right on course") and player.screen.contains("Grip 8")
}

test "a complaint doesn't hide the notice, and a wrong guess with a hoarse word isn't free" {
  var player = on_seed_508()
  player.fly_to(:leg(12))
  expect player.screen.contains("Leg 12 of 12") and player.shows_voice_back()
  player.expect_refused("blond chill pond", "hasn't the breath")
  expect player.shows_voice_back()

  player.expect_flown("lake blond", reaches: "wet gold bull", grip: 6)
  player.expect_flown("pond chill", reaches: "cold green boat", grip: 4)
  player.finish_leg("blond chill")
  expect player.screen.contains("Home!") and player.screen.contains("4 of 8 grip")
}

test "he can still say a leg's only way, so with 1 grip he gets home" {
  // No other word would do on seed 10. On seed 7 one would, but it isn't true of the landmark.
  (seed, leg_number, word) = each((10, 8, "shrill"), (7, 2, "jade"))
  var player = Player.new(seed)
  player.turn_wrong_until(grip: 2)
  player.finish_leg(with_clear(:ship, :sh))
  player.fly_to(:leg(leg_number))
  player.finish_leg(word)
  player.say(word)
  expect player.screen.contains("Leg {leg_number + 1} of 12")
  expect player.screen.contains("Right on course")

  player.leave_verdict()
  player.expect_refused(word, too_hoarse(word))
  player.erase_line()
  player.fly_to(:home)
  expect player.screen.contains("1 of 8 grip")
}

test "neither a camp before such a leg nor a fall on it says that his voice is back" {
  var player = Player.new(45, ["ship", "gray", "damp"])
  player.fly_to(:camp_after(3), wins_berries: true)
  expect player.screen.contains("Camp") and not player.shows_voice_back()
  player.press(tab)
  for _ in 0..4 {
    expect player.shows_voice_back()
    player.take_off("boat")
    expect not player.shows_voice_back()
    player.skip_flight()
    expect not player.shows_voice_back()
    player.leave_verdict()
  }

  expect player.screen.contains("He let go") and not player.shows_voice_back()
}

// On a side trip

// Only "calm" and "still" can win this one, and he has just said both, in either order.
fn at_calm_side_trip() -> Player {
  var player =
    Player.new(21, ["ship", "jade", "rose", "jade", "drake", "puss", "white", "calf", "rank"])
  player.fly_to(:leg(10))
  player.finish_leg(each("calm still", "still calm"))
  player
}

test "a side trip shows the notice beside its terms, and no hint of which sound would win" {
  var player = at_calm_side_trip()
  expect player.shows_voice_back()
  expect story.side_trip_terms.all(line => player.screen.contains(line))

  player.press("calm")
  for _ in Word.calm.sounds {
    player.press(right)
    expect player.screen.contains(story.open_mouth_warning) and not player.screen.contains("hoarse")
    expect player.shows_voice_back()
    expect story.side_trip_terms.all(line => player.screen.contains(line))
  }

  player.press(tab)
  expect not player.shows_voice_back()
}

test "on a side trip that needs a hoarse word, that word costs what any other would" {
  (keys, outcome, score) = each(
    (with_clear(:calm, :k), "He wins a berry!", "Berries 1  Grip 7"),
    (with_clear(:still, :l), "He wins a berry!", "Berries 1  Grip 7"),
    (with_clear(:calm, :m), "flew to the wet gold cat", "Berries 0  Grip 5"),
    ("calm", "flew to the wet gold cat", "Berries 0  Grip 6"),
  )
  var player = at_calm_side_trip()
  player.press(keys)
  expect player.screen.contains(story.open_mouth_warning) == (keys != "calm")
  player.say()
  expect player.screen.contains(outcome) and player.screen.contains(score)

  // He's then hoarse for the same words as before.
  player.leave_verdict()
  expect player.screen.contains("Leg 11 of 12") and not player.shows_voice_back()
  player.expect_refused("still", too_hoarse("still"))
  player.expect_refused("calm hill", too_hoarse("calm"))
}

// Against a model

// A plain model of the ways from where he is, which tries the geese on each of the target's lines.
fn Player.ways(self) -> List<Phrase> {
  leg = @app.journey.leg()
  landscape = @app.journey.place.landscape(leg)
  words = landscape.target.words()
  var lines = List<Phrase>()
  for word in words {
    if @app.journey.place is :side_trip(_) {
      for sound in 0..word.sounds.size {
        lines.push(Phrase { words: [word], clear: Spot { word: 0, sound } })
      }
    } else {
      lines.push(Phrase { words: [word] })
      if leg.breath() == 2 {
        lines += words.map(second => Phrase { words: [word, second] })
      }
    }
  }

  lines.filter(line => landscape.is_solved_by(line))
}

// Checks that nothing is drawn over the geese, the landmarks, or a side trip's berry and terms.
fn Player.expect_whole_scene(self) {
  landscape = @app.journey.place.landscape(@app.journey.leg())
  var picture = Frame.new((scene.width, scene.height))
  scene.draw_landscape(edit picture, landscape)
  sky.draw_flyers(edit picture, scene.width / 2, @app.current.beat)
  if @app.journey.place is :side_trip(_) {
    scene.draw_berry(edit picture, landscape)
    expect story.side_trip_terms.all(line => @screen.contains(line))
  }

  for row, line in picture.text().lines() {
    shown = @screen.lines()[scene_row + row].char_list()
    for column, char in line.char_list() { expect char == ' ' or shown[column] == char }
  }
}

// Checks the landscape that he's asked about, and returns whether every way has a hoarse word.
fn Player.expect_voice_shown(edit self, hoarse_words: [Word]) -> Bool {
  is_back = @ways().all(way => way.words.any(word => hoarse_words.has(word)))
  word = hoarse_words[0].name
  picked = if is_back { story.open_mouth_warning } else { too_hoarse(word) }
  for (keys, message) in [("", ""), (enter, "Type a word first"), ("{word}{right}", picked)] {
    @press(keys)
    expect @shows_voice_back() == is_back and @screen.contains(message)
  }

  @expect_whole_scene()
  @press("?")
  expect not @shows_voice_back()
  @press(" ")
  expect @shows_voice_back() == is_back
  is_back
}

test "whichever way he came, the screen says that his voice is back just where the model does" {
  set_time_limit(120s)
  var player = Player.new(each(7, 21, 44, 88, 362, 508)), times_back = 0
  for leg_number in 1..=11 {
    player.fly_to(:leg(leg_number))
    for way in player.ways().filter(way => player.app.journey.refusal(way) is none) {
      var next = player.fork()
      next.take_off(keys_for(way))
      expect not next.shows_voice_back()
      next.skip_flight()
      expect not next.shows_voice_back()
      next.leave_verdict()
      if next.app.journey.place is :side_trip(_) {
        if next.expect_voice_shown(way.words) { times_back += 1 }
        next.press(tab)
      }

      if next.expect_voice_shown(way.words) { times_back += 1 }
    }
  }

  expect times_back > 0
}
