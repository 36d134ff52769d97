// Side trips: how one is shown, won, lost, passed up and missed.
import ../app { flight_beats }
import ../landmark { Thing }
import ./player { Player, beat_length, enter, escape, on_seed_5, tab, with_clear }

const duck_hint = "“duck” with its “u” clear would have won the berry."

// The first side trip marks a duck, beyond a dog and a hill.
fn at_duck(grip: Size = 8) -> Player {
  var player = on_seed_5()
  player.turn_wrong_until(grip)
  player.fly_to(:side_trip_after(2))
  player
}

test "a side trip is labeled, and shows its berry and its terms whatever is on the line" {
  var player = at_duck()
  player.press(each("", "dukc{enter}", with_clear(:duck, :d)))
  side_trip = player.screen
  player.press(tab)
  for words in ["Side trip", "● berry", "needs a clear sound", "one try", "Tab pass it up"] {
    expect side_trip.contains(words) and not player.screen.contains(words)
  }

  expect side_trip.contains("Esc quit")
}

test "the berries don't give a side trip's verdict away" {
  (keys, mumble, berries, grip) =
    each((with_clear(:duck, :k), "guK", 1, 7), (with_clear(:duck, :d), "Dug", 0, 5))
  var player = at_duck()
  player.take_off(keys)
  for _ in 0..=flight_beats {
    expect player.screen.contains("“{mumble}!”") and player.screen.contains("Berries 0  Grip 8")
    expect player.screen.contains("Side trip") and player.screen.contains("● berry")
    player.wait(beat_length)
  }

  verdict = player.screen
  expect verdict.contains("Berries {berries}  Grip {grip}") and verdict.contains("Side trip")
  expect verdict.contains("● berry") == (berries == 0)

  // The verdict waits, as it does on a leg.
  player.press(enter)
  expect player.screen == verdict
  player.wait(500ms)
  player.press(enter)
  expect player.screen.contains("Leg 3 of 12")
}

// Winning

test "a clear k tells the duck from the dog and the hill" {
  var player = at_duck()
  player.say(with_clear(:duck, :k))
  expect player.screen.contains("out came “guK”")
  for thing in [Thing.dog, :hill] { expect player.fit_shown(thing) == "1 off" }
  expect player.fit_shown(:duck) == "fits"
}

test "a side trip's verdict says that he won a berry, and offers no free word" {
  var player = at_duck()
  player.say(with_clear(:duck, each(:k, :u)))
  expect player.screen.contains("He wins a berry!")
  expect player.screen.contains("Opening his mouth cost 1 grip.")
  expect not player.screen.contains("free") and not player.screen.contains("would have")
}

test "with 2 grip he can still win a berry" {
  var player = at_duck(grip: 2)
  player.say(with_clear(:duck, :k))
  expect player.screen.contains("Berries 1  Grip 1") and not player.screen.contains("too weak")
}

// Losing

test "a wrong turn ends a side trip, with its costs, its reason and what would have worked" {
  (is_mouth_open, mumble, hill_fit, grip) =
    each((true, "Dug", "2 off", 5), (false, "gug", "1 off", 6))
  var player = at_duck()
  player.say(if is_mouth_open { with_clear(:duck, :d) } else { "duck" })
  expect player.screen.contains("out came “{mumble}”")
  expect player.screen.contains("flew to the bright gold dog")
  expect player.screen.contains("Opening his mouth cost 1 grip.") == is_mouth_open
  expect player.screen.contains("It fit as well, and was nearer. The swerve back costs 2 grip.")
  expect player.screen.contains(duck_hint)
  expect player.fit_shown(:dog) == "fits" and player.fit_shown(:duck) == "fits"
  expect player.fit_shown(:hill) == hill_fit

  player.leave_verdict()
  expect player.screen.contains("Leg 3 of 12") and player.screen.contains("Berries 0  Grip {grip}")
  player.finish_leg("steer")
  expect player.screen.contains("Leg 4 of 12") and player.screen.contains("Send the geese")
}

test "where a word has a sound twice, the hint says which, and following it wins the berry" {
  var player = Player.new(94, ["ship", "green", "rose", "damp"])
  player.fly_to(:side_trip_after(4))
  var other = player.fork()
  player.say("tent")
  expect player.screen.contains("flew to the wet white horse") and player.screen.contains("Grip 6")
  expect player.screen.contains("“tent” with its first “t” clear would have won the berry.")

  other.say(with_clear(:tent, :t))
  expect other.screen.contains("out came “Temg”") and other.screen.contains("He wins a berry!")
  expect other.screen.contains("Berries 1  Grip 7")
}

test "a side trip can drop him, and the ending says what would have worked" {
  var player = at_duck(grip: 2)
  player.say(each("duck", with_clear(:duck, :d)))
  expect player.screen.contains("the last of his grip") and player.screen.contains(duck_hint)
  player.leave_verdict()
  expect player.screen.contains("He flew 2 of 12 legs.") and player.screen.contains(duck_hint)
}

// Passing one up, and missing one

test "a refused line doesn't use up the try, and Tab passes up a side trip but not a leg" {
  var player = at_duck()
  for (line, complaint) in [
    ("", "Type a word first"),
    ("cold duck", "hasn't the breath"),
    ("dukc", "doesn't know “dukc”"),
  ] {
    player.expect_refused(line, complaint)
    expect player.screen.contains("to the cold white duck, in 1 word")
  }

  for _ in 0..2 {
    player.press(tab)
    expect player.screen.contains("Leg 3 of 12") and player.screen.contains("» bull «")
    expect player.screen.contains("Berries 0  Grip 8")
    expect not player.screen.contains("dukc") and player.app.current.draft.text == ""
  }
}

test "Tab doesn't pass up a side trip that isn't on the screen" {
  var player = on_seed_5()
  player.fly_to(:leg(2))
  player.take_off("brook")
  player.press(tab)
  player.skip_flight()
  player.press(tab)
  player.leave_verdict()
  for cover_key in ["?", escape] {
    player.press(cover_key)
    player.press(tab)
  }

  expect player.screen.contains("Send the geese to the cold white duck")
}

test "with 1 grip he's too weak for a side trip, and only the verdict before it says so" {
  var player = on_seed_5()
  player.turn_wrong_until(grip: 2)
  player.fly_to(:leg(2))
  player.say(with_clear(:brook, :b))
  expect player.screen.contains("Grip 1") and player.screen.contains("too weak for the side trip")
  expect player.screen.contains("would have been free")
  player.leave_verdict()
  expect player.screen.contains("» bull «")
  player.say(each("steer", "bull"))
  expect not player.screen.contains("too weak")
}
