// The flight, what its verdict says, and when Enter leaves that.
import ../app { flight_beats }
import ./player { Player, beat_length, enter, escape, left, on_seed_5, right, with_clear }

test "the flight plays by itself, and doesn't give the verdict away" {
  var player = Player.new()
  player.take_off("boat")
  for _ in 0..=flight_beats {
    expect player.screen.contains("“goog!”") and player.screen.contains("Grip 8")
    player.wait(beat_length)
  }

  expect player.screen.contains("Wrong turn") and player.screen.contains("Grip 6")
}

// What a verdict says

test "the geese hear goat for boat, and he tries the same leg again" {
  var player = Player.new()
  player.say("boat")
  expect player.screen.contains("took it for “goat”, and flew to the calm white goat")
  expect player.screen.contains("1 mi, fits") and player.screen.contains("3 mi, fits")
  expect player.screen.contains("Grip 6") and player.screen.contains("was nearer")
  player.leave_verdict()
  expect player.screen.contains("Leg 1 of 12")
}

test "a decoy that fits better is said to, and each landmark shows how well it fit" {
  var player = on_seed_5()
  player.take_off("kid")
  expect player.screen.contains("The geese are listening") and player.screen.contains("Enter skip")
  player.skip_flight()
  expect player.screen.contains("flew to the calm white goat")
  expect player.screen.contains("It was the better fit. The swerve back costs 2 grip.")
  expect player.caption_under(:goat) == "1 mi, fits"
  expect player.caption_under(:tent) == "2 mi, 2 off"
  expect player.caption_under(:boat) == "3 mi, 1 off"
}

test "a wrong turn that drops him costs the last of his grip" {
  (grip, is_mouth_open) = each((1, false), (2, true), (2, false))
  var player = on_seed_5()
  player.turn_wrong_until(grip: 4)
  player.fly(if grip == 1 { with_clear(:boat, :t) } else { "boat" })
  expect player.screen.contains("Grip {grip}")

  player.say(if is_mouth_open { with_clear(:boat, :t) } else { "boat" })
  expect player.screen.contains("Opening his mouth cost 1 grip.") == is_mouth_open
  expect player.screen.contains(
    "It fit as well, and was nearer. The swerve back costs the last of his grip.\n"
  )
}

test "the costs in a verdict add up to the grip that he lost, at any grip" {
  grip = each(1..=8)
  var start = Player.new()
  start.open_mouth_until(grip)

  // Of the landmarks' plain names, the target's ties with a decoy, and a decoy's may fit better.
  names = start.app.journey.leg().landscape.view().map(landmark => "{landmark.thing.name}")
  for line in names + [start.open_way()] {
    for arrow in ["", right, left] {
      var player = start.fork()
      player.press(line + arrow + enter)

      // He may have refused it.
      if player.app.current.stage is :flight(_, _, _) { player.skip_flight() }

      panel = player.panel()
      charged = panel.words().filter_map(word => word.to_int()).sum()
      grip_left = player.app.journey.grip
      expect panel.contains("The swerve back costs the last of his grip.") == (grip_left == 0)
      if grip_left == 0 { expect charged < grip } else { expect charged == grip - grip_left }
    }
  }
}

// A verdict's wait

test "an Enter that's just too late to skip the flight doesn't throw the verdict away" {
  var player = on_seed_5()
  player.take_off("boat")
  player.watch_flight()
  for pause in [100ms, 200ms] {
    player.wait(pause)
    player.press(enter)
    expect player.screen.contains("Wrong turn!")
  }

  // Those Enters weren't kept for later, and didn't lengthen the wait.
  player.wait(each(2s, 400ms))
  expect player.screen.contains("Wrong turn!")
  player.press(enter)
  expect player.screen.contains("Send the geese") and player.screen.contains("Grip 6")
  expect player.app.current.draft.text == ""
}

test "there's no wait after a flight that's skipped" {
  var player = on_seed_5()
  player.press("ship" + enter.repeat(3))  // Say it, skip the flight and go on, all at once.
  expect player.screen.contains("Leg 2 of 12") and player.screen.contains("Send the geese")
  expect player.screen.contains("Grip 8")
}

// A flight that leads to each kind of verdict: right, wrong, and the last before either ending.
fn in_flight(is_right: Bool, is_last: Bool) -> Player {
  var player = Player.new()
  if is_last and is_right { player.fly_to(:leg(12)) }
  if is_last and not is_right { player.turn_wrong_until(grip: 2) }
  player.take_off(if is_right { player.open_way() } else { "boat" })
  player
}

test "Enter leaves any verdict, except in the half second after it came up by itself" {
  start = in_flight(is_right: each(true, false), is_last: each(true, false))
  is_skipped = each(true, false)
  for delay in [0ms, 100ms, 499ms, 500ms, 700ms] {
    // An Enter that puts away the rules or the question isn't an Enter at the verdict.
    for cover_key in ["", "?", escape] {
      var player = start.fork()
      if is_skipped { player.skip_flight() } else { player.watch_flight() }
      player.wait(delay / 2)
      if cover_key != "" {
        player.press(cover_key)
        expect not player.screen.contains("Enter go on")
        player.press(enter)
        expect player.screen.contains("Enter go on")
      }

      player.wait(delay / 2)
      expect player.screen.contains("He meant")
      player.press(enter)
      expect player.screen.contains("He meant") == (not is_skipped and delay < 500ms)
    }
  }
}

test "the wait is over in half a second, even if the game was suspended or out of sight" {
  var player = Player.new()
  player.take_off("boat")
  player.watch_flight()
  player.session.resize(each((80, 24), (20, 5)))
  player.redraw()
  player.session.advance(500ms)  // No frame is drawn in this time.
  player.session.resize((80, 24))
  player.press(enter)
  expect player.screen.contains("Send the geese")
}
