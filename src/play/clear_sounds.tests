// What opening his mouth does for him, and what it costs.
import ../landmark { Thing }
import ../story
import ./player { Player, enter, left, on_seed_5, right, with_clear }

test "a clear sound gets through, at a price" {
  var player = Player.new()
  player.press(with_clear(:boat, :b))
  expect player.screen.contains("“Boog”")
  player.say()
  expect player.screen.contains("Right on course") and player.screen.contains("Grip 7")
  expect player.screen.contains("“ship” would have been free")
  player.leave_verdict()
  expect player.screen.contains("Leg 2 of 12")
}

// Vowels that the stick blurs alike

test "with his mouth shut, a bull still sounds like a pool" {
  var player = on_seed_5()
  player.fly_to(:leg(3))
  player.press("bull")
  expect player.screen.contains("b uu l") and player.screen.contains("“goow”")
  expect player.screen.contains("oo uu oh ow → oo")
  player.say()
  expect player.screen.contains("took it for “pool”") and player.screen.contains(" lake.")
  expect player.screen.contains("The swerve back costs 2 grip.")
  expect player.screen.contains("Grip 6")
}

test "a clear vowel tells a bull from a pool" {
  var player = on_seed_5()
  player.fly_to(:leg(3))
  player.say(with_clear(:bull, :uu))
  expect player.screen.contains("Right on course") and player.screen.contains("Grip 7")
  expect player.screen.contains("out came “gUUw”") and player.screen.contains("took it for “bull”")
  expect player.fit_shown(:rock) == "3 off"
  expect player.fit_shown(:lake) == "1 off"
  expect player.fit_shown(:bull) == "fits"
}

test "a clear vowel tells a pool from a bull" {
  var player = on_seed_5()
  player.fly_to(:leg(12))
  player.say(with_clear(:pool, :oo))
  expect player.screen.contains("out came “gOOw”")
  for thing in [Thing.bell, :bull] { expect player.fit_shown(thing) == "1 off" }
  for thing in [Thing.boat, :well] { expect player.fit_shown(thing) == "2 off" }
  expect player.fit_shown(:lake) == "fits"
  player.leave_verdict()
  expect player.screen.contains("Home!") and player.screen.contains("Grip 7")
}

// The last of his grip

test "he won't open his mouth with the last of his grip, and can still go on" {
  var player = Player.new()
  player.turn_wrong_until(grip: 1)
  player.expect_refused(with_clear(:ship, :sh), "He'd fall!")
  expect player.screen.contains("Grip 1")
  player.fly(left)  // This shuts his mouth again.
  expect player.screen.contains("Leg 2 of 12") and player.screen.contains("Grip 1")
}

test "with the last of his grip, picking a sound doesn't promise that he'll open his mouth" {
  var player = Player.new()
  player.turn_wrong_until(grip: 1)
  player.press(with_clear(:ship, :sh))
  expect player.screen.contains("Grip 1") and player.screen.contains("He'd fall!")
  expect not player.screen.contains("He will open his mouth")
}

test "what the screen says of a picked sound is what Enter then does, at any grip" {
  grip = each(1..=8)
  var player = Player.new()
  player.open_mouth_until(grip)
  player.press(player.open_way() + each("", " ", " red", " gaot") + each("", right, left))
  promise = player.screen
  player.press(enter)

  expect promise.contains(story.open_mouth_warning) == (player.app.journey.grip == grip - 1)
  if player.app.current.draft.clear is not none {
    expect player.app.current.complaint is some(complaint)
      and promise.contains(story.complaint_text(complaint))
  }
}
