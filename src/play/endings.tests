// Getting home and falling: the score, its remark, and the next journey.
import ./player { Player, enter, on_seed_5, on_seed_508, tab, with_clear }

test "a perfect journey ends at home, and another can begin" {
  var player = Player.new()
  player.fly_to(:home)
  expect player.screen.contains("Great Mumbler")
  player.press(tab)
  expect player.screen.contains("Leg 1 of 12") and player.screen.contains("seed 2")
}

test "four wrong turns drop him, and he learns what would have worked" {
  var player = Player.new()
  for _ in 0..4 { player.fly("boat") }
  expect player.screen.contains("He let go") and player.screen.contains("“ship” would have done it")
}

// The remark at home

test "he can bring all seven berries home, and the next journey starts with none" {
  var player = on_seed_5()
  for (leg, berries, grip) in [(3, 1, 7), (6, 3, 5), (9, 5, 3)] {
    player.fly_to(:camp_after(leg), wins_berries: true)
    expect player.screen.contains("Camp")
    expect player.screen.contains("Berries {berries}  Grip {grip}")
    player.press(tab)
  }

  player.fly_to(:home, wins_berries: true)
  expect player.screen.contains("1 of 8 grip") and player.screen.contains("7 of 7 berries")
  expect player.screen.contains("All seven!") and not player.screen.contains("skin of his beak")
  player.press(tab)
  expect player.screen.contains("seed 6") and player.screen.contains("Berries 0  Grip 8")
}

test "otherwise the remark goes by the grip that he has left" {
  aching = "His jaw aches, and he has no wish to see another stick."
  well_spoken = "The geese agree that he's remarkably well spoken, for a turtle."
  barely = "He made it by the skin of his beak. Nobody mentions the flight again."
  (wrong_turns, is_mouth_open, grip, remark) = each(
    (1, true, 5, well_spoken),
    (2, false, 4, aching),
    (3, false, 2, aching),
    (3, true, 1, barely),
  )
  var player = on_seed_5()
  for _ in 0..wrong_turns { player.fly("boat") }
  player.finish_leg(if is_mouth_open { with_clear(:ship, :sh) } else { "ship" })
  player.fly_to(:home)
  expect player.screen.contains("{grip} of 8 grip") and player.screen.contains(remark)
}

test "a wrong turn is a slip, even after he has eaten his way back to 8 grip" {
  // This wrong turn is on leg 1, or else on the first side trip.
  is_on_leg = each(true, false)
  var player = on_seed_5()
  if is_on_leg { player.fly("boat") }
  player.fly_to(:side_trip_after(2))
  if is_on_leg { player.press(tab) } else { player.fly("duck") }

  player.fly_to(:camp_after(6), wins_berries: true)
  expect player.screen.contains("Berries 2  Grip 4")
  player.press("ee{tab}")
  player.fly_to(:home)
  expect player.screen.contains("8 of 8 grip") and player.screen.contains("remarkably well spoken")
  expect not player.screen.contains("Not one slip")
}

// Leaving an ending

test "holding Enter stops at a fall, and Tab starts the next journey" {
  var player = on_seed_5()
  player.turn_wrong_until(grip: 2)
  player.press("boat")
  for _ in 0..90 {
    player.press(enter)
    player.wait(1s / 30)
  }

  for words in ["He let go", "seed 5", "Tab new journey"] { expect player.screen.contains(words) }
  player.press(tab)
  expect player.screen.contains("seed 6")
}

test "his score stays up through any Enters, and through a Tab that puts away the rules" {
  var player = on_seed_508()
  player.fly_to(:home)
  home = player.screen
  expect home.contains("Home!") and not player.shows_voice_back()
  player.press(enter.repeat(20))
  expect player.screen == home
  player.press("?{tab}")
  expect player.screen == home

  player.press(tab)
  expect player.screen.contains("seed 509") and player.screen.contains("Berries 0  Grip 8")
  expect player.screen.contains("Send the geese") and not player.shows_voice_back()
}
