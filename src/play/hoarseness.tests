// Which lines he's too hoarse for, and for how long. voice_back.tests has the exception.
import ../speech { Phrase }
import ../story
import ./player { Player, on_seed_5, right, tab, too_hoarse, with_clear }

// Which lines are refused

test "he's too hoarse for the word that finished the last leg, with or without a clear sound" {
  var player = on_seed_5()
  expect not player.shows_voice_back()
  player.finish_leg("ship")
  expect not player.shows_voice_back()

  player.press("ship")
  expect not player.screen.contains("hoarse")
  player.press(right)
  expect player.screen.contains(too_hoarse("ship"))
  expect not player.screen.contains(story.open_mouth_warning)
  for keys in ["ship", with_clear(:ship, :sh)] {
    player.expect_refused(keys, too_hoarse("ship"))
    expect not player.shows_voice_back()
  }

  player.erase_line()
  player.say("brook")
  expect player.screen.contains("Right on course") and player.screen.contains("Grip 8")
}

test "he's too hoarse for both words of a pair, and the first on the line is named" {
  var player = on_seed_5()
  player.fly_to(:leg(10))
  player.finish_leg("dog bright")
  player.press(tab)
  expect player.screen.contains("Leg 11 of 12")
  for (line, word) in [("bright dog", "bright"), ("kid dog", "dog"), ("dog", "dog")] {
    player.expect_refused(line, too_hoarse(word))
  }

  player.erase_line()
  player.say("goat rose")
  expect player.screen.contains("Right on course")
}

test "a pair that would get there is refused, if there's another without the hoarse word" {
  var player =
    Player.new(3, ["ship", "white", "kirk", "still", "hedge", "white", "fish", "gold", "hot"])
  player.fly_to(:leg(10))
  expect player.app.journey.leg().landscape.is_solved_by(Phrase { words: [:chick, :hot] })
  player.expect_refused("chick hot", too_hoarse("hot"))

  player.erase_line()
  player.say("chick dry")
  for words in ["Leg 10 of 12", "Right on course", "Grip 8"] {
    expect player.screen.contains(words)
  }
}

test "a hoarse word can't win a berry that another of the landmark's words would" {
  var player = on_seed_5()
  player.fly_to(:leg(11))
  player.finish_leg("hot rose")
  for arrows in 1..=3 {
    player.expect_refused("hot" + right.repeat(arrows), too_hoarse("hot"))
  }

  player.erase_line()
  player.say(with_clear(:dry, :d))
  expect player.screen.contains("He wins a berry!")
}

test "any other reason to refuse a line comes before his hoarseness" {
  var player = on_seed_5()
  player.turn_wrong_until(grip: 2)
  player.finish_leg(with_clear(:ship, :sh))
  expect player.screen.contains("Grip 1")
  player.expect_refused("ship brok", "doesn't know “brok”")
  player.expect_refused("ship brook", "hasn't the breath")
  player.expect_refused(with_clear(:ship, :sh), "He'd fall!")
  player.expect_refused("ship", too_hoarse("ship"))
}

// How long it lasts

test "a word that's mumbled alike is still said, and wrong turns neither cure him nor add to it" {
  var player = on_seed_5()
  player.finish_leg("ship")
  for grip in [6, 4] {
    player.say("sheep")
    expect player.screen.contains("out came “shig”")
    expect player.screen.contains("flew to the foul blue well")
    player.leave_verdict()
    expect player.screen.contains("Grip {grip}")
    player.expect_refused("ship", too_hoarse("ship"))
    player.erase_line()
  }
}

test "he stays hoarse through a side trip and a meal, and a side trip's word doesn't count" {
  var player = on_seed_5()
  player.fly_to(:leg(2))
  player.finish_leg("brook")
  player.expect_refused("brook", too_hoarse("brook"))
  player.erase_line()
  player.fly(with_clear(:duck, :k))
  expect player.screen.contains("Leg 3 of 12") and player.screen.contains("Berries 1  Grip 7")

  player.expect_refused("brook", too_hoarse("brook"))
  player.erase_line()
  player.say("duck")
  expect player.screen.contains("flew to the wet green rock") and player.screen.contains("Grip 5")
  player.leave_verdict()

  player.finish_leg("steer")
  player.press("e{tab}")
  expect player.screen.contains("Leg 4 of 12") and player.screen.contains("Berries 0  Grip 7")
  player.expect_refused("steer", too_hoarse("steer"))
}

test "a word comes back once he has finished another leg" {
  var player = on_seed_5()
  player.finish_leg("rose")
  player.expect_refused("rose", too_hoarse("rose"))
  player.erase_line()
  player.fly_to(:leg(4))
  player.say("rose")
  expect player.screen.contains("Leg 4 of 12") and player.screen.contains("Right on course")
}

test "a new journey starts with no hoarse word" {
  var player = on_seed_5()
  player.fly_to(:leg(12))
  player.finish_leg("pond pool")
  expect player.screen.contains("Home!")
  player.press(tab)
  player.say("pond")
  expect player.screen.contains("seed 6") and player.screen.contains("out came “gumg”")
  expect player.screen.contains("flew to the wet red boat")
}

// Hints

// Seed 1's last leg was laid out for "wet jade".
fn too_hoarse_for_planned_way() -> Player {
  var player = Player.new(1)
  player.fly_to(:leg(11))
  player.finish_leg("jade bell")
  player.press(tab)
  expect player.app.journey.leg().planned_way.words == [:wet, :jade]
  player
}

test "the words that would have been free are ones that he wasn't too hoarse for" {
  var player = too_hoarse_for_planned_way(), other = player.fork()
  player.say("pond damp{right}")
  expect player.screen.contains("“pond damp” would have been free")
  other.say("pond damp")
  expect other.screen.contains("Right on course") and other.screen.contains("Grip 8")
}

test "so are the words that would have saved him from a fall" {
  var player = too_hoarse_for_planned_way()
  for _ in 0..4 { player.fly("lake") }
  expect player.screen.contains("“pond damp” would have done it")
}

test "so is the word that would have won a berry, in the verdict and in the ending" {
  var player = on_seed_5()
  player.fly_to(:leg(11))
  for _ in 0..3 { player.fly("goat") }
  player.finish_leg("hot rose")
  expect player.screen.contains("Grip 2")
  expect player.app.journey.place is :side_trip(trip) and trip.planned_way.words == [:hot]

  hint = "“dry” with its “d” clear would have won the berry."
  player.say("dry")
  expect player.screen.contains(hint)
  player.leave_verdict()
  expect player.screen.contains("He let go") and player.screen.contains(hint)
}
