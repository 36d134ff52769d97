// Camps: when the geese land, what he can eat, and how he leaves.
import ./player { Player, backspace, enter, escape, on_seed_5, right, tab }

// He sets out from leg 1 with this much grip, and spends 1 of it on the first berry.
fn at_first_camp(grip_on_leg_1: Size = 8) -> Player {
  var player = on_seed_5()
  player.turn_wrong_until(grip_on_leg_1)
  player.fly_to(:camp_after(3), wins_berries: true)
  player
}

test "at a camp, e eats a berry, and only Tab flies on" {
  var player = at_first_camp()
  camp = player.screen
  expect camp.contains("Camp") and camp.contains("Berries 1  Grip 7")
  expect camp.contains("e eat a berry   Tab fly on   ? rules   Esc quit")
  expect camp.contains("=xXXXx=") and not camp.contains("»")
  player.press("{enter}{enter}ship {right}{backspace}{enter}")
  expect player.screen == camp

  player.press(each("e", "E"))
  expect player.screen.contains("Camp") and player.screen.contains("Berries 0  Grip 8")
  player.wait(2s)
  expect player.screen.contains("Camp")
  player.press(tab)
  expect player.screen.contains("Leg 4 of 12") and player.screen.contains("Berries 0  Grip 8")
  expect player.app.current.draft.text == ""
}

test "with no berry he can't eat, and the camp says so" {
  var player = at_first_camp(grip_on_leg_1: 6)
  expect player.screen.contains("Berries 1  Grip 5")
  player.press("e")
  expect player.screen.contains("Berries 0  Grip 7") and not player.screen.contains("no berry")
  player.press("e")
  expect player.screen.contains("Berries 0  Grip 7") and player.screen.contains("no berry")
  player.press(tab)
  expect not player.screen.contains("no berry")
}

test "with no berry and full grip, it's the berry that he complains of" {
  var player = at_first_camp()
  player.press("e")
  expect player.screen.contains("Berries 0  Grip 8")
  player.press("e")
  expect player.screen.contains("He has no berry left to eat.")
  expect not player.screen.contains("already full")
}

test "he won't eat with 8 grip, doesn't land with it, and scores only the berries that are left" {
  var player = at_first_camp()
  player.press(tab)
  player.fly_to(:camp_after(6), wins_berries: true)
  for (berries, grip, is_refused) in [(2, 7, false), (1, 8, false), (1, 8, true)] {
    player.press("e")
    expect player.screen.contains("Berries {berries}  Grip {grip}")
    expect player.screen.contains("grip is already full") == is_refused
  }

  player.press(tab)
  player.fly_to(:home)
  expect player.screen.contains("8 of 8 grip") and player.screen.contains("1 of 7 berries")
  expect player.screen.contains("Not one slip.")
}

test "if he passes up every side trip, there's no camp and no berry" {
  var player = on_seed_5()
  player.fly_to(:home)
  expect player.screen.contains("8 of 8 grip") and player.screen.contains("0 of 7 berries")
  expect player.screen.contains("Not one slip.")
}

test "he can't eat or fly on until the geese have landed" {
  var player = on_seed_5()
  player.fly_to(:leg(3), wins_berries: true)
  player.take_off("steer")
  player.press("e{tab}")
  player.skip_flight()
  player.press("e{tab}")
  player.leave_verdict()
  expect player.screen.contains("Camp") and player.screen.contains("Berries 1  Grip 7")
}

test "? and Esc work at a camp, and the key that puts them away does nothing else" {
  var player = at_first_camp()
  camp = player.screen
  (cover_key, words) = each(("?", "Press any key"), (escape, "Give up"))
  player.press(cover_key)
  expect player.screen.contains(words)
  player.press(each("e", tab))
  expect player.screen == camp
}
