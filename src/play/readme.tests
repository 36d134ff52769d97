// The example of play in README.md.
import ./player { on_seed_5 }

const readme: Str = embed "../../README.md"

test "the README's first turn runs just as it's shown" {
  blocks = readme.split_text("```text\n").list()[1..].map(rest => "{rest.cut_text("```").0}")
  [typed, wrong_turn, right_turn] = blocks else panic("the example has three screens")

  var player = on_seed_5()
  player.press("boat")
  expect player.screen.contains(typed)
  player.take_off()
  player.watch_flight()
  expect player.screen.contains(wrong_turn)

  player.wait(1s)
  player.leave_verdict()
  player.take_off("ship")
  player.watch_flight()
  expect player.screen.contains(right_turn)
}
