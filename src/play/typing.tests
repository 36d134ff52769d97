// What's typed, how it's shown, and which lines he refuses.
import ../speech { Phrase }
import ../word { Word }
import ./player { Player, backspace, on_seed_5, right }

test "the mumble is shown as he types, but not where it would lead" {
  var player = Player.new()
  player.press("boat")
  expect player.screen.contains("Send the geese to the wet red boat, in 1 word")
  expect player.screen.contains("b oh t") and player.screen.contains("“goog”")
  expect not player.screen.contains("fits")
}

test "each word that's typed at the terminal is the word that's said" {
  start = Player.new()
  for word in Word.all {
    var player = start.fork()
    mumble = Phrase { words: [word] }.mumble().spelling()
    player.press("{word.name.upper_ascii()}x{backspace}")
    expect player.screen.contains("“{mumble}”")
    player.say()
    expect player.screen.contains("He meant “{word.name}”, and out came “{mumble}”.")
  }
}

test "a mistake in typing is explained, and costs nothing" {
  (keys, complaint) = each(
    ("", "Type a word first"),
    ("baot", "doesn't know “baot”"),
    ("boat{right} x", "doesn't know “x”"),
    ("red ship{right}", "hasn't the breath"),
  )
  var player = Player.new()
  player.expect_refused(keys, complaint)
  expect player.screen.contains("Grip 8") and player.screen.contains("Leg 1 of")
}

test "a typing mistake can be mended where Backspace sends Ctrl-H" {
  ctrl_h = "\x08"
  var player = Player.new()
  player.say("shop{ctrl_h}{ctrl_h}ip")
  expect player.screen.contains("He meant “ship”")
}

test "the line stops at 64 characters, and what's typed past them is gone" {
  var player = on_seed_5()
  player.press("ship " + "a".repeat(100))
  expect player.line_shown() == "ship " + "a".repeat(59)
  player.press(backspace.repeat(60))
  expect player.line_shown() == "ship"
  player.say()
  expect player.screen.contains("Right on course") and player.screen.contains("Grip 8")
}
