// How the screen is laid out. The tests of what's played on it are in play/.
import ./play/player { Player, backspace, enter, on_seed_5, right, with_clear }

// The top row

test "the top row names the country, and has a mark for each leg that he has reached" {
  var player = on_seed_5()
  for (first_leg, last_leg, country) in [
    (1, 3, "The Meadows"),
    (4, 6, "The Downs"),
    (7, 9, "The Moors"),
    (10, 12, "The Highlands"),
  ] {
    for leg in first_leg..=last_leg {
      player.fly_to(:leg(leg))
      expect player.top_row().contains(country)
      expect player.top_row().contains(" {"●".repeat(leg)}{"·".repeat(12 - leg)} ")
    }
  }
}

test "at a side trip or a camp, the top row marks just the legs that he has finished" {
  var player = on_seed_5()
  player.fly_to(:side_trip_after(2))
  for text in ["The Meadows", "Side trip", " ●●·········· "] {
    expect player.top_row().contains(text)
  }

  player.fly(with_clear(:duck, :k))
  player.fly_to(:camp_after(3))
  for text in ["The Downs", "Camp", " ●●●········· "] { expect player.top_row().contains(text) }
}

test "his grip is drawn as a bar, with a dot for each that he has lost" {
  var player = on_seed_5()
  player.say("kid")
  expect player.top_row().ends_with("Grip 6 █▌█▌█▌█▌█▌█▌· ·")
}

// The window

test "a larger window has the same picture in its middle" {
  var player = on_seed_5()
  var expected = "\n".repeat(8)
  for row in player.screen.lines() { expected.add("{" ".repeat(20)}{row}".trim_end() + "\n") }
  expected.add("\n".repeat(7))  // No line break follows the last of the 8 empty rows.

  player.session.resize((120, 40))
  player.redraw()
  expect player.screen == expected and player.screen.split('\n').count() == 40
}

test "the game waits while the window is too small" {
  var player = Player.new()
  player.session.resize(each((79, 24), (80, 23), (20, 5)))
  player.press("boat{enter}")
  expect player.screen.contains("enlarge")
  player.session.resize((120, 40))
  player.redraw()
  expect player.screen.contains("Send the geese") and player.screen.contains("Grip 8")
}

// The line

test "whatever is typed, the whole line is in sight, with room for the cursor" (
  runs: [(u8, u8); 6],
) {
  pieces = ["a", "Z", "ship ", " ", "7", "é", backspace, right]
  var player = Player.new()
  for (piece, count) in runs {
    player.press(pieces[piece % pieces.size].repeat(count % 100))
    expect player.line_shown() == player.app.current.draft.text.trim()
    expect draft_column + player.app.current.draft.text.size < width
  }
}
