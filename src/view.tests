// How the screen is laid out. The tests of what's played on it are in play/.
import ./play/player { Player, backspace, enter, right }

test "the game waits while the window is too small" {
  var player = Player.new()
  player.session.resize(each((79, 24), (80, 23), (20, 5)))
  player.press("boat{enter}")
  expect player.screen.contains("enlarge")
  player.session.resize((120, 40))
  player.redraw()
  expect player.screen.contains("Send the geese") and player.screen.contains("Grip 8")
}

test "whatever is typed, the whole line is in sight, with room for the cursor" (
  runs: [(u8, u8); 6],
) {
  pieces = ["a", "Z", "ship ", " ", "7", "é", backspace, right]
  var player = Player.new()
  for (piece, count) in runs {
    player.press(pieces[piece % pieces.size].repeat(count % 100))
    expect player.line_shown() == player.app.draft.text.trim()
    expect draft_column + player.app.draft.text.size < width
  }
}
