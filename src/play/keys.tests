// The keys that work anywhere, those that do nothing, and how terminals differ.
import extra/tui
import ../story
import ./player {
  Player, backspace, beat_length, enter, escape, keys_for, left, right, tab, with_clear,
}

test "the rules can be read in full, without losing what was typed" {
  var player = Player.new()
  player.press("boat?")
  expect story.rules.lines().all(line => player.screen.contains(line))
  for topic in ["Every leg has a word", "too hoarse", "voice back", "side trip", "camp"] {
    expect player.screen.contains(topic)
  }

  player.press("x")
  expect player.screen.contains("“goog”")
}

test "Esc asks before it ends a journey" {
  var player = Player.new()
  player.press(escape)
  expect player.screen.contains("Give up")
  player.press("n")
  expect not player.screen.contains("Give up") and not player.session.has_quit()
  player.press(escape)
  player.press("y")
  expect player.session.has_quit()
}

// Terminals disagree about these keys. The bytes are from terminfo's kbs, kent, kcub1 and kcuf1,
// and from what Return sends with and without newline mode.
fn encodings(key: tui.Key) -> List<Text> {
  match key {
    :backspace => ["\x7f", "\x08"]
    :enter => ["\r", "\r\n", "\x1bOM"]
    :left => ["\x1b[D", "\x1bOD"]
    :right => ["\x1b[C", "\x1bOC"]
    else => panic("every terminal sends the game's other keys alike")
  }
}

type Screen = typing | rules | quit_question | flight | verdict | ending

fn looking_at(screen: Screen) -> Player {
  var player = Player.new()
  match screen {
    :typing => player.press(with_clear(:boat, :b))
    :rules => player.press("boat?")
    :quit_question => player.press("boat{escape}")
    :flight => player.take_off("boat")
    :verdict => player.say("boat")
    :ending => player.turn_wrong_until(grip: 0)
  }

  player
}

test "a key does the same on every terminal, wherever it's pressed" {
  key = each(tui.Key.backspace, :enter, :left, :right)
  var player = looking_at(each(Screen.all))
  var expected = copy player.app
  expected.press(key, 0s)
  player.press(each(encodings(key)))
  expect player.screen == Player.of(expected).screen
}

test "other keys, chords and pastes neither change the line nor say it" {
  var player = Player.new()
  player.press(with_clear(:boat, :b))
  before = copy player.app
  player.session.send_event(
    each(
      tui.Event.paste("ship{enter}"),
      :key(:enter, :alt),
      :key(:char('s'), :ctrl),
      :key(:backspace, :alt),
      :key(:right, :shift),
      :key(:tab, :plain),
      :key(:delete, :plain),
      :focus_lost,
    )
  )
  player.redraw()
  expect player.screen.contains("“Boog”")
  expect player.app.current.draft == before.current.draft and player.app.journey == before.journey
}

type Move = planned_way | other_word(u8) | keys(u8) | wait

test "whatever is pressed, only words, eating and Tab change his grip or his place" (
  moves: [Move; 40],
) {
  whole_turn = enter.repeat(3)  // This says the line, skips the flight and leaves the verdict.
  keys = [enter, tab, whole_turn, right, left, backspace, " ", "?", escape, "é", "z".repeat(90)]
  var player = Player.new()
  for move in moves {
    before = copy player.app.journey
    leg = before.legs[min(before.legs_done, 11)]
    pressed: Text = match move {
      :planned_way => keys_for(leg.planned_way) + whole_turn
      :other_word(at) => leg.landscape.target.words()[at % leg.landscape.target.words().size].name
      :keys(at) => keys[at % keys.size]
      :wait => ""
    }

    meals = if player.app.current.stage is :camp { pressed.count("e") } else { 0 }
    restarts = pressed == tab and player.app.current.stage is :ending and player.app.cover is none
    seed = player.app.seed
    player.session.advance(beat_length)
    player.press(pressed)
    expect player.screen.contains("Grip") or player.screen.contains("Press any key")
    expect player.app.seed == if restarts { seed + 1 } else { seed }
    if restarts {
      expect player.screen.contains("Leg 1 of 12") and player.screen.contains("Berries 0  Grip 8")
    } else if not pressed.contains(enter) {
      eaten = before.berries - player.app.journey.berries
      expect 0 <= eaten <= meals and player.app.journey.grip == min(before.grip + 2 * eaten, 8)
      expect player.app.journey.legs_done == before.legs_done
      expect player.app.journey.place == before.place or pressed == tab
    }
  }
}
