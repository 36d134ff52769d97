fn App.type_in(edit self, keys: Str) {
  for char in keys.chars {
    key: Key = match char {
      '\r' => :enter
      '\t' => :tab
      '>' => :right
      '#' => :backspace
      else => :char(char)
    }

    @press(key, 0s)
  }
}

fn after(keys: Str) -> App {
  var app = App.new(1)
  app.type_in("\r{keys}")  // The first key puts the rules away.
  app
}

test "a refused direction can be mended, and what's said is the mended line" {
  var app = after("Shop\r")
  expect app.current.complaint == :unknown_word("shop") and app.current.draft.text == "shop"
  app.type_in("##ip>>\r")
  expect app.current.complaint is none
  expect app.current.stage is :flight(turn, 8, 0)
    and turn.phrase.words == [:ship]
    and turn.phrase.mumble().spelling() == "shIg"
}

test "what's typed in a flight, at a verdict or over the rules isn't said" {
  app = after("boat\rred\rred\r?xship\r")
  expect app.current.stage is :flight(turn, 6, 0) and turn.phrase.words == [:ship]
}

test "a flight lasts as long, however long he took to type" {
  var app = after("ship")
  for _ in 0..100 { app.tick(0s) }
  app.press(:enter, 0s)
  for _ in 0..flight_beats { app.tick(0s) }
  expect app.current.stage is :flight(_, _, _)
  app.tick(0s)
  expect app.current.stage is :verdict(_, _)
}

test "the seed picks the landscapes, and the next journey has the next seed's" {
  expect after("").journey.legs == route.plan(1)
  expect after("boat\r\r\r".repeat(4) + "\t").journey.legs == route.plan(2)
}

test "Esc doesn't ask once the journey is over" {
  var app = after("boat\r\r\r".repeat(4))
  app.press(:escape, 0s)
  expect app.has_quit
}
