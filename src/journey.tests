import ./route
import ./speech { Spot }

const boat = Phrase { words: [:boat] }
const clear_boat = Phrase { words: [:boat], clear: Spot { word: 0, sound: 0 } }

// The same boat and goat, over and over.
fn boats(count: Size) -> Journey { Journey.new(List.filled(count, route.plan(1)[0])) }

test "the safe words get him home with all of his grip" {
  var journey = Journey.new(route.plan(each(0..5)))
  for _ in 0..12 {
    expect journey.say(Phrase { words: journey.leg().safe_words }).is_right
  }

  expect journey.status() == :home and journey.grip == 8
}

test "the same wrong words give the same wrong turn, until he falls" {
  var journey = boats(2)
  for grip in [6, 4, 2, 0] {
    turn = journey.say(boat)
    expect journey.leg().landscape.view()[turn.destination].thing == :goat and not turn.is_right
    expect journey.grip == grip and journey.legs_done == 0
  }

  expect journey.status() == :fallen
}

test "a clear sound costs grip, and he won't spend the last of it" {
  var journey = boats(9)
  for grip in reverse 1..8 {
    expect journey.say(clear_boat).is_right and journey.grip == grip
  }

  expect journey.say(clear_boat) fails :last_grip
  expect journey.say(Phrase { words: [:ship] }).is_right and journey.grip == 1
  expect not journey.say(boat).is_right and journey.status() == :fallen
}

test "a clear sound that doesn't help is still paid for" {
  var journey = boats(1)
  expect not journey.say(Phrase { words: [:boat], clear: Spot { word: 0, sound: 1 } }).is_right
  expect journey.grip == 5
}

test "too few or too many words are refused, for free" {
  var journey = boats(1)
  expect journey.say(Phrase { words: [] }) fails :silent
  expect journey.say(Phrase { words: [:red, :ship] }) fails :out_of_breath
  expect journey.grip == 8 and journey.legs_done == 0
}
