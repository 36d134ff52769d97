import ./speech { Spot }

const boat = Phrase { words: [:boat] }
const clear_boat = Phrase { words: [:boat], clear: Spot { word: 0, sound: 0 } }
const clear_ship = Phrase { ..clear_boat, words: [:ship] }

// The same boat and goat, over and over.
fn boats() -> Journey {
  Journey.new(List.filled(12, route.plan(1)[0]), route.plan_side_trips(1))
}

// Two words for the boat take turns, so that he's never too hoarse.
fn ship_or_punt(journey: Journey) -> Phrase {
  Phrase { words: [if journey.legs_done % 2 == 0 { :ship } else { :punt }] }
}

test "the open ways get him home with all of his grip" {
  seed = each(0..5)
  var journey = Journey.new(route.plan(seed), route.plan_side_trips(seed))
  for _ in 0..12 {
    journey.fly_on()
    expect journey.say(journey.open_way()).is_right
  }

  expect journey.status() == :home and journey.grip == 8
}

test "the same wrong words give the same wrong turn, until he falls" {
  var journey = boats()
  for grip in [6, 4, 2, 0] {
    turn = journey.say(boat)
    expect journey.leg().landscape.view()[turn.destination].thing == :goat and not turn.is_right
    expect journey.grip == grip and journey.legs_done == 0
  }

  expect journey.status() == :fallen
}

test "a clear sound costs grip, and he won't spend the last of it" {
  var journey = boats()
  for grip in reverse 1..8 {
    phrase = if grip % 2 == 0 { clear_boat } else { clear_ship }
    expect journey.say(phrase).is_right and journey.grip == grip
    journey.fly_on()
  }

  expect journey.say(clear_boat) fails :last_grip
  expect journey.say(ship_or_punt(journey)).is_right and journey.grip == 1
  expect not journey.say(boat).is_right and journey.status() == :fallen
}

test "a clear sound that doesn't help is still paid for" {
  var journey = boats()
  expect not journey.say(Phrase { words: [:boat], clear: Spot { word: 0, sound: 1 } }).is_right
  expect journey.grip == 5
}

test "too few or too many words are refused, for free" {
  var journey = boats()
  expect journey.say(Phrase { words: [] }) fails :silent
  expect journey.say(Phrase { words: [:red, :ship] }) fails :out_of_breath
  expect journey.grip == 8 and journey.legs_done == 0
}

test "the side trips come in order, after legs 2, 4, 5, 7, 8, 10 and 11, and each gives a berry" {
  var journey = boats(), legs_before = List<Size>()
  while journey.status() is :flying {
    if journey.place is :camp { journey.fly_on() }
    _ = journey.say(ship_or_punt(journey))
    if journey.place is :side_trip(trip) {
      expect trip == journey.side_trips[legs_before.size]
      expect journey.say(trip.planned_way).is_right and journey.place is :leg
      legs_before.push(journey.legs_done)
    }

    expect journey.berries == legs_before.size and journey.grip == 8 - legs_before.size
  }

  expect legs_before == [2, 4, 5, 7, 8, 10, 11] and journey.status() == :home
}

test "with 1 grip he misses every side trip" {
  var journey = boats(), missed_after = List<Size>()
  for phrase in [boat, boat, Phrase { words: [:boat], clear: Spot { word: 0, sound: 1 } }] {
    _ = journey.say(phrase)
  }

  for _ in 0..12 {
    if journey.say(ship_or_punt(journey)).misses_side_trip { missed_after.push(journey.legs_done) }
    expect journey.place is :leg and journey.grip == 1
  }

  expect missed_after == [2, 4, 5, 7, 8, 10, 11] and journey.status() == :home
}

test "whichever way he finishes a leg, he can win its side trip and finish the next leg" {
  seed = each(7, 10, 21, 54)  // On each of these, some way on needs a hoarse word.
  var journey = Journey.new(route.plan(seed), route.plan_side_trips(seed))
  for _ in 0..11 {
    for way in journey.leg().ways() {
      var next = copy journey
      _ = next.say(way) catch :hoarse(_) { continue }
      if next.place is :side_trip(_) {
        expect next.say(next.open_way()).is_right and next.berries == 1
      }

      grip = next.grip
      expect next.say(next.open_way()).is_right and next.grip == grip
    }

    expect journey.say(journey.open_way()).is_right
    journey.fly_on()
  }
}
