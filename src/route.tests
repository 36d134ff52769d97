import codec
import sha256
import ./speech { Phrase, Spot }

fn reaches_target(words: [Word], leg: Leg) -> Bool {
  leg.landscape.view()[leg.landscape.destination(Phrase { words })] == leg.landscape.target
}

fn check_route(legs: [Leg]) {
  expect legs.size == 12
  expect legs[0].landscape.target.thing == :boat and legs[11].landscape.target.thing == :lake
  expect Set.of(legs.map(leg => leg.landscape.target.thing)).size == 12
  expect legs.map(leg => leg.landscape.view().size) == [3, 3, 3, 4, 4, 4, 5, 5, 5, 5, 5, 5]
  expect legs.map(leg => leg.breath()) == [1, 1, 1, 1, 1, 1, 1, 1, 1, 2, 2, 2]
  for leg in legs {
    words = leg.landscape.target.words()
    expect Set.of(leg.landscape.decoys.map(decoy => decoy.thing)).size == leg.landscape.decoys.size
    expect reaches_target(leg.planned_way.words, leg)
    expect not reaches_target([words[0]], leg)
    if leg.breath() == 2 { expect not words.any(word => reaches_target([word], leg)) }
  }
}

test "every leg can be solved, but not by its plain name or with breath to spare" {
  check_route(plan(each(0..40)))
}

test "any number is a seed" {
  check_route(plan(each(-1, Int.min_value(), Int.max_value())))
}

test "a generated seed gives a sound route" (seed: Int) { check_route(plan(seed)) }

test "a seed always gives the same journey, and another seed gives another" {
  views = plan(7).map(leg => leg.landscape.view())
  expect plan(7).map(leg => leg.landscape.view()) == views
  expect plan(8).map(leg => leg.landscape.view()) != views
}

// Players pass seeds on, so this digest should change only when journeys are meant to.
test "seeds keep their journeys, and words said with his mouth shut keep their results" {
  var record = ""
  for seed in 1..=20 {
    for leg in plan(seed) {
      record.add("{leg.landscape.view().map(landmark => landmark.name()).join(", ")}\n")
      record.add("{leg.planned_way.words.map(word => word.name).join(" ")}\n")
      for word in Word.all {
        phrase = Phrase { words: [word] }
        for landmark in leg.landscape.view() {
          record.add("{geese.mismatch(phrase.mumble(), landmark)} ")
        }

        record.add("{phrase.mumble().spelling()} {leg.landscape.destination(phrase)}\n")
      }
    }
  }

  expect codec.hex(sha256.sha256(record))
    == "afdf0002ae9b5b1f864de1813d55fa5bdbf0f6ede94f597b24ca16549c178ae2"
}

test "the quick test for words that get there agrees with the geese" {
  for leg in plan(9) {
    for first in leg.landscape.target.words() {
      for second in leg.landscape.target.words() {
        expect gets_there([first, second], leg.landscape) == reaches_target([first, second], leg)
      }
    }
  }
}

test "the search gives up when its attempts run out, and keeps any puzzle that it has found" {
  var rng = random.new(each(0..12))
  var same_rng = copy rng
  expect tricky_leg(edit rng, :bell, :moors, 0) is none

  draft = draft_leg(edit same_rng, :bell, :moors) else panic("these seeds find their decoys")
  expect tricky_leg(edit rng, :bell, :moors, 1) == if is_puzzle(draft) { some(draft) } else { none }
}

// This is what makes max_attempts enough. A new thing whose name sounds like no other fails here.
test "more than a third of the drafts are puzzles, for every target in every country" {
  (thing, country) = (each(Thing.all), each(Country.all))
  var rng = random.stream(Int(thing), Int(country)), puzzle_count = 0
  for _ in 0..30 {
    if draft_leg(edit rng, thing, country) is some(draft) and is_puzzle(draft) { puzzle_count += 1 }
    if puzzle_count > 10 { break }
  }

  expect puzzle_count > 10
}

// Counts the choices of a word and a clear sound that reach the target, and all that there are.
fn count_clear_ways(landscape: Landscape) -> (Int, Int) {
  var wins = 0, total = 0
  for word in landscape.target.words() {
    for sound in 0..word.sounds.size {
      mumble = Phrase { words: [word], clear: Spot { word: 0, sound } }.mumble()
      if geese.choose(mumble, landscape.view()) == landscape.decoys.size { wins += 1 }
      total += 1
    }
  }

  (wins, total)
}

fn check_side_trips(trips: [SideTrip]) {
  expect trips[0].landscape.view().map(landmark => landmark.name())
    == ["bright gold dog", "foul green hill", "cold white duck"]
  expect trips.map(trip => trip.landscape.view().size) == [3, 4, 4, 5, 5, 5, 5]
  expect Set.of(trips.map(trip => trip.landscape.target.thing)).size == 7
  for trip in trips[1..] {
    (wins, total) = count_clear_ways(trip.landscape)
    expect 1 <= wins <= total / 3
  }
}

test "the side trips start with the duck, mark different things, and are hard to guess" {
  check_side_trips(plan_side_trips(each(0..20)))
}

test "any number is a seed for side trips" {
  check_side_trips(plan_side_trips(each(-1, Int.min_value(), Int.max_value())))
}

test "a generated seed gives sound side trips" (seed: Int) {
  check_side_trips(plan_side_trips(seed))
}

test "a seed always gives the same side trips, and another seed gives others" {
  trips = plan_side_trips(7)
  expect plan_side_trips(7) == trips and plan_side_trips(8) != trips
}

test "seeds keep their side trips" {
  var record = ""
  for seed in 1..=20 {
    for trip in plan_side_trips(seed) {
      record.add("{trip.landscape.view().map(landmark => landmark.name()).join(", ")}\n")
    }
  }

  expect codec.hex(sha256.sha256(record))
    == "fbe686eca50e40eebdb6e983e1458cd4e682c0eebd26cf32ec2f6467fe389f82"
}

// This is what makes max_attempts enough for side trips.
test "more than a quarter of the drafts make a side trip, for every target and number of decoys" {
  (thing, country) = (each(Thing.all), each(Country.downs, :moors))
  var rng = random.stream(Int(thing), Int(country)), trip_count = 0
  for _ in 0..40 {
    if tricky_side_trip(edit rng, thing, country, 1) is not none { trip_count += 1 }
    if trip_count > 10 { break }
  }

  expect trip_count > 10
}
