import ./landmark { Landmark }
import ./route
import ./side_trip { SideTrip }
import ./speech { Spot }

const side_trips: List<SideTrip> = route.plan_side_trips(1)

test "a verdict fits its four rows of the screen" (
  words: [Word; 2],
  target: Landmark,
  decoy: Landmark,
  is_mouth_open: Bool,
) {
  var leg = Leg.new(target, target.words().last_items(2))
  _ = leg.add_decoy(decoy)
  var journey = Journey.new(List.filled(12, leg), side_trips)
  clear: Spot? = if is_mouth_open { Spot { word: 0, sound: 0 } } else { none }
  turn = journey.say(Phrase { words, clear })
  for grip_left in [journey.grip, 0] {
    lines = verdict(leg, turn, grip_left).lines
    expect lines.size <= 4 and lines.all(line => line.char_count() <= 77)
  }
}

test "a side trip's verdict fits too, whatever he says" {
  trip = each(side_trips)
  leg = Leg.new(trip.landscape.target, trip.planned_way.words)
  for word in Word.all {
    for sound in 0..word.sounds.size {
      phrase = Phrase { words: [word], clear: Spot { word: 0, sound } }
      turn = Turn {
        leg_index: 2,
        place: :side_trip(copy trip),
        phrase,
        destination: trip.landscape.destination(phrase),
        is_right: trip.landscape.is_solved_by(phrase),
        open_way: phrase,  // Any word and sound may turn up in a hint.
      }

      lines = verdict(leg, turn, 0).lines
      expect lines.size <= 4 and lines.all(line => line.char_count() <= 77)
    }
  }
}

test "no two of a word's sounds go by the same name" {
  word = each(Word.all)
  expect Set.of(List.filled_by(word.sounds.size, at => sound_name(word, at))).size
    == word.sounds.size
}

expect List.filled_by(4, at => sound_name(:tent, at)) == ["first “t”", "“e”", "“n”", "second “t”"]
