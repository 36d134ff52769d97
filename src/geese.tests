import ./speech { Phrase, Spot }

const goat = Landmark { condition: :calm, color: :white, thing: :goat }
const red_boat = Landmark { condition: :cold, color: :red, thing: :boat }

fn say(words: [Word], clear: Spot? = none) -> Mumble { Phrase { words, clear }.mumble() }

test "boat sounds like goat, so the geese take whichever is nearer" {
  expect choose(say([:boat]), [goat, red_boat]) == 0
  expect choose(say([:boat]), [red_boat, goat]) == 0
}

test "a safer synonym gets past the goat" { expect choose(say([:ship]), [goat, red_boat]) == 1 }

test "a clear sound helps only where the words differ" {
  expect choose(say([:boat], Spot { word: 0, sound: 0 }), [goat, red_boat]) == 1
  expect choose(say([:boat], Spot { word: 0, sound: 2 }), [goat, red_boat]) == 0
}

test "two words can do what neither does alone" {
  // Red sounds like wet, and boat like goat, but only one landmark fits both.
  wet_dog = Landmark { condition: :wet, color: :blue, thing: :dog }
  view = [wet_dog, goat, red_boat]
  expect choose(say([:red]), view) == 0
  expect choose(say([:boat]), view) == 1
  expect choose(say([:red, :boat]), view) == 2
}

test "a word that fits nothing leads to the closest thing" {
  expect mismatch(say([:frog]), goat) == 2 and mismatch(say([:frog]), red_boat) == 2
  expect closest_word(say([:slab]).words[0], red_boat) == :red
  expect choose(say([:slab]), [goat, red_boat]) == 1
}

// The textbook table of edit distances, to compare with the recursion and its shortcut.
fn edit_distance(heard: [Noise], sounds: [Sound]) -> Int {
  var row = List.filled_by(sounds.size + 1, at => Int(at))
  for noise in heard {
    var next: List<Int> = [row[0] + 1]
    for at, sound in sounds {
      is_same = noise == :clear(sound) or noise == :blurred(sound.blur)
      next.push(min(row[at] + if is_same { 0 } else { 1 }, min(row[at + 1], next[at]) + 1))
    }

    row = next
  }

  row[sounds.size]
}

test "sounds are counted as in the textbook, for all pairs of words and any clear sound" {
  for said in Word.all {
    for sound in 0..=said.sounds.size {
      clear: Spot? = if sound < said.sounds.size { Spot { word: 0, sound } } else { none }
      heard = say([said], clear).words[0]
      for word in Word.all {
        expect sounds_off(heard, word.sounds) == edit_distance(heard, word.sounds)
      }
    }
  }
}

test "a mismatch adds up the closest fit for each word" (words: [Word; 2], landmark: Landmark) {
  mumble = say(words)
  fits = mumble.words.map(heard => landmark.words().map(word => edit_distance(heard, word.sounds)))
  expect mismatch(mumble, landmark) == fits.sum(distances => distances.sorted()[0])
}
