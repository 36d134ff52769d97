// A side trip: a landscape whose berry can only be reached with a clear sound.
import ./landmark { Landmark }
import ./landscape { Landscape }
import ./speech { Phrase, Spot }
import ./word { Word }

// How many words he has the breath for.
pub const breath = 1

pub type SideTrip {
  pub readonly landscape: Landscape,
  // One way to win it. There may be others.
  pub readonly answer: Phrase,
}
  // No word in the vocabulary gets there with his mouth shut.
  claim every word: Word { not @landscape.is_solved_by(Phrase { words: [word] }) }
  claim is_clear_way(@answer, @landscape.target) and @landscape.is_solved_by(@answer)
  claim @landscape.has_no_look_alike()

// Whether it's one of the landmark's own words, with one sound clear.
pub spec fn is_clear_way(phrase: Phrase, landmark: Landmark) -> Bool {
  phrase.words is [word] and landmark.words().has(word) and phrase.clear is not none
}

// Every way to pick one of the landmark's words and one clear sound.
pub fn clear_ways(landmark: Landmark) -> List<Phrase> {
  claim every phrase: Phrase { result.has(phrase) == is_clear_way(phrase, landmark) }

  var ways = List<Phrase>()
  words = landmark.words()
  for at, word in words {
    invariant every phrase in ways { is_clear_way(phrase, landmark) }
    invariant every phrase: Phrase {
      if is_clear_way(phrase, landmark) and words[..at].has(phrase.words[0]) { ways.has(phrase) }
    }

    spec earlier = ways
    for sound in 0..word.sounds.size {
      invariant every phrase: Phrase {
        if earlier.has(phrase)
            or (phrase.words == [word] and phrase.clear is some(spot) and spot.sound < sound) {
          ways.has(phrase)
        }
      }

      ways.push(Phrase { words: [word], clear: Spot { word: 0, sound } })
    }
  }

  ways
}

// Returns none if the landscape can be solved with his mouth shut, or can't with a clear sound.
pub fn SideTrip.of(landscape: Landscape) -> SideTrip? {
  claim if result is some(trip) { trip.landscape == landscape }

  prove every word: Word { Word.all.has(word) }
  if Word.all.any(word => landscape.is_solved_by(Phrase { words: [word] })) { return none }
  answer = try clear_ways(landscape.target).first_where(way => landscape.is_solved_by(way))
  SideTrip { landscape, answer }
}

// Whether it wins the berry with one of the target's own words.
pub spec fn SideTrip.is_way(self, phrase: Phrase) -> Bool {
  is_clear_way(phrase, @landscape.target) and @landscape.is_solved_by(phrase)
}

pub fn SideTrip.ways(self) -> List<Phrase> {
  claim every phrase: Phrase { result.has(phrase) == @is_way(phrase) }

  clear_ways(@landscape.target).filter(phrase => @landscape.is_solved_by(phrase))
}
