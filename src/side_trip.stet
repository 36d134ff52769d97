// A side trip: a landscape whose berry can only be reached with a clear sound.
import ./landmark { Landmark }
import ./landscape { Landscape }
import ./speech { Phrase, Spot }
import ./word { Word }

// How many words he has the breath for.
pub const breath = 1

pub type SideTrip {
  pub readonly landscape: Landscape,
  // The way that it was laid out with. There may be others.
  pub readonly planned_way: Phrase,
}
  // No word in the vocabulary gets there with his mouth shut.
  claim every word: Word { not @landscape.is_solved_by(Phrase { words: [word] }) }
  claim is_clear_description(@planned_way, @landscape.target)
    and @landscape.is_solved_by(@planned_way)
  claim @landscape.has_no_look_alike()

// Whether it's one of the landmark's own words, with one sound clear.
pub spec fn is_clear_description(phrase: Phrase, landmark: Landmark) -> Bool {
  phrase.words is [word] and landmark.words().has(word) and phrase.clear is not none
}

// Each of the landmark's words with each of its sounds clear, whether or not that gets there.
pub fn clear_descriptions(landmark: Landmark) -> List<Phrase> {
  claim every phrase: Phrase { result.has(phrase) == is_clear_description(phrase, landmark) }

  var phrases = List<Phrase>()
  words = landmark.words()
  for at, word in words {
    invariant every phrase in phrases { is_clear_description(phrase, landmark) }
    invariant every phrase: Phrase {
      if is_clear_description(phrase, landmark) and words[..at].has(phrase.words[0]) {
        phrases.has(phrase)
      }
    }

    spec earlier = phrases
    for sound in 0..word.sounds.size {
      invariant every phrase: Phrase {
        if earlier.has(phrase)
            or (phrase.words == [word] and phrase.clear is some(spot) and spot.sound < sound) {
          phrases.has(phrase)
        }
      }

      phrases.push(Phrase { words: [word], clear: Spot { word: 0, sound } })
    }
  }

  phrases
}

// Returns none if the landscape can be solved with his mouth shut, or can't with a clear sound.
pub fn SideTrip.of(landscape: Landscape) -> SideTrip? {
  claim if result is some(trip) { trip.landscape == landscape }

  prove every word: Word { Word.all.has(word) }
  if Word.all.any(word => landscape.is_solved_by(Phrase { words: [word] })) { return none }
  planned_way =
    try clear_descriptions(landscape.target).first_where(phrase => landscape.is_solved_by(phrase))
  SideTrip { landscape, planned_way }
}

// Whether it wins the berry with one of the target's own words.
pub spec fn SideTrip.is_way(self, phrase: Phrase) -> Bool {
  is_clear_description(phrase, @landscape.target) and @landscape.is_solved_by(phrase)
}

pub fn SideTrip.ways(self) -> List<Phrase> {
  claim every phrase: Phrase { result.has(phrase) == @is_way(phrase) }

  clear_descriptions(@landscape.target).filter(phrase => @landscape.is_solved_by(phrase))
}
