// One leg of the journey: a landscape, and the landmark in it that the turtle has to reach.
import ./geese
import ./landmark { Landmark }
import ./landscape { Landscape }
import ./speech { Phrase }
import ./word { Word }

pub type Leg {
  pub readonly landscape: Landscape,
  // The way that it was laid out with. There may be others.
  pub readonly planned_way: Phrase,
}
  claim 1 <= @planned_way.words.size <= 2 and @planned_way.clear is none
  claim every word in @planned_way.words { @landscape.target.words().has(word) }
  claim every decoy in @landscape.decoys {
    tells_apart(@planned_way.words, @landscape.target, decoy)
  }
  claim @landscape.has_no_look_alike()

// Whether the words, said with his mouth shut, fit the target better than the decoy.
pub spec fn tells_apart(words: [Word], target: Landmark, decoy: Landmark) -> Bool {
  mumble = Phrase { words }.mumble()
  geese.total_mismatch(mumble, target) < geese.total_mismatch(mumble, decoy)
}

// Starts with the target alone in the landscape, and these words as the planned way.
pub fn Leg.new(target: Landmark, words: [Word]) -> Leg {
  require 1 <= words.size <= 2, words.all(word => target.words().has(word))
  claim result.landscape.target == target
    and result.planned_way == Phrase { words }
    and result.landscape.decoys.is_empty()

  Leg { landscape: Landscape { target, decoys: [] }, planned_way: Phrase { words } }
}

// Puts the decoy beyond the others. Returns false, and changes nothing, if the planned way would no
// longer get there.
pub fn Leg.add_decoy(edit self, decoy: Landmark) -> Bool {
  claim result == tells_apart(@planned_way.words, @landscape.target, decoy)
  claim @landscape.decoys
    == if result { old @landscape.decoys + [decoy] } else { old @landscape.decoys }
  claim @landscape.target == old @landscape.target and @planned_way == old @planned_way

  mumble = @planned_way.mumble()
  if geese.mismatch(mumble, decoy) <= geese.mismatch(mumble, @landscape.target) { return false }
  @landscape.decoys.push(decoy)
  true
}

// How many words he has the breath for.
pub fn Leg.breath(self) -> Size { @planned_way.words.size }

// Whether it's a true description that he has the breath for, and gets there with his mouth shut.
pub spec fn Leg.is_way(self, phrase: Phrase) -> Bool {
  is_description(phrase, @landscape.target, @planned_way.words.size)
    and every decoy in @landscape.decoys { tells_apart(phrase.words, @landscape.target, decoy) }
}

spec fn is_description(phrase: Phrase, landmark: Landmark, breath: Int) -> Bool {
  phrase.clear is none
    and 1 <= phrase.words.size <= breath
    and every word in phrase.words { landmark.words().has(word) }
}

pub fn Leg.ways(self) -> List<Phrase> {
  claim every phrase: Phrase { result.has(phrase) == @is_way(phrase) }

  descriptions(@landscape.target, @breath()).filter(phrase => @landscape.is_solved_by(phrase))
}

fn descriptions(landmark: Landmark, breath: Size) -> List<Phrase> {
  proved require 1 <= breath <= 2
  claim every phrase: Phrase {
    result.has(phrase) == is_description(phrase, landmark, breath)
  }

  words = landmark.words()
  var phrases = List<Phrase>()
  for at, first in words {
    invariant every phrase: Phrase {
      phrases.has(phrase)
        == (is_description(phrase, landmark, breath) and words[..at].has(phrase.words[0]))
    }

    phrases.push(Phrase { words: [first] })
    if breath == 2 {
      phrases += words.map(second => Phrase { words: [first, second] })
    }
  }

  phrases
}
