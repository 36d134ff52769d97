// One leg of the journey: a landscape, and the landmark in it that the turtle has to reach.
import ./geese
import ./landmark { Landmark }
import ./speech { Phrase }
import ./word { Word }

pub type Leg {
  pub readonly target: Landmark,
  // The other landmarks, nearest first. All are nearer than the target, so a tie goes against him.
  pub readonly decoys: List<Landmark>,
  // One description that works with his mouth shut. There may be others.
  pub readonly safe_words: List<Word>,
}
  claim @safe_words.size > 0 and every word in @safe_words { @target.words().has(word) }
  claim every decoy in @decoys { tells_apart(@safe_words, @target, decoy) }

// Whether the words, said with his mouth shut, fit the target better than the decoy.
pub spec fn tells_apart(words: [Word], target: Landmark, decoy: Landmark) -> Bool {
  mumble = Phrase { words }.mumble()
  geese.total_mismatch(mumble, target) < geese.total_mismatch(mumble, decoy)
}

// Starts with the target alone in the landscape.
pub fn Leg.new(target: Landmark, safe_words: [Word]) -> Leg {
  require safe_words.size > 0, safe_words.all(word => target.words().has(word))
  claim result.target == target and result.safe_words == safe_words and result.decoys.is_empty()

  Leg { target, decoys: [], safe_words }
}

// Puts the decoy beyond the others. Returns false, and changes nothing, if the safe words would no
// longer work.
pub fn Leg.add_decoy(edit self, decoy: Landmark) -> Bool {
  claim result == tells_apart(@safe_words, @target, decoy)
  claim @decoys == if result { old @decoys + [decoy] } else { old @decoys }
  claim @target == old @target and @safe_words == old @safe_words

  mumble = Phrase { words: @safe_words }.mumble()
  if geese.mismatch(mumble, decoy) <= geese.mismatch(mumble, @target) { return false }
  @decoys.push(decoy)
  true
}

// How many words he has the breath for.
pub fn Leg.breath(self) -> Size { @safe_words.size }

// Every visible landmark, nearest first.
pub fn Leg.view(self) -> List<Landmark> {
  // The decoys keep their order, the target is the farthest, and there's nothing else.
  claim result.size == @decoys.size + 1
  claim every position, decoy in @decoys { result[position] == decoy }
  claim @target_position() == result.size - 1 and result[@target_position()] == @target

  // No wrong turn is charged for something that looks just like the target.
  claim every position, landmark in result {
    (landmark == @target) == (position == @target_position())
  }

  @decoys + [@target]
}

pub fn Leg.target_position(self) -> Size { @decoys.size }

// The position in the view that the geese fly to when he says this.
pub fn Leg.destination(self, phrase: Phrase) -> Size uses nothing {
  claim result == geese.choose(phrase.mumble(), @view())
  claim result <= @target_position()

  // They reach the target just when it fits better than every decoy, so a tie is a wrong turn.
  claim (result == @target_position()) == every decoy in @decoys {
    geese.total_mismatch(phrase.mumble(), @target) < geese.total_mismatch(phrase.mumble(), decoy)
  }

  claim if phrase.words == @safe_words and phrase.clear is none { result == @target_position() }

  geese.choose(phrase.mumble(), @view())
}

// The geese can't tell two phrases apart if they're mumbled alike, whatever was meant.
pub proof fn only_the_mumble_counts(leg: Leg, said: Phrase, other: Phrase) {
  require said.mumble() == other.mumble()
  claim leg.destination(said) == leg.destination(other)
}
