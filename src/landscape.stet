// What's in view when the turtle gives a direction, and where that direction leads.
import ./geese
import ./landmark { Landmark }
import ./speech { Phrase }

pub data Landscape {
  target: Landmark,
  // The other landmarks, nearest first. All are nearer than the target, so a tie goes against him.
  decoys: List<Landmark>,
}

// Every visible landmark, nearest first.
pub fn Landscape.view(self) -> List<Landmark> {
  // The decoys keep their order, the target is the farthest, and there's nothing else.
  claim result.size == @decoys.size + 1
  claim every position, decoy in @decoys { result[position] == decoy }
  claim @target_position() == result.size - 1 and result[@target_position()] == @target

  @decoys + [@target]
}

pub fn Landscape.target_position(self) -> Size { @decoys.size }

// With this, no wrong turn is charged for something that looks just like the target.
pub spec fn Landscape.has_no_look_alike(self) -> Bool {
  every decoy in @decoys { decoy != @target }
}

// The position in the view that the geese fly to when he says this.
pub fn Landscape.destination(self, phrase: Phrase) -> Size uses nothing {
  claim result == geese.choose(phrase.mumble(), @view())
  claim result <= @target_position()

  // They reach the target just when it fits better than every decoy, so a tie is a wrong turn.
  claim (result == @target_position()) == every decoy in @decoys {
    geese.total_mismatch(phrase.mumble(), @target) < geese.total_mismatch(phrase.mumble(), decoy)
  }

  geese.choose(phrase.mumble(), @view())
}

pub fn Landscape.is_solved_by(self, phrase: Phrase) -> Bool {
  @destination(phrase) == @target_position()
}

// The geese can't tell two phrases apart if they're mumbled alike, whatever was meant.
pub proof fn only_the_mumble_counts(landscape: Landscape, said: Phrase, other: Phrase) {
  require said.mumble() == other.mumble()
  claim landscape.destination(said) == landscape.destination(other)
}
