// How the geese choose where to fly. They're given a mumble and a view, and never the words that
// were typed or the landmark that was meant.
import ./landmark { Landmark }
import ./sound { Noise, Sound }
import ./speech { Mumble }
import ./word { Word }

// The fewest sounds that have to be changed, added or dropped for `sounds` to pass for `heard`.
fn sounds_off(heard: [Noise], sounds: [Sound]) -> Int {
  claim 0 <= result <= max(heard.size, sounds.size)

  // A word fits perfectly just when every one of its sounds could be the one that was heard.
  claim (result == 0)
    == (heard.size == sounds.size and every at in 0..heard.size { heard[at].could_be(sounds[at]) })

  if heard.is_empty() or sounds.is_empty() { return max(heard.size, sounds.size) }
  changed = sounds_off(heard[1..], sounds[1..])
  if heard[0].could_be(sounds[0]) { return changed }
  1 + min(changed, min(sounds_off(heard[1..], sounds), sounds_off(heard, sounds[1..])))
}

// The landmark's word that the geese would take these noises for.
pub fn closest_word(heard: [Noise], landmark: Landmark) -> Word {
  landmark.words().min_by(word => sounds_off(heard, word.sounds))
    else panic("every landmark has words")
}

fn word_mismatch(heard: [Noise], landmark: Landmark) -> Int {
  sounds_off(heard, closest_word(heard, landmark).sounds)
}

pub spec fn total_mismatch(mumble: Mumble, landmark: Landmark) -> Int {
  mumble.words.sum(heard => word_mismatch(heard, landmark))
}

// How many sounds the whole mumble is from describing the landmark. 0 is a perfect match.
pub fn mismatch(mumble: Mumble, landmark: Landmark) -> Int {
  claim result == total_mismatch(mumble, landmark)

  mumble.words.sum(heard => word_mismatch(heard, landmark))
}

// Returns the position of the landmark that they fly to. `view` lists the nearest first.
pub fn choose(mumble: Mumble, view: [Landmark]) -> Size uses nothing {
  require not view.is_empty()
  claim result < view.size

  // Nothing in view matches better, and nothing nearer matches as well.
  claim every other in view {
    total_mismatch(mumble, view[result]) <= total_mismatch(mumble, other)
  }

  claim every nearer in view[..result] {
    total_mismatch(mumble, view[result]) < total_mismatch(mumble, nearer)
  }

  view.find_min_by(landmark => mismatch(mumble, landmark)) else panic("the view isn't empty")
}
