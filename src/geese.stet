// How the geese choose where to fly. They're given a mumble and a view, and never the words that
// were typed or the landmark that was meant.
import ./landmark { Landmark }
import ./sound { Noise, Sound }
import ./speech { Mumble, Phrase }
import ./word { Word }

// The fewest sounds that have to be changed, added or dropped for `sounds` to pass for `heard`.
// This is the textbook definition, which tries all three at every step.
spec fn fewest_edits(heard: [Noise], sounds: [Sound]) -> Int {
  claim 0 <= result <= max(heard.size, sounds.size)

  // A word fits perfectly just when every one of its sounds could be the one that was heard.
  claim (result == 0)
    == (heard.size == sounds.size and every at in 0..heard.size { heard[at].could_be(sounds[at]) })

  if heard.size == 0 or sounds.size == 0 { return heard.size + sounds.size }
  is_same = heard[0] == :clear(sounds[0]) or heard[0] == :blurred(sounds[0].blur)
  min(
    fewest_edits(heard[1..], sounds[1..]) + if is_same { 0 } else { 1 },
    1 + min(fewest_edits(heard[1..], sounds), fewest_edits(heard, sounds[1..])),
  )
}

// One sound more or less, on either side, changes the count by at most one.
proof fn one_sound_is_one_edit(heard: [Noise], sounds: [Sound]) {
  claim if heard.size > 0 {
    fewest_edits(heard[1..], sounds) <= fewest_edits(heard, sounds) + 1
  }

  claim if sounds.size > 0 {
    fewest_edits(heard, sounds[1..]) <= fewest_edits(heard, sounds) + 1
  }
}

// Counts the fewest edits, with a shortcut: where the first sounds match, it's best to keep them.
fn sounds_off(heard: [Noise], sounds: [Sound]) -> Int {
  claim result == fewest_edits(heard, sounds)

  if heard.is_empty() or sounds.is_empty() { return max(heard.size, sounds.size) }
  proof one_sound_is_one_edit(heard[1..], sounds)
  proof one_sound_is_one_edit(heard, sounds[1..])
  changed = sounds_off(heard[1..], sounds[1..])
  if heard[0].could_be(sounds[0]) { return changed }
  1 + min(changed, min(sounds_off(heard[1..], sounds), sounds_off(heard, sounds[1..])))
}

// The landmark's word that the geese would take these noises for.
pub fn closest_word(heard: [Noise], landmark: Landmark) -> Word {
  claim landmark.words().has(result)
  claim every other in landmark.words() {
    fewest_edits(heard, result.sounds) <= fewest_edits(heard, other.sounds)
  }

  landmark.words().min_by(word => sounds_off(heard, word.sounds))
    else panic("every landmark has words")
}

// The fewest edits that any of the words needs.
spec fn best_fit(heard: [Noise], words: [Word]) -> Int {
  require words.size > 0
  claim any word in words { result == fewest_edits(heard, word.sounds) }
  claim every word in words { result <= fewest_edits(heard, word.sounds) }

  first = fewest_edits(heard, words[0].sounds)
  if words.size == 1 { first } else { min(first, best_fit(heard, words[1..])) }
}

fn word_mismatch(heard: [Noise], landmark: Landmark) -> Int {
  claim result == best_fit(heard, landmark.words())

  sounds_off(heard, closest_word(heard, landmark).sounds)
}

pub spec fn total_mismatch(mumble: Mumble, landmark: Landmark) -> Int {
  mumble.words.sum(heard => best_fit(heard, landmark.words()))
}

// How many sounds the whole mumble is from describing the landmark. 0 is a perfect match.
pub fn mismatch(mumble: Mumble, landmark: Landmark) -> Int {
  claim result == total_mismatch(mumble, landmark)

  mumble.words.sum(heard => word_mismatch(heard, landmark))
}

// Returns the position of the landmark that they fly to. `view` lists the nearest first.
pub fn choose(mumble: Mumble, view: [Landmark]) -> Size uses nothing {
  require not view.is_empty()
  claim result < view.size

  // Nothing in view matches better, and nothing nearer matches as well.
  claim every other in view {
    total_mismatch(mumble, view[result]) <= total_mismatch(mumble, other)
  }

  claim every nearer in view[..result] {
    total_mismatch(mumble, view[result]) < total_mismatch(mumble, nearer)
  }

  view.find_min_by(landmark => mismatch(mumble, landmark)) else panic("the view isn't empty")
}

// Mumbling never makes a true description fit badly, whichever sound is clear.
pub proof fn true_words_fit_perfectly(phrase: Phrase, landmark: Landmark) {
  require every word in phrase.words { landmark.words().has(word) }
  claim total_mismatch(phrase.mumble(), landmark) == 0

  mumble = phrase.mumble()
  prove every at, word in phrase.words { fewest_edits(mumble.words[at], word.sounds) == 0 }
}
