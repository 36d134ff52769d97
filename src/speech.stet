// What the turtle means to say, and what comes out.
import ./sound { Noise }
import ./word { Word }

// A position in a phrase: which word, and which of that word's sounds.
pub data Spot { word: Size, sound: Size }

// `clear` is the one sound that he opens his mouth for, if there is one.
pub data Phrase { words: List<Word>, clear: Spot? = none }
  where if clear is some(spot) {
    spot.word < words.size and spot.sound < words[spot.word].sounds.size
  } else {
    true
  }

// The noises of each word. This is all that the geese get.
pub data Mumble { words: List<List<Noise>> }

pub fn Phrase.mumble(self) -> Mumble {
  claim result.words.size == @words.size
  claim every at, word in @words {
    result.words[at].size == word.sounds.size and every index, sound in word.sounds {
      result.words[at][index]
        == if @clear == Spot { word: at, sound: index } {
          Noise.clear(sound)
        } else {
          Noise.blurred(sound.blur)
        }
    }
  }

  Mumble { words: List.filled_by(@words.size, at => @noises(at)) }
}

fn Phrase.noises(self, at: Size) -> List<Noise> {
  sounds = @words[at].sounds
  List.filled_by(sounds.size, index => {
    is_clear = @clear == Spot { word: at, sound: index }
    if is_clear { Noise.clear(sounds[index]) } else { Noise.blurred(sounds[index].blur) }
  })
}

pub fn Mumble.spelling(self) -> Text {
  @words.map(noises => noises.map(noise => noise.spelling()).join("")).join(" ")
}
