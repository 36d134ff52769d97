// The direction that the player is typing.
import ./speech { Phrase, Spot }
import ./word { Word }

pub type Draft { pub readonly text: Text = "", clear: Spot? = none }

pub data UnknownWord { spelling: Text }

pub fn Draft.new() -> Draft { Draft {} }

// Any edit shuts his mouth again, so that grip isn't spent on a sound that has moved.
pub fn Draft.type_char(edit self, char: Char) {
  letter = char.lower_ascii()
  starts_word = letter == ' ' and not @text.is_empty() and not @text.ends_with(" ")
  if letter is 'a'..='z' or starts_word {
    @text.push_char(letter)
    @clear = none
  }
}

pub fn Draft.backspace(edit self) {
  _ = @text.pop()
  @clear = none
}

// Moves the clear sound along the phrase. Past either end, his mouth is shut.
pub fn Draft.move_clear(edit self, step: Int) {
  var choices: List<Spot?> = [none]
  for at, word in @known_words() {
    for sound in 0..word.sounds.size { choices.push(Spot { word: at, sound }) }
  }

  current = choices.find(@clear) else panic("an edit resets the clear sound")
  @clear = choices[(current + step).floor_mod(choices.size)]
}

fn Draft.known_words(self) -> List<Word> { @text.words().filter_map(part => Word.from_name(part)) }

// The phrase so far, without any word that's unfinished or misspelled.
pub fn Draft.preview(self) -> Phrase { Phrase { words: @known_words(), clear: @clear } }

pub fn Draft.phrase(self) -> Phrase {
  for part in @text.words() {
    if Word.from_name(part) is none { fail UnknownWord { spelling: part } }
  }

  @preview()
}
