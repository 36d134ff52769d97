// The direction that the player is typing.
import ./speech { Phrase, Spot }
import ./word { Word }

const max_line_size = 64

pub type Draft { pub readonly text: Text = "", pub readonly clear: Spot? = none }
  claim every byte in @text.bytes { byte is 'a'..='z' | ' ' }
  // The screen has room for all of it, and no key takes long to handle.
  claim @text.size <= 64
  // The clear sound is always one that's on the line.
  claim if @clear is some(spot) { is_on_line(spot, @text) }

pub data UnknownWord { spelling: Text }

// Whether the line has exactly these words, in this order.
pub spec fn spells(line: Str, words: [Word]) -> Bool {
  parts = line.word_list()
  parts.size == words.size and every at, word in words { word.name.bytes == parts[at] }
}

spec fn is_word(spelling: [u8]) -> Bool {
  any word: Word { word.name.bytes == spelling }
}

pub spec fn is_well_spelled(line: Str) -> Bool {
  every part in line.word_list() { is_word(part) }
}

spec fn is_on_line(spot: Spot, line: Str) -> Bool {
  known_words(line).get(spot.word) is some(word) and spot.sound < word.sounds.size
}

pub fn Draft.new() -> Draft { Draft {} }

// A letter is added in lower case, and a space only after a word. Other characters are ignored,
// and so is anything that's typed on a full line.
pub spec fn is_after_char(before: Draft, char: Char, after: Draft) -> Bool {
  line = before.text.bytes
  starts_word = char == ' ' and line.size > 0 and line[line.size - 1] != ' '
  if line.size < 64 and (char is 'a'..='z' | 'A'..='Z' or starts_word) {
    after.text.bytes == line + [u8(Int(char)).lower_ascii()] and after.clear is none
  } else {
    after == before
  }
}

pub spec fn is_after_backspace(before: Draft, after: Draft) -> Bool {
  after.text.bytes == before.text.bytes[..max(before.text.size - 1, 0)] and after.clear is none
}

// Any edit shuts his mouth again, so that grip isn't spent on a sound that has moved.
pub fn Draft.type_char(edit self, char: Char) {
  claim is_after_char(old self, char, self)

  letter = char.lower_ascii()
  starts_word = letter == ' ' and not @text.is_empty() and not @text.ends_with(" ")
  if @text.size < max_line_size and (letter is 'a'..='z' or starts_word) {
    @text.push_char(letter)
    @clear = none
  }
}

pub fn Draft.backspace(edit self) {
  claim is_after_backspace(old self, self)

  _ = @text.pop()
  @clear = none
}

// Moves the clear sound along the phrase. Past either end, his mouth is shut.
pub fn Draft.move_clear(edit self, step: Int) {
  claim @text == old @text

  var choices: List<Spot?> = [none]
  for at, word in known_words(@text) {
    invariant choices.has(@clear) or (@clear is some(spot) and spot.word >= at)

    for sound in 0..word.sounds.size {
      invariant choices.has(@clear)
        or (@clear is some(spot) and (spot.word, spot.sound) >= (at, sound))

      choices.push(Spot { word: at, sound })
    }
  }

  current = choices.find(@clear) else panic("an edit resets the clear sound")
  @clear = choices[(current + step).floor_mod(choices.size)]
}

fn known_words(line: Str) -> List<Word> {
  claim if is_well_spelled(line) { spells(line, result) }

  parts = line.words().list()
  prove if is_well_spelled(line) {
    every part in parts { Word.from_name(part) is some(word) and word.name == part }
  }

  parts.filter_map(part => Word.from_name(part))
}

// The phrase so far, without any word that's unfinished or misspelled.
pub fn Draft.preview(self) -> Phrase { Phrase { words: known_words(@text), clear: @clear } }

pub fn Draft.phrase(self) -> Phrase {
  // The words on the line are the words said, and a misspelled one is never skipped or guessed at.
  claim succeeds == is_well_spelled(@text)
  claim if succeeds { spells(@text, result.words) and result.clear == @clear }
  claim if succeeds { result == @preview() }

  for part in @text.words().list() {
    proof every_word_is_found(part)
    if Word.from_name(part) is none { fail UnknownWord { spelling: part } }
  }

  @preview()
}

proof fn every_word_is_found(part: Str) {
  claim is_word(part) == (Word.from_name(part) is not none)

  prove every word: Word { Word.from_name(word.name) == word }
}

// No two words are spelled alike, so a line can only be read one way.
pub proof fn has_one_reading(line: Str, words: [Word], others: [Word]) {
  about spells(line, words), spells(line, others)
  claim if spells(line, words) and spells(line, others) { words == others }

  prove every word: Word { Word.from_name(word.name) == word }
}
