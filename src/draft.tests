fn typed(keys: Str) -> Draft {
  var draft = Draft.new()
  for key in keys.chars {
    match key {
      '>' => draft.move_clear(1)
      '<' => draft.move_clear(-1)
      '#' => draft.backspace()
      else => draft.type_char(key)
    }
  }

  draft
}

fn heard(keys: Str) -> Text { typed(keys).preview().mumble().spelling() }

test "capitals, stray spaces and other characters do no harm" {
  expect typed("#  Red,  BOAT!é7x#").text == "red boat"
  expect typed("red boat ").phrase() == Phrase { words: [:red, :boat] }
}

test "a word that isn't in the vocabulary is named, and left out of the preview" {
  expect typed("red yacht").phrase() fails UnknownWord { spelling: "yacht" }
  expect heard("red yacht") == "weg"
}

test "the clear sound moves through every word, and off either end" {
  expect heard("red boat>") == "Reg goog"
  expect heard("red boat>>>>") == "weg Boog"
  expect heard("red boat<") == "weg gooT"
  expect heard("red boat<>") == "weg goog"
  expect heard(">") == ""
}

test "an edit shuts his mouth" {
  expect heard("boat>#t") == "goog"
  expect heard("boat> red") == "goog weg"
}

test "a full line ignores a letter or a space as it does a digit, and keeps its clear sound" {
  full = "boat " + "a".repeat(59) + ">"
  expect typed(full).text.size == 64 and heard(full) == "Boog"
  expect typed(full + each("b", "B", " ", "7")) == typed(full)
  expect typed(full + "#b").text.ends_with("ab")
}

test "what's said is what was previewed" (choices: List<u8>) {
  pieces = ["boat", "ewe", "s", " ", ">", "<", "#"]
  draft = typed(choices.map(choice => pieces[choice % pieces.size]).join(""))
  preview = draft.preview()
  phrase = draft.phrase() catch _ { return }
  expect phrase == preview and phrase.words.size == draft.text.words().count()
}

test "every word can be typed, and either arrow reaches each of its sounds in turn" {
  word = each(Word.all)
  expect typed(word.name.upper_ascii()).phrase() == Phrase { words: [word] }
  for sound in 0..word.sounds.size {
    phrase = Phrase { words: [word], clear: Spot { word: 0, sound } }
    expect typed(word.name + ">".repeat(sound + 1)).phrase() == phrase
    expect typed(word.name + "<".repeat(word.sounds.size - sound)).phrase() == phrase
  }
}

test "the arrows pass over a misspelled word, and the first such word is named" {
  expect heard("reed boat gaot>") == "Boog"
  expect typed("reed boat gaot>").phrase() fails UnknownWord { spelling: "reed" }
}
