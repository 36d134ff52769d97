fn mumbled(word: Word) -> Mumble { Phrase { words: [word] }.mumble() }

test "boat and goat come out the same, and ship doesn't" {
  expect mumbled(:boat) == mumbled(:goat)
  expect mumbled(:boat).spelling() == "goog"
  expect mumbled(:ship).spelling() == "shig"
}

test "opening his mouth makes one sound of one word clear" {
  phrase = Phrase { words: [:boat, :boat], clear: Spot { word: 1, sound: 0 } }
  expect phrase.mumble().spelling() == "goog Boog"
}

test "every word has one vowel, as a single syllable should" {
  word = each(Word.all)
  expect word.sounds.count(sound => sound.blur is :i | :e | :u | :oo) == 1
}

test "most words can be mistaken for another" {
  with_twins = Word.all.count(word => {
    Word.all.any(other => other != word and mumbled(other) == mumbled(word))
  })

  expect with_twins * 4 >= Word.all.size * 3
}
