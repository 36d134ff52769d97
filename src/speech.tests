fn mumbled(word: Word) -> Mumble { Phrase { words: [word] }.mumble() }

test "boat and goat come out the same, and ship doesn't" {
  expect mumbled(:boat) == mumbled(:goat)
  expect mumbled(:boat).spelling() == "goog"
  expect mumbled(:ship).spelling() == "shig"
}

test "opening his mouth makes one sound of one word clear" {
  phrase = Phrase { words: [:boat, :boat], clear: Spot { word: 1, sound: 0 } }
  expect phrase.mumble().spelling() == "goog Boog"
}

test "every word has one vowel, as a single syllable should" {
  word = each(Word.all)
  expect word.sounds.count(sound => sound.blur is :i | :e | :u | :oo) == 1
}

test "most words can be mistaken for another" {
  with_twins = Word.all.count(word => {
    Word.all.any(other => other != word and mumbled(other) == mumbled(word))
  })

  expect with_twins * 4 >= Word.all.size * 3
}

// The vocabulary, sorted by ear into words that share a vowel. This leaves out the names of the
// game's sounds, so that it can't share a mistake with their table.
const vowel_families: [Str] = [
  "chick chill fin fish hill kid lit pig pit ship shrill spring still",
  "beam cream creek green keep peak sheep steer stream teal tree",
  "bright chime dry pine shrine swine white",
  "calf camp cat crag damp hatch ram rank slab tan van",
  "bell den hedge hen lair red shed tent well wet",
  "cave drake gate gray jade lake slate",
  "blond dog frog gong hog hot lodge log pond rock tom",
  "buck duck hut mutt punt shrub trunk",
  "bird church fir kirk",
  "calm cart shark",
  "door fort horse",
  "brook bull bush puss rook",
  "blue ewe pool",
  "boat coach cold colt crow foal goat gold rose stone toad",
  "brown foul fowl hound loud",
]

fn vowel_family(word: Word) -> Size {
  vowel_families.find_where(family => family.words().has(word.name))
    else panic("{word.name} needs a family")
}

fn with_clear_vowel(word: Word) -> Mumble {
  sound = word.sounds.find_where(sound => sound.blur is :i | :e | :u | :oo)
    else panic("every word has a vowel")
  Phrase { words: [word], clear: Spot { word: 0, sound } }.mumble()
}

test "a clear vowel tells apart any two words that are mumbled alike, unless they share it" {
  word = each(Word.all)
  twins = Word.all.filter(other => mumbled(other) == mumbled(word))
  expect twins.filter(twin => with_clear_vowel(twin) == with_clear_vowel(word))
    == twins.filter(twin => vowel_family(twin) == vowel_family(word))
}

fn clear_vowel(word: Word) -> Noise? {
  with_clear_vowel(word).words[0].first_where(noise => noise is :clear(_))
}

test "words that share a vowel say it alike" {
  word = each(Word.all)
  for other in Word.all {
    if vowel_family(other) == vowel_family(word) { expect clear_vowel(other) == clear_vowel(word) }
  }
}
