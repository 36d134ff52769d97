// What can be seen from the air, and the words that are true of it. In each list of words, the
// plainest comes first.
import ./word { Word }

pub table Thing | words: [Word] {
  bell          | [:bell, :chime, :gong]
  boat          | [:boat, :ship, :punt]
  bull          | [:bull, :steer, :calf]
  bush          | [:bush, :shrub, :hedge]
  cart          | [:cart, :coach, :van]
  cat           | [:cat, :puss, :tom]
  cave          | [:cave, :den, :lair]
  church        | [:church, :kirk, :shrine]
  crow          | [:crow, :rook, :bird]
  dog           | [:dog, :hound, :mutt]
  duck          | [:duck, :drake, :fowl]
  fort          | [:fort, :keep]
  gate          | [:gate, :door, :hatch]
  goat          | [:goat, :kid, :buck]
  hen           | [:hen, :chick, :bird]
  hill          | [:hill, :peak, :crag]
  horse         | [:horse, :colt, :foal]
  hut           | [:hut, :shed, :lodge]
  lake          | [:lake, :pond, :pool]
  log           | [:log, :trunk, :beam]
  pig           | [:pig, :hog, :swine]
  rock          | [:rock, :stone, :slab]
  shark         | [:shark, :fish, :fin]
  sheep         | [:sheep, :ram, :ewe]
  stream        | [:stream, :creek, :brook]
  tent          | [:tent, :camp]
  toad          | [:toad, :frog]
  tree          | [:tree, :pine, :fir]
  well          | [:well, :spring, :pit]
}

pub table Color | words: [Word] {
  blue          | [:blue, :teal]
  brown         | [:brown, :tan]
  gold          | [:gold, :blond]
  gray          | [:gray, :slate]
  green         | [:green, :jade]
  red           | [:red, :rose]
  white         | [:white, :cream]
}

pub table Condition | words: [Word] {
  bright            | [:bright, :lit]
  calm              | [:calm, :still]
  cold              | [:cold, :chill]
  foul              | [:foul, :rank]
  hot               | [:hot, :dry]
  loud              | [:loud, :shrill]
  wet               | [:wet, :damp]
}

pub data Landmark { condition: Condition, color: Color, thing: Thing }

pub fn Landmark.words(self) -> List<Word> {
  claim not result.is_empty()
  claim every word: Word {
    result.has(word)
      == (@thing.words.has(word) or @color.words.has(word) or @condition.words.has(word))
  }

  @thing.words + @color.words + @condition.words
}

pub fn Landmark.name(self) -> Text { "{@condition.name} {@color.name} {@thing.name}" }

test "every word in the vocabulary is true of something" {
  word = each(Word.all)
  expect Thing.all.any(thing => thing.words.has(word))
    or Color.all.any(color => color.words.has(word))
    or Condition.all.any(condition => condition.words.has(word))
}

test "a landmark answers to the words in its name" (landmark: Landmark) {
  expect landmark.name().words().all(part => landmark.words().any(word => word.name == part))
}
