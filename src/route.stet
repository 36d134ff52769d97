// Lays out a journey from a seed. This only searches for tricky landscapes. It's `Leg` and
// `SideTrip` that keep each of them solvable.
import random { Rng }
import ./geese
import ./landmark { Color, Condition, Landmark, Thing }
import ./landscape { Landscape }
import ./leg { Leg, tells_apart }
import ./side_trip { SideTrip }
import ./speech { Phrase }
import ./word { Word }

// Each leg is the hardest of `draft_count` drafts.
pub table Country | title: Str      | decoy_count: Size | breath: Size | draft_count: Size {
  meadows         | "The Meadows"   | 2                 | 1            | 1
  downs           | "The Downs"     | 3                 | 1            | 2
  moors           | "The Moors"     | 4                 | 1            | 3
  highlands       | "The Highlands" | 4                 | 2            | 4
}

const legs_per_country = 3
pub const leg_count = legs_per_country * Country.all.size

// The legs that a side trip or a camp follows, counting from 1.
pub const legs_before_side_trips: [Size; 7] = [2, 4, 5, 7, 8, 10, 11]
pub const legs_before_camps: [Size; 3] = [3, 6, 9]

// A random seed is kept short, so that it's easy to pass on.
pub const random_seed_count = 100_000

// Looking at more of these makes the legs harder, and more alike from one journey to the next.
const candidates_per_decoy = 60

// For any target in any country, over a third of a leg's drafts will do, and over a quarter of a
// side trip's. So the chance that none of this many does, for even one of the 2^64 seeds, is too
// small to matter.
const max_attempts = 200

pub fn country_of(leg_index: Size) -> Country {
  require leg_index < leg_count

  Country.all[leg_index / legs_per_country]
}

spec fn suits(leg: Leg, country: Country) -> Bool {
  leg.landscape.decoys.size == country.decoy_count and leg.breath() == country.breath
}

// Whether the geese would fly to a decoy, if he said just this word with his mouth shut.
spec fn misleads(word: Word, landscape: Landscape) -> Bool {
  any decoy in landscape.decoys { not tells_apart([word], landscape.target, decoy) }
}

spec fn is_tricky(leg: Leg) -> Bool {
  misleads(leg.landscape.target.thing.words[0], leg.landscape)
    and (leg.breath() == 1
      or every word in leg.landscape.target.words() { misleads(word, leg.landscape) })
}

// Every journey starts with a boat that sounds like a goat, and ends at the lake.
pub fn plan(seed: Int) -> List<Leg> {
  claim terminates
  claim result.size == 12
    and result[0].landscape.target.thing == :boat
    and result[11].landscape.target.thing == :lake
  claim every index, leg in result { suits(leg, country_of(index)) and is_tricky(leg) }

  var rng = random.new(seed)
  var things = Thing.all.filter(thing => thing is not :boat | :lake)
  rng.shuffle(edit things)
  things[leg_count - 1] = :lake

  var legs: List<Leg> = [first_leg()]
  for index in 1..leg_count {
    leg = tricky_leg(edit rng, things[index], country_of(index), max_attempts)
    legs.push(leg else panic("every thing can be made a puzzle of, in every country"))
  }

  legs
}

fn first_leg() -> Leg {
  claim result.landscape.target.thing == :boat and suits(result, :meadows) and is_tricky(result)

  var leg = Leg.new(Landmark { condition: :wet, color: :red, thing: :boat }, [:ship])
  for decoy in [
    Landmark { condition: :calm, color: :white, thing: :goat },
    Landmark { condition: :cold, color: :green, thing: :tent },
  ] {
    if not leg.add_decoy(decoy) { panic("the first leg's decoys don't sound like a ship") }
  }

  proof twin_spoils(:boat, :goat, leg.landscape.target, leg.landscape.decoys[0])
  leg
}

// If the attempts run out, it makes do with the puzzles that it has found, which may be none.
fn tricky_leg(edit rng: Rng, thing: Thing, country: Country, attempts: Size) -> Leg? {
  claim if result is some(leg) {
    leg.landscape.target.thing == thing and suits(leg, country) and is_tricky(leg)
  }

  var drafts = List<Leg>()
  for _ in 0..attempts {
    if draft_leg(edit rng, thing, country) is some(draft) and is_puzzle(draft) {
      drafts.push(draft)
    }

    if drafts.size == country.draft_count { break }
  }

  drafts.min_by(draft => ease(draft))
}

// Gives up if none of the candidates for a decoy will do.
fn draft_leg(edit rng: Rng, thing: Thing, country: Country) -> Leg? {
  claim if result is some(leg) { leg.landscape.target.thing == thing and suits(leg, country) }

  target = Landmark { ..random_landmark(edit rng), thing }
  var leg = Leg.new(target, rng.sample(target.words()[1..], country.breath))
  for placed in 0..country.decoy_count {
    // The prover can find this, but only by a long search.
    invariant leg.landscape.target == target
      and leg.breath() == country.breath
      and leg.landscape.decoys.size == placed

    var options = List<(Landmark, Leg)>()
    for _ in 0..candidates_per_decoy {
      decoy = random_landmark(edit rng)
      var extended = copy leg
      if belongs(decoy, leg.landscape) and extended.add_decoy(decoy) {
        options.push((decoy, extended))
      }
    }

    // Where two spoil as many words, one that does it by sound beats one that looks the same.
    best =
      options.find_min_by(((decoy, extended)) => (ease(extended), shared_traits(decoy, target)))
    leg = options[try best].1
  }

  leg
}

// These have a generator of their own, so that they and the legs don't affect each other.
pub fn plan_side_trips(seed: Int) -> List<SideTrip> {
  claim terminates
  claim result.size == 7 and result[0].landscape.target.thing == :duck
  claim every trip in result { 2 <= trip.landscape.decoys.size <= 4 }
  claim every trip in result[1..] { is_hard_to_guess(trip.landscape) }
  claim result.all_distinct(trip => trip.landscape.target.thing)

  var rng = random.stream(seed, 1)
  var things = Thing.all.filter(thing => thing is not :duck)
  spec unshuffled = things
  prove Thing.all.all_distinct(thing => thing)
  prove things.all_distinct(thing => thing)
  rng.shuffle(edit things)
  proof permutation_distinct(things, unshuffled, thing => thing)
  prove every thing in things { thing != :duck }

  var trips: List<SideTrip> = [first_side_trip()]
  for index in 1..legs_before_side_trips.size {
    invariant trips.size == index and trips[0].landscape.target.thing == :duck
    invariant every at in 1..index { trips[at].landscape.target.thing == things[at] }

    country = country_of(legs_before_side_trips[index] - 1)
    trip = tricky_side_trip(edit rng, things[index], country, max_attempts)
    trips.push(trip else panic("every thing can be made a side trip of"))
  }

  trips
}

fn first_side_trip() -> SideTrip {
  landscape = Landscape {
    target: Landmark { condition: :cold, color: :white, thing: :duck },
    decoys: [
      Landmark { condition: :bright, color: :gold, thing: :dog },
      Landmark { condition: :foul, color: :green, thing: :hill },
    ],
  }

  SideTrip.of(landscape) else panic("only a clear sound tells the duck from the dog and the hill")
}

fn tricky_side_trip(edit rng: Rng, thing: Thing, country: Country, attempts: Size) -> SideTrip? {
  claim if result is some(trip) {
    trip.landscape.target.thing == thing
      and trip.landscape.decoys.size == country.decoy_count
      and is_hard_to_guess(trip.landscape)
  }

  for _ in 0..attempts {
    draft = draft_side_trip(edit rng, thing, country) else continue

    // The quickest test comes first, and the slowest last.
    if count_words_that_get_there(draft) == 0
        and is_hard_to_guess(draft)
        and SideTrip.of(draft) is some(trip) {
      return trip
    }
  }

  none
}

// Each decoy is the candidate that leaves the fewest words that get there with his mouth shut.
// Gives up if none of them belongs.
fn draft_side_trip(edit rng: Rng, thing: Thing, country: Country) -> Landscape? {
  claim if result is some(draft) {
    draft.target.thing == thing and draft.decoys.size == country.decoy_count
  }

  target = Landmark { ..random_landmark(edit rng), thing }
  var draft = Landscape { target, decoys: [] }
  for _ in 0..country.decoy_count {
    var options = List<Landmark>()
    for _ in 0..candidates_per_decoy {
      decoy = random_landmark(edit rng)
      if belongs(decoy, draft) { options.push(decoy) }
    }

    best = try options.min_by(decoy => {
      var extended = copy draft
      extended.decoys.push(decoy)
      (count_words_that_get_there(extended), shared_traits(decoy, target))
    })

    draft.decoys.push(best)
  }

  draft
}

// At most a third of the choices of a word and a clear sound may get there.
fn is_hard_to_guess(landscape: Landscape) -> Bool {
  choices = side_trip.clear_descriptions(landscape.target)
  3 * choices.count(phrase => landscape.is_solved_by(phrase)) <= choices.size
}

fn random_landmark(edit rng: Rng) -> Landmark {
  Landmark {
    condition: Condition.all[rng.below(Condition.all.size)],
    color: Color.all[rng.below(Color.all.size)],
    thing: Thing.all[rng.below(Thing.all.size)],
  }
}

// Keeps the landscape varied, so that the trouble comes from sounds and not from look-alikes.
fn belongs(decoy: Landmark, landscape: Landscape) -> Bool {
  shared_traits(decoy, landscape.target) <= 1
    and landscape.decoys.all(other => other.thing != decoy.thing)
}

fn shared_traits(a: Landmark, b: Landmark) -> Int {
  [a.thing == b.thing, a.color == b.color, a.condition == b.condition].count(is_same => is_same)
}

// The target's plain name has to mislead, and he has to need all of his breath.
fn is_puzzle(leg: Leg) -> Bool {
  claim if result { is_tricky(leg) }

  words = leg.landscape.target.words()
  not gets_there([words[0]], leg.landscape)
    and (leg.breath() == 1 or words.all(word => not gets_there([word], leg.landscape)))
}

// How easy it is to hit on a way. Of the things that make it easy, the plain name
// counts most, then single words, and then pairs.
fn ease(leg: Leg) -> (Bool, Int, Int) {
  words = leg.landscape.target.words()
  var pair_count = 0
  if leg.breath() > 1 {
    for at, first in words {
      pair_count += words[..at].count(word => gets_there([first, word], leg.landscape))
    }
  }

  (gets_there([words[0]], leg.landscape), count_words_that_get_there(leg.landscape), pair_count)
}

fn count_words_that_get_there(landscape: Landscape) -> Int {
  landscape.target.words().count(word => gets_there([word], landscape))
}

// A quick way to tell whether words that are true of the target would lead the geese to it.
fn gets_there(words: [Word], landscape: Landscape) -> Bool {
  claim if not result and words is [word] { misleads(word, landscape) }

  prove every word in words {
    every decoy in landscape.decoys {
      every twin in decoy.words() {
        if are_twins(word, twin) { not tells_apart([word], landscape.target, decoy) }
      }
    }
  } by {
    twin_spoils(word, twin, landscape.target, decoy)
  }

  not landscape.decoys.any(decoy => {
    decoy_words = decoy.words()
    words.all(word => decoy_words.any(other => are_twins(word, other)))
  })
}

fn are_twins(a: Word, b: Word) -> Bool {
  a.sounds.size == b.sounds.size
    and every at in 0..a.sounds.size { a.sounds[at].blur == b.sounds[at].blur }
}

// A word is mumbled just as its twin is, so it fits the twin's landmark perfectly.
proof fn twin_spoils(word: Word, twin: Word, target: Landmark, decoy: Landmark) {
  require decoy.words().has(twin), are_twins(word, twin)
  claim not tells_apart([word], target, decoy)

  geese.true_words_fit_perfectly(Phrase { words: [twin] }, decoy)
}
