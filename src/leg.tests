const boat = Landmark { condition: :cold, color: :red, thing: :boat }

test "a decoy may spoil the plain name, but not the planned way" {
  var leg = Leg.new(boat, [:ship])
  goat = Landmark { condition: :calm, color: :white, thing: :goat }
  expect leg.add_decoy(goat)
  expect not leg.add_decoy(Landmark { ..goat, thing: :sheep })
  expect not leg.add_decoy(boat)

  expect leg.landscape.view() == [goat, boat]
  expect leg.landscape.destination(Phrase { words: [:boat] }) == 0
  expect leg.landscape.destination(Phrase { words: [:ship] }) == leg.landscape.target_position()
}

test "the planned way gets there, whatever decoys are offered" (decoys: [Landmark; 8]) {
  var leg = Leg.new(boat, [:red, :boat])
  for decoy in decoys { _ = leg.add_decoy(decoy) }
  expect leg.landscape.view()[leg.landscape.destination(Phrase { words: [:red, :boat] })] == boat
}

test "decoys stay in the order that they were added, and the nearest wins a tie" {
  goat = Landmark { condition: :calm, color: :white, thing: :goat }
  toad = Landmark { ..goat, thing: :toad }
  (near, far) = each((goat, toad), (toad, goat))
  var leg = Leg.new(boat, [:ship])
  expect leg.add_decoy(near) and leg.add_decoy(far)
  expect leg.landscape.view() == [near, far, boat]
  expect leg.landscape.destination(Phrase { words: [each(Word.boat, :goat, :toad)] }) == 0
}

test "the ways are the target's own words that get there, in any order that he has breath for" {
  has_two_words = each(false, true)
  var leg = Leg.new(boat, if has_two_words { [:ship, :red] } else { [:punt] })
  for thing in [landmark.Thing.goat, :lake, :sheep] {
    _ = leg.add_decoy(Landmark { ..boat, thing })
  }

  lines = leg.ways().map(way => way.words.map(word => word.name).join(" "))
  if has_two_words {
    // Ship is alone, doubled, or on either side of one of the other six words.
    expect Set.of(lines).count(line => line.contains("ship")) == 14
    expect lines.filter(line => not line.contains("ship")) == ["boat punt", "punt boat"]
  } else {
    expect lines == ["punt"]
  }
}
