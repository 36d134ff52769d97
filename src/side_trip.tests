const duck = Landmark { condition: :cold, color: :white, thing: :duck }
const dog = Landmark { condition: :bright, color: :gold, thing: :dog }
const hill = Landmark { condition: :foul, color: :green, thing: :hill }

fn duck_behind(decoys: [Landmark]) -> Landscape { Landscape { target: duck, decoys } }

test "a landscape that needs a clear sound makes a side trip" {
  trip = SideTrip.of(duck_behind([dog, hill]))
  expect trip?.planned_way == Phrase { words: [:duck], clear: Spot { word: 0, sound: 1 } }
}

test "one that can be solved with his mouth shut doesn't" {
  expect SideTrip.of(duck_behind([each(dog, hill)])) is none
  expect SideTrip.of(duck_behind([])) is none
}

test "nor does one where no clear sound helps" {
  expect SideTrip.of(duck_behind([duck])) is none
  decoys = [Landmark { ..duck, thing: :dog }, Landmark { ..dog, thing: :duck }]
  expect SideTrip.of(duck_behind(decoys)) is none
}

test "each sound of each of a landmark's words is one clear description" {
  tent = Landmark { condition: :hot, color: :red, thing: :tent }
  expect clear_descriptions(tent).map(phrase => phrase.mumble().spelling()).join(" ")
    == "Temg gEmg geNg gemT Kemg gAmg geMg gemP Reg wEg weD Roosh wOHsh wooZ "
      + "Hug shOg shuT Dwi gRi gwEYE"
}

test "the ways are the clear sounds that win the berry" {
  trip = SideTrip.of(duck_behind([dog, hill])) else panic("it needs a clear sound")
  expect trip.ways().map(way => way.mumble().spelling()).join(" ")
    == "gUg guK Dweg gwAYg gweK Wig wEYEg Kwim gwiM Koowg CHiw"
}
