import ./leg { Leg }
import ./route

fn drawn(leg: Leg) -> Text {
  var frame = Frame.new((width, height))
  draw_landscape(edit frame, leg.landscape)
  frame.text()
}

test "every word of every landmark can be read, and doesn't run into its neighbor's" {
  for leg in route.plan(each(0..20)) {
    shown = drawn(leg).words().list()
    for landmark in leg.landscape.view() {
      expect landmark.words().all(word => shown.has(word.name))
    }
  }
}

test "the target is marked, and turns up in every place from left to right" {
  var columns = Set<Int>()
  for seed in 0..10 {
    for leg in route.plan(seed)[6..] {
      expect drawn(leg).count("»") == 1
        and drawn(leg).contains("» {leg.landscape.target.thing.name} «")
      columns.add(column_of(leg.landscape, leg.landscape.target_position()))
    }
  }

  expect columns == Set.of([8, 24, 40, 56, 72])
}

// The words in the landmark's share of the screen's columns. Every character here is one cell wide.
fn words_under(leg: Leg, position: Size) -> List<Text> {
  share = width / leg.landscape.view().size
  start = column_of(leg.landscape, position) - share / 2
  var cut_out = ""
  for line in drawn(leg).lines()[ground_row..] {
    for column, char in line.char_list() {
      if start <= column < start + share { cut_out.push_char(char) }
    }

    cut_out.push(' ')
  }

  cut_out.words().map(word => "{word}")
}

test "each landmark's own words, distance and mark are drawn under it" {
  for leg in route.plan(each(0..5)) {
    for position, landmark in leg.landscape.view() {
      shown = words_under(leg, position)
      expect shown.filter_map(word => Word.from_name(word)) == landmark.words()
      expect shown.filter_map(word => word.to_int()) == [position + 1]
      expect shown.has("»") == (landmark == leg.landscape.target)
    }
  }
}
