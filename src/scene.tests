import ./route

fn drawn(leg: Leg) -> Text {
  var frame = Frame.new((width, height))
  draw_landscape(edit frame, leg)
  frame.text()
}

test "every word of every landmark can be read, and doesn't run into its neighbor's" {
  for leg in route.plan(each(0..20)) {
    shown = drawn(leg).words().list()
    for landmark in leg.view() { expect landmark.words().all(word => shown.has(word.name)) }
  }
}

test "the target is marked, and turns up in every place from left to right" {
  var columns = Set<Int>()
  for seed in 0..10 {
    for leg in route.plan(seed)[6..] {
      expect drawn(leg).count("»") == 1 and drawn(leg).contains("» {leg.target.thing.name} «")
      columns.add(column_of(leg, leg.target_position()))
    }
  }

  expect columns == Set.of([8, 24, 40, 56, 72])
}
