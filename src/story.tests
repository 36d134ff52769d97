import ./landmark { Landmark }
import ./route
import ./side_trip { SideTrip }
import ./speech { Phrase, Spot }

const side_trips: List<SideTrip> = route.plan_side_trips(1)

test "a verdict fits its four rows of the screen" (
  words: [Word; 2],
  target: Landmark,
  decoy: Landmark,
  is_mouth_open: Bool,
) {
  var leg = Leg.new(target, target.words().last_items(2))
  _ = leg.add_decoy(decoy)
  var journey = Journey.new(List.filled(12, leg), side_trips)
  clear: Spot? = if is_mouth_open { Spot { word: 0, sound: 0 } } else { none }
  turn = journey.say(Phrase { words, clear })
  for grip_left in [journey.grip, 0] {
    lines = verdict(leg, turn, grip_left).lines
    expect lines.size <= 4 and lines.all(line => line.char_count() <= 77)
  }
}
