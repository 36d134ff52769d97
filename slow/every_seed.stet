// Lays out every journey that a new game can draw, and flies each one home.
//
//     stet build slow/every_seed.stet -o tmp/every_seed && tmp/every_seed
import cores
import /src/journey { Journey, full_grip }
import /src/route
import /src/speech { Phrase }

fn can_be_flown(seed: Int) -> Bool {
  legs = route.plan(seed)
  var journey = Journey.new(legs, route.plan_side_trips(seed))
  for leg in legs {
    journey.fly_on()
    _ = journey.say(Phrase { words: leg.safe_words }) catch _ { return false }
  }

  has_no_repeat = Set.of(legs.map(leg => leg.landscape.target.thing)).size == legs.size
  has_no_repeat and journey.status() is :home and journey.grip == full_grip
}

fn main() -> u8 {
  seeds = List.filled_by(route.random_seed_count, seed => Int(seed))
  outcomes = cores.map(seeds, seed => can_be_flown(seed))
  failed = seeds.filter(seed => not outcomes[seed])
  Console.print("{failed.size} of {seeds.size} seeds failed: {failed.first_items(20)}")
  if failed.is_empty() { 0 } else { 1 }
}
