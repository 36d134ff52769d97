// Lays out every journey that a new game can draw, and flies each one home, with no berry and with
// all seven.
//
//     stet build slow/every_seed.stet -o tmp/every_seed && tmp/every_seed
import cores
import /src/best_play
import /src/journey { Journey, full_grip }
import /src/route

fn can_be_flown(seed: Int) -> Bool {
  legs = route.plan(seed)
  trips = route.plan_side_trips(seed)
  var straight = Journey.new(legs, trips), roundabout = Journey.new(legs, trips)
  best_play.fly_straight_home(edit straight) catch _ { return false }
  best_play.win_every_berry(edit roundabout) catch _ { return false }

  has_no_repeat = Set.of(legs.map(leg => leg.landscape.target.thing)).size == legs.size
    and Set.of(trips.map(trip => trip.landscape.target.thing)).size == trips.size
  has_no_repeat
    and straight.status() is :home
    and straight.grip == full_grip
    and roundabout.status() is :home
    and roundabout.berries == 7
}

fn main() -> u8 {
  seeds = List.filled_by(route.random_seed_count, seed => Int(seed))
  outcomes = cores.map(seeds, seed => can_be_flown(seed))
  failed = seeds.filter(seed => not outcomes[seed])
  Console.print("{failed.size} of {seeds.size} seeds failed: {failed.first_items(20)}")
  if failed.is_empty() { 0 } else { 1 }
}
