// Two ways to fly a whole journey. The game doesn't use them. Their claims show that every journey
// can be won, and slow/every_seed.stet runs them.
import ./journey { Journey, is_setting_out, side_trips_behind }

pub fn fly_straight_home(edit journey: Journey) {
  proved require is_setting_out(journey)
  claim terminates
  claim succeeds and journey.status() is :home and journey.grip == 8 and journey.berries == 0

  for legs_done in 0..journey.legs.size {
    invariant journey.legs_done == legs_done and journey.grip == 8 and journey.berries == 0

    fly_next_leg(edit journey)
  }
}

pub fn win_every_berry(edit journey: Journey) {
  proved require is_setting_out(journey)
  claim terminates
  claim succeeds and journey.status() is :home and journey.grip == 1 and journey.berries == 7

  for legs_done in 0..journey.legs.size {
    invariant journey.legs_done == legs_done and journey.place is not :side_trip(_)
    invariant journey.berries == side_trips_behind(journey) and journey.grip == 8 - journey.berries

    fly_next_leg(edit journey)
    if journey.place is :side_trip(_) { _ = journey.say(journey.open_way()) }
  }
}

fn fly_next_leg(edit journey: Journey) {
  journey.fly_on()
  _ = journey.say(journey.open_way())
}
