// One game: how far the turtle has come, and how well he's holding on.
import ./landscape { Landscape }
import ./leg { Leg }
import ./route
import ./side_trip { SideTrip }
import ./speech { Phrase }
import ./word { Word }

pub const full_grip = 8
pub const clear_sound_cost = 1
pub const wrong_turn_cost = 2
pub const grip_per_berry = 2

pub type Journey {
  pub readonly legs: List<Leg>,
  pub readonly side_trips: List<SideTrip>,
  pub readonly legs_done: Size = 0,
  pub readonly place: Place = :leg,
  pub readonly grip: Size = full_grip,
  pub readonly berries: Size = 0,
  pub readonly has_turned_wrong: Bool = false,
  // The words that finished the last leg.
  pub readonly hoarse_words: List<Word> = [],
}
  claim @legs.size == 12 and @side_trips.size == 7
  claim @legs_done <= @legs.size and @grip <= full_grip
  // He can't both arrive and fall.
  claim @legs_done < @legs.size or @grip > 0
  claim if @place is :side_trip(trip) {
    side_trip_after(@legs_done, @side_trips) == trip and @grip != 1
  }
  claim if @place is :camp { @legs_done is 3 | 6 | 9 and @grip > 0 }
  claim @berries <= side_trips_behind(self)
  // A side trip never comes around again, and he gains a berry only as he leaves one behind.
  claim every pub method {
    max(@berries - old @berries, 0) <= side_trips_behind(self) - side_trips_behind(old self)
  }
  // Only eating brings grip back, or takes a berry away.
  claim every pub method except [eat] { @grip <= old @grip and @berries >= old @berries }
  // Only a direction can finish a leg, make him hoarse or cure him.
  claim every pub method except [say] {
    @legs_done == old @legs_done and @hoarse_words == old @hoarse_words
  }

// He's on the next leg, or at a stop on the way to it. If he has fallen, it's where he fell.
pub type Place = leg | side_trip(SideTrip) | camp

pub type Status = flying | home | fallen

pub type Refusal = silent | out_of_breath | last_grip | hoarse(Word)

pub type MealRefusal = no_berry | full_grip

// What came of one direction.
pub data Turn {
  // Where he said it.
  leg_index: Size,
  place: Place,
  phrase: Phrase,
  // A position in the landscape's view.
  destination: Size,
  is_right: Bool,
  // One way that he wasn't too hoarse for, to offer as a hint.
  open_way: Phrase,
  // Whether it brought him to a side trip that he's too weak for.
  misses_side_trip: Bool = false,
}

pub fn Journey.new(take legs: List<Leg>, take side_trips: List<SideTrip>) -> Journey {
  require legs.size == route.leg_count, side_trips.size == route.legs_before_side_trips.size
  claim identical(result.legs, legs) and identical(result.side_trips, side_trips)
  claim is_setting_out(result)

  Journey { legs, side_trips }
}

pub spec fn is_setting_out(journey: Journey) -> Bool {
  journey.legs_done == 0
    and journey.place is :leg
    and journey.grip == 8
    and journey.berries == 0
    and not journey.has_turned_wrong
    and journey.hoarse_words.is_empty()
}

spec fn has_same_route(before: Journey, after: Journey) -> Bool {
  identical(after.legs, before.legs) and identical(after.side_trips, before.side_trips)
}

spec fn side_trip_after(legs_done: Int, side_trips: [SideTrip]) -> SideTrip? {
  side_trips.get(try [2, 4, 5, 7, 8, 10, 11].find(legs_done))
}

// How many he has won, lost, passed up or missed.
pub spec fn side_trips_behind(journey: Journey) -> Int {
  reached = match journey.legs_done {
    0 | 1 => 0
    2 | 3 => 1
    4 => 2
    5 | 6 => 3
    7 => 4
    8 | 9 => 5
    10 => 6
    else => 7
  }

  if journey.place is :side_trip(_) { reached - 1 } else { reached }
}

pub fn Journey.status(self) -> Status {
  claim (result is :fallen) == (@grip == 0) and (result is :home) == (@legs_done == @legs.size)

  if @grip == 0 { :fallen } else if @legs_done == @legs.size { :home } else { :flying }
}

pub fn Journey.leg(self) -> read Leg {
  require @legs_done < @legs.size

  @legs[@legs_done]
}

pub fn Place.landscape(self, leg: Leg) -> read Landscape {
  if self is :side_trip(trip) { trip.landscape } else { leg.landscape }
}

// How many words he has the breath for.
pub fn Place.breath(self, leg: Leg) -> Size {
  claim result == if self is :side_trip(_) { 1 } else { leg.planned_way.words.size }

  if self is :side_trip(_) { side_trip.breath } else { leg.breath() }
}

// A way is a line of the target's own words that gets there, with his mouth shut on a leg, or with
// one clear sound on a side trip.
spec fn Place.is_way(self, leg: Leg, phrase: Phrase) -> Bool {
  if self is :side_trip(trip) { trip.is_way(phrase) } else { leg.is_way(phrase) }
}

fn Place.planned_way(self, leg: Leg) -> Phrase {
  claim @is_way(leg, result)

  if self is :side_trip(trip) { trip.planned_way } else { leg.planned_way }
}

pub spec fn has_hoarse_word(journey: Journey, words: [Word]) -> Bool {
  any word in words { journey.hoarse_words.has(word) }
}

// Whether he can get there without a hoarse word.
pub spec fn has_fresh_way(journey: Journey) -> Bool {
  leg = journey.legs.get(journey.legs_done) else return false
  any way: Phrase {
    journey.place.is_way(leg, way) and not has_hoarse_word(journey, way.words)
  }
}

// A hoarse word closes a way, unless that would close them all.
pub spec fn is_open_way(journey: Journey, phrase: Phrase) -> Bool {
  leg = journey.legs.get(journey.legs_done) else return false
  journey.place.is_way(leg, phrase)
    and not (has_fresh_way(journey) and has_hoarse_word(journey, phrase.words))
}

fn Journey.first_hoarse_word(self, phrase: Phrase) -> Word? {
  phrase.words.first_where(word => @hoarse_words.has(word))
}

fn Journey.open_ways(self) -> List<Phrase> {
  require @legs_done < @legs.size
  claim not result.is_empty()
  claim every phrase: Phrase { result.has(phrase) == is_open_way(self, phrase) }

  ways = if @place is :side_trip(trip) { trip.ways() } else { @leg().ways() }
  prove ways.has(@place.planned_way(@leg()))
  fresh = ways.filter(way => @first_hoarse_word(way) is none)
  if fresh.is_empty() { ways } else { fresh }
}

// One way that he isn't too hoarse for.
pub fn Journey.open_way(self) -> Phrase {
  require @legs_done < @legs.size
  claim is_open_way(self, result)

  planned = @place.planned_way(@leg())
  if @first_hoarse_word(planned) is none { planned } else { @open_ways()[0] }
}

// Whether every way here has a hoarse word, so that he may repeat any word.
pub fn Journey.has_voice_back(self) -> Bool {
  require @legs_done < @legs.size
  claim result == not has_fresh_way(self)

  @first_hoarse_word(@open_way()) is not none
}

fn can_open_mouth(grip: Size) -> Bool { grip > clear_sound_cost }

pub spec fn is_too_hoarse(journey: Journey, phrase: Phrase) -> Bool {
  has_hoarse_word(journey, phrase.words) and has_fresh_way(journey)
}

// Why he won't say this, if he won't.
pub fn Journey.refusal(self, phrase: Phrase) -> Refusal? {
  require @status() is :flying
  claim if result is some(:hoarse(word)) {
    phrase.words.first_where(said => @hoarse_words.has(said)) == word
  }

  // A player who believes the complaint, and drops every hoarse word, can still get there.
  claim if result is some(:hoarse(_)) { has_fresh_way(self) }

  if phrase.words.is_empty() { return :silent }
  if phrase.words.size > @place.breath(@leg()) { return :out_of_breath }
  if phrase.clear is not none and not can_open_mouth(@grip) { return :last_grip }
  if @first_hoarse_word(phrase) is some(word) and not @has_voice_back() { return :hoarse(word) }
  none
}

// If he's too hoarse for one line, he says none that has a hoarse word. So a refusal can't show
// which of them would get there.
pub proof fn hoarseness_gives_nothing_away(journey: Journey, refused: Phrase, other: Phrase) {
  require journey.status() is :flying, has_hoarse_word(journey, other.words)
  claim if journey.refusal(refused) is some(:hoarse(_)) { journey.refusal(other) is not none }
}

// All that a direction does: where it leads, whether he gets on, and what it costs.
pub spec fn is_after_turn(before: Journey, turn: Turn, after: Journey) -> Bool {
  leg = before.legs.get(before.legs_done) else return false
  cost = match (turn.phrase.clear is not none, turn.is_right) {
    (false, true) => 0
    (true, true) => 1
    (false, false) => min(2, before.grip)
    (true, false) => min(3, before.grip)
  }

  landscape = if before.place is :side_trip(trip) { trip.landscape } else { leg.landscape }
  finishes_leg = turn.is_right and before.place is :leg
  wins_berry = turn.is_right and before.place is :side_trip(_)
  is_trip_due = finishes_leg and side_trip_after(after.legs_done, after.side_trips) is not none

  turn.leg_index == before.legs_done
    and turn.place == before.place
    and turn.destination == landscape.destination(turn.phrase)
    and turn.is_right == (turn.destination == landscape.target_position())
    and is_open_way(before, turn.open_way)
    and turn.misses_side_trip == (is_trip_due and after.grip == 1)
    and has_same_route(before, after)
    and after.grip == before.grip - cost
    and after.legs_done == before.legs_done + (if finishes_leg { 1 } else { 0 })
    and after.berries == before.berries + (if wins_berry { 1 } else { 0 })
    and after.has_turned_wrong == (before.has_turned_wrong or not turn.is_right)
    and after.hoarse_words == (if finishes_leg { turn.phrase.words } else { before.hoarse_words })
    and if finishes_leg {
      is_at_end_of_leg(after)
    } else if after.grip == 0 {
      after.place == before.place
    } else {
      after.place is :leg
    }
}

// Whether he's where the leg that he has just finished should leave him.
spec fn is_at_end_of_leg(journey: Journey) -> Bool {
  if side_trip_after(journey.legs_done, journey.side_trips) is some(trip) and journey.grip > 1 {
    journey.place == :side_trip(trip)
  } else if journey.legs_done is 3 | 6 | 9 and journey.berries >= 1 and journey.grip < 8 {
    journey.place is :camp
  } else {
    journey.place is :leg
  }
}

// Fails with a Refusal if he won't say it.
pub fn Journey.say(edit self, phrase: Phrase) -> Turn {
  require @status() is :flying, @place is not :camp
  spec leg = (old self).leg()
  spec place = old @place
  spec is_mouth_open = phrase.clear is not none

  claim fails
    == (phrase.words.is_empty()
      or phrase.words.size > place.breath(leg)
      or (is_mouth_open and old @grip == 1)
      or is_too_hoarse(old self, phrase))
  claim if fails { identical(self, old self) }
  claim has_same_route(old self, self)
  claim if succeeds {
    result.phrase == phrase and is_after_turn(old self, result, self)
  }

  // Opening his mouth is never free.
  claim if succeeds and is_mouth_open { @grip < old @grip }

  // He never falls on the way to the right landmark.
  claim if succeeds and result.is_right { @status() is not :fallen }

  // He's never stuck. However weak or hoarse he is, an open way gets him on, and costs nothing.
  claim if place is :leg and is_open_way(old self, phrase) {
    succeeds and @legs_done == old @legs_done + 1 and @grip == old @grip
  }

  // No berry is won with his mouth shut, and an open way always wins one.
  claim if not is_mouth_open { @berries == old @berries }
  claim if place is :side_trip(_) and is_open_way(old self, phrase) {
    succeeds and @berries == old @berries + 1 and @grip == old @grip - 1
  }

  // SideTrip claims that no `Phrase { words: [word] }` gets there. To see that no berry is won with
  // his mouth shut, the prover has to see that this phrase is one of those.
  prove if phrase.words is [word] and not is_mouth_open { phrase == Phrase { words: [word] } }

  if @refusal(phrase) is some(refusal) { fail refusal }
  turn = @steer(phrase)
  grip_left = grip_after(@grip, phrase, turn.is_right)
  if not turn.is_right {
    @swerve_back(grip_left)
  } else if @place is :side_trip(_) {
    @win_berry(grip_left)
  } else {
    @finish_leg(phrase.words, grip_left)
  }

  turn
}

// Works out what will come of saying this, and changes nothing.
fn Journey.steer(self, phrase: Phrase) -> Turn {
  landscape = @place.landscape(@leg())
  destination = landscape.destination(phrase)
  is_right = destination == landscape.target_position()
  is_trip_due = is_right and @place is :leg and route.legs_before_side_trips.has(@legs_done + 1)

  Turn {
    leg_index: @legs_done,
    place: @place,
    phrase,
    destination,
    is_right,
    open_way: @open_way(),
    misses_side_trip: is_trip_due and not can_open_mouth(grip_after(@grip, phrase, is_right)),
  }
}

// A wrong turn takes whatever grip he has left, if that's less than it costs.
fn grip_after(grip: Size, phrase: Phrase, is_right: Bool) -> Size {
  after_speaking = if phrase.clear is none { grip } else { grip - clear_sound_cost }
  if is_right { after_speaking } else { after_speaking - min(wrong_turn_cost, after_speaking) }
}

// The geese circle back to the leg, or fly on to it from a side trip, which only gets one try. If
// he falls, he stays where he fell.
fn Journey.swerve_back(edit self, grip_left: Size) {
  proved require @status() is :flying, @place is not :camp, grip_left <= @grip

  @grip = grip_left
  @has_turned_wrong = true
  if @grip > 0 { @place = :leg }
}

fn Journey.win_berry(edit self, grip_left: Size) {
  proved require @place is :side_trip(_), 0 < grip_left <= @grip

  @grip = grip_left
  @berries += 1
  @place = :leg
}

fn Journey.finish_leg(edit self, words: [Word], grip_left: Size) {
  proved require @status() is :flying, @place is :leg, 0 < grip_left <= @grip

  @grip = grip_left
  @legs_done += 1
  @hoarse_words = words
  @place = @next_stop()
}

// Where he goes from the leg that he has just finished.
fn Journey.next_stop(self) -> Place {
  if route.legs_before_side_trips.find(@legs_done) is some(index) and can_open_mouth(@grip) {
    return :side_trip(@side_trips[index])
  }

  if route.legs_before_camps.has(@legs_done) and @meal_refusal() is none { :camp } else { :leg }
}

// Why he won't eat, if he won't.
fn Journey.meal_refusal(self) -> MealRefusal? {
  if @berries == 0 { :no_berry } else if @grip == full_grip { :full_grip } else { none }
}

// All that offering him a berry does.
pub spec fn is_after_meal(before: Journey, after: Journey) -> Bool {
  if before.berries == 0 or before.grip == 8 { return identical(after, before) }
  after.berries == before.berries - 1
    and after.grip == min(before.grip + 2, 8)
    and has_same_route(before, after)
    and after.legs_done == before.legs_done
    and after.place is :camp
    and after.has_turned_wrong == before.has_turned_wrong
    and after.hoarse_words == before.hoarse_words
}

pub fn Journey.eat(edit self) {
  require @place is :camp
  claim is_after_meal(old self, self)
  claim fails == (old @berries == 0 or old @grip == 8)

  if @meal_refusal() is some(refusal) { fail refusal }
  @berries -= 1
  @grip = min(@grip + grip_per_berry, full_grip)
}

// Nothing changes but his place, so flying on is free and can't skip a leg.
pub spec fn is_after_flying_on(before: Journey, after: Journey) -> Bool {
  after.place is :leg
    and has_same_route(before, after)
    and after.legs_done == before.legs_done
    and after.grip == before.grip
    and after.berries == before.berries
    and after.has_turned_wrong == before.has_turned_wrong
    and after.hoarse_words == before.hoarse_words
}

// Leaves any stop that he's at, for the next leg.
pub fn Journey.fly_on(edit self) {
  require @status() is :flying
  claim is_after_flying_on(old self, self)

  @place = :leg
}
