// One game: how far the turtle has come, and how well he's holding on.
import ./leg { Leg }
import ./speech { Phrase }

pub const full_grip = 8
pub const clear_sound_cost = 1
pub const wrong_turn_cost = 2

pub type Journey {
  pub readonly legs: List<Leg>,
  pub readonly legs_done: Size = 0,
  pub readonly grip: Size = full_grip,
}
  claim @legs_done <= @legs.size and @grip <= full_grip
  // He can't both arrive and fall.
  claim @legs_done < @legs.size or @grip > 0

pub type Status = flying | home | fallen

pub type Refusal = silent | out_of_breath | last_grip

// What came of one direction. `destination` is a position in the leg's view.
pub data Turn { leg_index: Size, phrase: Phrase, destination: Size, is_right: Bool }

pub fn Journey.new(take legs: List<Leg>) -> Journey {
  claim identical(result.legs, legs) and result.legs_done == 0 and result.grip == 8

  Journey { legs }
}

pub fn Journey.status(self) -> Status {
  claim (result is :fallen) == (@grip == 0) and (result is :home) == (@legs_done == @legs.size)

  if @grip == 0 { :fallen } else if @legs_done == @legs.size { :home } else { :flying }
}

pub fn Journey.leg(self) -> read Leg {
  require @legs_done < @legs.size

  @legs[@legs_done]
}

// Why he won't say this, if he won't.
pub fn Journey.refusal(self, phrase: Phrase) -> Refusal? {
  require @status() is :flying

  if phrase.words.is_empty() { return :silent }
  if phrase.words.size > @leg().breath() { return :out_of_breath }
  if phrase.clear is not none and @grip <= clear_sound_cost { return :last_grip }
  none
}

// All that a direction does: where it leads, whether he gets on, and what it costs.
pub spec fn is_after_turn(before: Journey, turn: Turn, after: Journey) -> Bool {
  leg = before.legs.get(before.legs_done) else return false
  cost = match (turn.phrase.clear is not none, turn.is_right) {
    (false, true) => 0
    (true, true) => 1
    (false, false) => min(2, before.grip)
    (true, false) => min(3, before.grip)
  }

  turn.leg_index == before.legs_done
    and turn.destination == leg.landscape.destination(turn.phrase)
    and turn.is_right == (turn.destination == leg.landscape.target_position())
    and identical(after.legs, before.legs)
    and after.grip == before.grip - cost
    and after.legs_done == before.legs_done + if turn.is_right { 1 } else { 0 }
}

// After a wrong turn, the geese circle back to the same landscape.
pub fn Journey.say(edit self, phrase: Phrase) -> Turn {
  require @status() is :flying
  spec leg = (old self).leg()
  spec is_mouth_open = phrase.clear is not none

  claim fails
    == (phrase.words.is_empty()
      or phrase.words.size > leg.breath()
      or (is_mouth_open and old @grip == 1))
  claim if fails { identical(self, old self) }
  claim identical(@legs, old @legs)
  claim if succeeds {
    result.phrase == phrase and is_after_turn(old self, result, self)
  }

  // Opening his mouth is never free.
  claim if succeeds and is_mouth_open { @grip < old @grip }

  // He never falls on the way to the right landmark.
  claim if succeeds and result.is_right { @status() is not :fallen }

  // He's never stuck. However weak his grip, the safe words get him on, and cost nothing.
  claim if phrase.words == leg.safe_words and not is_mouth_open {
    succeeds and @legs_done == old @legs_done + 1 and @grip == old @grip
  }

  if @refusal(phrase) is some(refusal) { fail refusal }
  destination = @leg().landscape.destination(phrase)
  is_right = destination == @leg().landscape.target_position()
  turn = Turn { leg_index: @legs_done, phrase, destination, is_right }

  if phrase.clear is not none { @grip -= clear_sound_cost }
  if is_right { @legs_done += 1 } else { @grip -= min(wrong_turn_cost, @grip) }
  turn
}
