// One game: how far the turtle has come, and how well he's holding on.
import ./leg { Leg }
import ./speech { Phrase }

pub const full_grip = 8
pub const clear_sound_cost = 1
pub const wrong_turn_cost = 2

pub type Journey {
  pub readonly legs: List<Leg>,
  pub readonly legs_done: Size = 0,
  pub readonly grip: Size = full_grip,
}
  claim @legs_done <= @legs.size and @grip <= full_grip
  // He can't both arrive and fall.
  claim @legs_done < @legs.size or @grip > 0

pub type Status = flying | home | fallen

pub type Refusal = silent | out_of_breath | last_grip

// What came of one direction. `destination` is a position in the leg's view.
pub data Turn { leg_index: Size, phrase: Phrase, destination: Size, is_right: Bool }

pub fn Journey.new(take legs: List<Leg>) -> Journey { Journey { legs } }

pub fn Journey.status(self) -> Status {
  if @grip == 0 { :fallen } else if @legs_done == @legs.size { :home } else { :flying }
}

pub fn Journey.leg(self) -> read Leg {
  require @legs_done < @legs.size

  @legs[@legs_done]
}

// Why he won't say this, if he won't.
fn Journey.refusal(self, phrase: Phrase) -> Refusal? {
  if phrase.words.is_empty() { return :silent }
  if phrase.words.size > @leg().breath() { return :out_of_breath }
  if phrase.clear is not none and @grip <= clear_sound_cost { return :last_grip }
  none
}

// After a wrong turn, the geese circle back to the same landscape.
pub fn Journey.say(edit self, phrase: Phrase) -> Turn {
  require @status() is :flying
  spec leg = (old self).leg()
  spec is_mouth_open = phrase.clear is not none

  claim fails
    == (phrase.words.is_empty()
      or phrase.words.size > leg.breath()
      or (is_mouth_open and old @grip == 1))
  claim if fails { identical(self, old self) }
  claim identical(@legs, old @legs)
  claim if succeeds {
    result.destination == leg.destination(phrase)
      and result.is_right == (result.destination == leg.target_position())
      and @legs_done == old @legs_done + if result.is_right { 1 } else { 0 }
  }

  claim if succeeds {
    match (is_mouth_open, result.is_right) {
      (false, true) => @grip == old @grip
      (true, true) => @grip == old @grip - 1
      (false, false) => @grip == max(old @grip - 2, 0)
      (true, false) => @grip == max(old @grip - 3, 0)
    }
  }

  // He never falls on the way to the right landmark.
  claim if succeeds and result.is_right { @status() is not :fallen }

  // He's never stuck. However weak his grip, the safe words get him on, and cost nothing.
  claim if phrase.words == leg.safe_words and not is_mouth_open {
    succeeds and @legs_done == old @legs_done + 1 and @grip == old @grip
  }

  if @refusal(phrase) is some(refusal) { fail refusal }
  destination = @leg().destination(phrase)
  is_right = destination == @leg().target_position()
  turn = Turn { leg_index: @legs_done, phrase, destination, is_right }

  if phrase.clear is not none { @grip -= clear_sound_cost }
  if is_right { @legs_done += 1 } else { @grip -= min(wrong_turn_cost, @grip) }
  turn
}
