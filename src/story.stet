// The sentences that tell the player what has happened.
import ./app { Complaint }
import ./geese
import ./journey {
  Journey, Place, Turn, clear_sound_cost, full_grip, grip_per_berry, wrong_turn_cost,
}
import ./landscape { Landscape }
import ./leg { Leg }
import ./speech { Phrase }
import ./word { Word }

// A heading, and up to four lines that each fit the screen.
pub data Passage { heading: Text, lines: List<Text> }

pub const rules = """
  Two geese are carrying a turtle home by a stick in his mouth. Only he knows
  the way. Type a word from under the » marked « landmark, and press Enter.
  The stick blurs his sounds, so boat and goat both come out as “goog”. The
  geese fly to whichever landmark has the words that best fit what they hear.
  If two fit equally, they take the nearer, and his is always the farthest.

  Every leg has a word that nothing else in view sounds like, or in the
  Highlands a pair. He's too hoarse for the words that finished the last leg,
  but where every way needs one, a notice says that he has his voice back,
  and he may repeat any word there. Trying words on the line is free. Pick
  one sound with ← and →, and he'll open his mouth to say it clearly. That
  costs {clear_sound_cost} grip. A wrong turn costs {wrong_turn_cost}, and he only has {full_grip}.

  A side trip wins a berry, but only with a clear sound. He gets one try, or
  Tab passes it up for free. With 1 grip left, he's too weak to go. After
  legs 3, 6 and 9 the geese camp, if he has a berry and needs it. There, e
  eats one for {grip_per_berry} grip, and Tab flies on. Bring home all the berries you can.
  """

pub const quit_question = "Give up this journey? Press y to quit, or any other key to fly on."

fn quoted(words: [Word]) -> Text { "“{words.map(word => word.name).join(" ")}”" }

pub fn task(leg: Leg, place: Place) -> Text {
  target = place.landscape(leg).target
  "Send the geese to the {target.name()}, in {place.breath(leg).with_noun("word", "words")}"
}

pub const side_trip_terms: [Str; 3] = [
  "Side trip for a berry!",
  "It needs a clear sound,",
  "and he gets one try.",
]

pub const voice_is_back: [Str; 2] = ["His voice is back here.", "He may repeat a word."]

pub const open_mouth_warning =
  "He will open his mouth for that sound, and lose {clear_sound_cost} grip."

pub fn complaint_text(complaint: Complaint) -> Text {
  match complaint {
    :unknown_word(spelling) => "Use the words under the landmarks. He doesn't know “{spelling}”."
    :refused(:silent) => "The geese are waiting. Type a word first."
    :refused(:out_of_breath) => "He hasn't the breath for that many words."
    :refused(:last_grip) => "He'd fall! With so little grip, he has to keep his mouth shut."
    :refused(:hoarse(word)) => "He's too hoarse to say {quoted([word])} again."
    :refused_meal(:no_berry) => "He has no berry left to eat."
    :refused_meal(:full_grip) => "His grip is already full, so a berry would be wasted."
  }
}

pub fn verdict(leg: Leg, turn: Turn, grip_left: Size) -> Passage {
  lines = if turn.place is :side_trip(trip) {
    side_trip_verdict(trip.landscape, turn, grip_left)
  } else {
    leg_verdict(leg.landscape, turn, grip_left)
  }

  Passage { heading: if turn.is_right { "Honk! Right on course" } else { "Wrong turn!" }, lines }
}

const cost_of_opening = "Opening his mouth cost {clear_sound_cost} grip."

fn leg_verdict(landscape: Landscape, turn: Turn, grip_left: Size) -> List<Text> {
  var lines: List<Text> = [what_came_out(turn.phrase), where_they_flew(landscape, turn)]
  if turn.phrase.clear is not none {
    advice = if turn.is_right { " {quoted(turn.open_way.words)} would have been free." } else { "" }
    lines.push(cost_of_opening + advice)
  }

  if not turn.is_right { lines.push(why_it_went_wrong(landscape, turn, grip_left)) }
  if turn.misses_side_trip {
    lines.push("He's too weak for the side trip, so the geese fly on.")
  }

  lines
}

// The cost of opening his mouth shares the first row, to leave a row for the berry.
fn side_trip_verdict(landscape: Landscape, turn: Turn, grip_left: Size) -> List<Text> {
  spoken = what_came_out(turn.phrase)
  first = if turn.phrase.clear is none { spoken } else { "{spoken} {cost_of_opening}" }
  flown = where_they_flew(landscape, turn)
  if turn.is_right { return [first, flown, "He wins a berry!"] }
  [first, flown, why_it_went_wrong(landscape, turn, grip_left), hint(turn.open_way)]
}

fn what_came_out(phrase: Phrase) -> Text {
  "He meant {quoted(phrase.words)}, and out came “{phrase.mumble().spelling()}”."
}

fn where_they_flew(landscape: Landscape, turn: Turn) -> Text {
  chosen = landscape.view()[turn.destination]
  understood = turn.phrase.mumble().words.map(heard => geese.closest_word(heard, chosen))
  "The geese took it for {quoted(understood)}, and flew to the {chosen.name()}."
}

fn why_it_went_wrong(landscape: Landscape, turn: Turn, grip_left: Size) -> Text {
  mumble = turn.phrase.mumble()
  chosen = landscape.view()[turn.destination]
  is_tie = geese.mismatch(mumble, chosen) == geese.mismatch(mumble, landscape.target)
  reason = if is_tie { "It fit as well, and was nearer." } else { "It was the better fit." }
  amount = if grip_left == 0 { "the last of his" } else { "{wrong_turn_cost}" }
  "{reason} The swerve back costs {amount} grip."
}

fn hint(way: Phrase) -> Text {
  spot = way.clear else panic("a side trip's way has a clear sound")
  sound = sound_name(way.words[spot.word], spot.sound)
  "{quoted(way.words)} with its {sound} clear would have won the berry."
}

// A few words, such as tent, have the same sound twice.
fn sound_name(word: Word, position: Size) -> Text {
  sound = word.sounds[position]
  if word.sounds[..position].has(sound) { return "second “{sound.name}”" }
  if word.sounds[position + 1..].has(sound) { return "first “{sound.name}”" }
  "“{sound.name}”"
}

pub const camp = Passage {
  heading: "Camp",
  lines: [
    "The geese land, and for once his mouth isn't full.",
    "Each berry that he eats gives back {grip_per_berry} grip, up to {full_grip}.",
    "Only those that he doesn't eat count when he gets home.",
  ],
}

pub fn ending(journey: Journey) -> Passage {
  if journey.status() is :fallen {
    way = journey.open_way()
    advice = if journey.place is :side_trip(_) {
      hint(way)
    } else {
      "{quoted(way.words)} would have done it, as he now says very clearly."
    }

    return Passage {
      heading: "He let go",
      lines: [
        "Down he tumbles, into a haystack. It will be a long walk.",
        "He flew {journey.legs_done} of {journey.legs.size} legs.",
        advice,
      ],
    }
  }

  Passage {
    heading: "Home!",
    lines: [
      "Splash. He spits out the stick, with {journey.grip} of {full_grip} grip to spare.",
      "He brought home {journey.berries} of {journey.side_trips.size} berries.",
      praise(journey.berries, journey.grip, journey.has_turned_wrong),
    ],
  }
}

table praise(berries: Size, grip: Size, has_turned_wrong: Bool) -> Str {
  7 | _     | _     => "All seven! The whole lake feasts, and he talks with his mouth full."
  _ | 8     | false => "Not one slip. The geese will tell their goslings of the Great Mumbler."
  _ | 5..=8 | _     => "The geese agree that he's remarkably well spoken, for a turtle."
  _ | 2..=4 | _     => "His jaw aches, and he has no wish to see another stick."
  _ | _     | _     => "He made it by the skin of his beak. Nobody mentions the flight again."
}
