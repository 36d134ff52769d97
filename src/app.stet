// What the player is doing, and what each key does about it. This knows nothing about the screen.
// Times, such as `now`, are counted from the start of the program.
import extra/tui { Key }
import ./draft { Draft, is_after_backspace, is_after_char, is_well_spelled, spells }
import ./journey {
  Journey, MealRefusal, Refusal, Turn, has_fresh_way, is_after_flying_on, is_after_meal,
  is_after_turn, is_open_way, is_setting_out, is_too_hoarse,
}
import ./route

pub const flight_beats = 18

// An Enter this soon after a flight ends by itself was meant to skip it. This isn't counted in
// beats, since those stop while the game is suspended or the window is too small.
const verdict_wait = 500ms

// Typing keeps whether his voice is back, since that's too slow to work out for every frame.
// A flight keeps what he had before it, so that the screen needn't spoil the verdict.
// A verdict keeps the time that its flight ended by itself, or none if that was skipped.
pub type Stage =
  | typing(has_voice_back: Bool)
  | flight(Turn, grip_before: Size, berries_before: Size)
  | verdict(Turn, arrived_at: Duration?)
  | camp
  | ending

// What's in front of the game, and takes its keys.
pub type Cover = rules | quit_question

// Why he just refused to say a direction, or to eat a berry.
pub type Complaint = unknown_word(Text) | refused(Refusal) | refused_meal(MealRefusal)

// A stage, and all that starts afresh with it. To start a stage, replace this whole record.
pub data StageState {
  stage: Stage,
  // How long this stage has lasted. Only the animation depends on it.
  beat: Size = 0,
  draft: Draft = Draft.new(),
  complaint: Complaint? = none,
}

pub type App {
  pub readonly seed: Int,
  pub readonly journey: Journey,
  pub readonly current: StageState,
  pub readonly cover: Cover? = :rules,
  pub readonly has_quit: Bool = false,
}
  claim suits(@current.stage, @journey)
  // Nothing that's pressed between directions gets into the next one.
  claim if @current.stage is not :typing(_) {
    @current.draft.text.is_empty() and @current.draft.clear is none
  }
  // Only a key can change the journey or the line. Time can't, and nor can a method that's added.
  claim every pub method except [press] {
    identical(@journey, old @journey) and @current.draft == old @current.draft
  }

// He's only asked for a direction while he's flying, and there's no ending until he isn't. What's
// kept about his voice is never out of date.
spec fn suits(stage: Stage, journey: Journey) -> Bool {
  match stage {
    :typing(has_voice_back) => journey.status() is :flying
      and journey.place is not :camp
      and has_voice_back == not has_fresh_way(journey)
    :camp => journey.place is :camp
    :ending => journey.status() is not :flying
    :flight(_, _, _) | :verdict(_, _) => true
  }
}

pub fn App.new(seed: Int) -> App {
  claim result.seed == seed and is_at_start(result)

  journey = Journey.new(route.plan(seed), route.plan_side_trips(seed))
  App { seed, current: StageState { stage: stage_for(journey) }, journey }
}

// Whether he's setting out, with all of his grip, on the whole route of the app's seed.
spec fn is_at_start(app: App) -> Bool {
  identical(app.journey.legs, route.plan(app.seed))
    and identical(app.journey.side_trips, route.plan_side_trips(app.seed))
    and is_setting_out(app.journey)
}

// Whether he knows every word on the line, and has the breath, the grip and the voice to say it.
spec fn can_say(draft: Draft, journey: Journey) -> Bool {
  leg = journey.legs.get(journey.legs_done) else return false
  is_well_spelled(draft.text)
    and 1 <= draft.text.word_list().size <= journey.place.breath(leg)
    and (draft.clear is none or journey.grip > 1)
    and not is_too_hoarse(journey, draft.preview())
}

// Why Enter would refuse the line as it stands, if it would.
pub fn App.complaint_about_line(self) -> Complaint? {
  require @current.stage is :typing(_)
  claim (result is none) == can_say(@current.draft, @journey)

  phrase = @current.draft.phrase() catch e { return Complaint.unknown_word(e.spelling) }
  @journey.refusal(phrase).map(reason => Complaint.refused(reason))
}

pub fn App.press(edit self, key: Key, now: Duration) {
  spec before = old self
  spec stage_before = before.current.stage
  spec draft_before = before.current.draft
  spec is_typing = before.cover is none and stage_before is :typing(_)
  spec is_camping = before.cover is none and stage_before is :camp
  spec is_too_soon = stage_before is :verdict(_, some(arrived_at)) and now - arrived_at < 500ms
  spec enters = key is :enter and before.cover is none
  spec speaks = enters and is_typing and can_say(draft_before, before.journey)
  spec eats = key is :char('e' | 'E') and is_camping
  spec flies_on =
    key is :tab and (is_camping or (is_typing and before.journey.place is :side_trip(_)))
  spec restarts = key is :tab and before.cover is none and stage_before is :ending

  // At every stage

  claim terminates

  // Only these keys change the seed, the journey or the stage. So a refused line costs nothing,
  // and no key shortens or lengthens a verdict's wait.
  claim restarts or @seed == before.seed
  claim speaks or eats or flies_on or restarts or identical(@journey, before.journey)
  claim (enters and not is_too_soon) or flies_on or restarts or @current.stage == stage_before

  // Until it's said or passed up, the line changes only as it's typed.
  claim speaks or flies_on or match (is_typing, key) {
    (true, :char(char)) => is_after_char(draft_before, char, @current.draft)
    (true, :backspace) => is_after_backspace(draft_before, @current.draft)
    (true, :left | :right) => @current.draft.text == draft_before.text
    else => @current.draft == draft_before
  }

  // While he's asked for a direction

  // Enter says just the words on the line, once, with just the sound that was picked made clear.
  claim if speaks {
    @current.stage is :flight(turn, grip_before, berries_before)
      and spells(draft_before.text, turn.phrase.words)
      and turn.phrase.clear == draft_before.clear
      and is_after_turn(before.journey, turn, @journey)
      and grip_before == before.journey.grip
      and berries_before == before.journey.berries
  }

  // If he can't say it, he's asked again.
  claim if enters and is_typing { speaks or @current.stage is :typing(_) }

  // The player is never stuck: however hoarse he is, typing an open way gets him on, for free.
  claim if enters
      and is_typing
      and before.journey.place is :leg
      and is_well_spelled(draft_before.text)
      and is_open_way(before.journey, draft_before.preview()) {
    @journey.legs_done == before.journey.legs_done + 1 and @journey.grip == before.journey.grip
  }

  // In a flight or at its verdict

  // Enter moves on, except in the half second after a verdict came up by itself.
  claim if enters and stage_before is :flight(turn, _, _) { @current.stage == :verdict(turn, none) }
  claim if enters and stage_before is :verdict(_, _) {
    is_too_soon or @current.stage is :typing(_) | :camp | :ending
  }

  // At a side trip or a camp

  // Tab passes up a side trip or leaves a camp, and the next leg starts with an empty line.
  claim if flies_on {
    is_after_flying_on(before.journey, @journey)
      and @current.stage is :typing(_)
      and @current.draft.text.is_empty()
      and @current.draft.clear is none
      and @current.complaint is none
  }

  // At a camp, e offers him a berry, and Enter does nothing.
  claim if eats { is_after_meal(before.journey, @journey) }
  claim if enters and is_camping { identical(self, before) }

  // At an ending

  // The key that brings up an ending can't also take it away, however long it's held.
  claim if stage_before is not :ending and @current.stage is :ending { key is :enter }
  claim if stage_before is :ending and key is :enter {
    identical(self, App { ..before, cover: none })
  }

  // Tab starts the next seed's journey.
  claim if restarts {
    @seed == before.seed +% 1
      and is_at_start(self)
      and @current.stage is :typing(_)
      and @cover is none
  }

  // The rules, the question and quitting

  // Any key clears a cover, and Enter never brings one up.
  claim before.cover is none or @cover is none or @has_quit
  claim if enters { @cover is none }

  // It quits just when the player says yes to the question, or presses Esc at an ending.
  claim before.has_quit
    or @has_quit == match before.cover {
      some(cover) => cover is :quit_question and key is :char('y' | 'Y')
      none => stage_before is :ending and key is :escape
    }

  match (@cover, key) {
    (some(:quit_question), :char('y' | 'Y')) => @has_quit = true
    (some(_), _) => @cover = none
    (none, :char('?')) => @cover = :rules
    (none, :escape) => if @current.stage is :ending {
      @has_quit = true
    } else {
      @cover = :quit_question
    }
    (none, _) => @play(key, now)
  }
}

fn App.play(edit self, key: Key, now: Duration) {
  match @current.stage {
    :typing(_) if key is :tab and @journey.place is :side_trip(_) => @fly_on()
    :typing(_) => @edit_draft(key)
    :flight(turn, _, _) => if key is :enter {
      @current = StageState { stage: :verdict(turn, none) }
    }
    :verdict(_, some(arrived_at)) if now - arrived_at < verdict_wait => {}
    :verdict(_, _) => if key is :enter { @current = StageState { stage: stage_for(@journey) } }
    :camp => match key {
      :char('e' | 'E') => @journey.eat() catch reason { @current.complaint = :refused_meal(reason) }
      :tab => @fly_on()
      else => {}
    }
    :ending => if key is :tab { self = App { ..App.new(@seed +% 1), cover: none } }
  }
}

// What the player is shown next, where he now is.
fn stage_for(journey: Journey) -> Stage {
  if journey.status() is not :flying { return :ending }
  if journey.place is :camp { :camp } else { :typing(journey.has_voice_back()) }
}

pub fn App.tick(edit self, now: Duration) {
  // Time only ever ends a flight, and the verdict's wait starts at that moment.
  claim @current.stage == old @current.stage
    or ((old @current.stage) is :flight(turn, _, _) and @current.stage == :verdict(turn, now))

  @current.beat += 1
  if @current.stage is :flight(turn, _, _) and @current.beat > flight_beats {
    @current = StageState { stage: :verdict(turn, now) }
  }
}

fn App.fly_on(edit self) {
  proved require @current.stage is :typing(_) | :camp

  @journey.fly_on()
  @current = StageState { stage: stage_for(@journey) }
}

fn App.edit_draft(edit self, key: Key) {
  proved require @current.stage is :typing(_)

  // This leaves out the geese's sum over a word or two, and their recursion over one syllable.
  claim never panics except [prelude.Slice.sum, "deep recursion"]

  @current.complaint = none
  match key {
    :char(char) => @current.draft.type_char(char)
    :backspace => @current.draft.backspace()
    :left => @current.draft.move_clear(-1)
    :right => @current.draft.move_clear(1)
    :enter => @speak()
    else => {}
  }
}

// A direction that's refused stays on the line, to be mended.
fn App.speak(edit self) {
  proved require @current.stage is :typing(_)

  grip_before = @journey.grip
  berries_before = @journey.berries
  turn = @journey.say(@current.draft.phrase()) catch _ {
    @current.complaint = @complaint_about_line()
    return
  }

  @current = StageState { stage: :flight(turn, grip_before, berries_before) }
}
