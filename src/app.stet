// What the player is doing, and what each key does about it. This knows nothing about the screen.
import extra/tui { Key }
import ./draft { Draft, UnknownWord }
import ./journey { Journey, Refusal, Turn }
import ./route

pub const flight_beats = 18

// A flight keeps the grip that he had before it, so that the screen needn't spoil the verdict.
pub type Stage = typing | flight(Turn, grip_before: Size) | verdict(Turn) | ending

// What's in front of the game, and takes its keys.
pub type Cover = rules | quit_question

// Why the last direction wasn't said.
pub type Notice = unknown_word(Text) | refused(Refusal)

pub type App {
  pub readonly seed: Int,
  pub readonly journey: Journey,
  pub readonly stage: Stage = :typing,
  // How long this stage has lasted. Only the animation depends on it.
  pub readonly beat: Size = 0,
  pub readonly draft: Draft = Draft.new(),
  pub readonly notice: Notice? = none,
  pub readonly cover: Cover? = :rules,
  pub readonly has_quit: Bool = false,
}

pub fn App.new(seed: Int) -> App { App { seed, journey: Journey.new(route.plan(seed)) } }

pub fn App.press(edit self, key: Key) {
  match (@cover, key) {
    (some(:quit_question), :char('y' | 'Y')) => @has_quit = true
    (some(_), _) => @cover = none
    (none, :char('?')) => @cover = :rules
    (none, :escape) => if @stage is :ending { @has_quit = true } else { @cover = :quit_question }
    (none, _) => @play(key)
  }
}

fn App.play(edit self, key: Key) {
  match @stage {
    :typing => @edit_draft(key)
    :flight(turn, _) => if key is :enter { @begin(:verdict(turn)) }
    :verdict(_) => if key is :enter {
      @begin(if @journey.status() is :flying { :typing } else { :ending })
    }
    :ending => if key is :enter { self = App { ..App.new(@seed +% 1), cover: none } }
  }
}

pub fn App.tick(edit self) {
  @beat += 1
  if @stage is :flight(turn, _) and @beat > flight_beats { @begin(:verdict(turn)) }
}

fn App.begin(edit self, take stage: Stage) {
  @stage = stage
  @beat = 0
}

fn App.edit_draft(edit self, key: Key) {
  @notice = none
  match key {
    :char(char) => @draft.type_char(char)
    :backspace => @draft.backspace()
    :left => @draft.move_clear(-1)
    :right => @draft.move_clear(1)
    :enter => @speak()
    else => {}
  }
}

// A direction that's refused stays on the line, to be mended.
fn App.speak(edit self) {
  grip_before = @journey.grip
  turn = @journey.say(@draft.phrase()) catch e {
    @notice = match e {
      UnknownWord(word) => Notice.unknown_word(word.spelling)
      Refusal(reason) => Notice.refused(reason)
    }

    return
  }

  @draft = Draft.new()
  @begin(:flight(turn, grip_before))
}
