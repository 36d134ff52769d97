// Draws the geese and the turtle. Time is counted in beats, from the start of the app's stage.
import extra/tui { Frame, Style }
import ./app { flight_beats }
import ./scene { put_centered, width }
import ./speech { Phrase }

const flyers_width = 27
const beats_per_flap = 5

const wings_up = [
  ` \\\  _             _  /// `,
  `<_\\\(o>===========<o)///_>`,
  `                           `,
]

const wings_down = [
  `      _             _      `,
  `<____(o>===========<o)____>`,
  ` ///                   \\\ `,
]

const shell = Style { color: :green, bold: true }
const wood = Style { color: :numbered(130) }

fn draw_geese(edit frame: Frame, middle: Int, beat: Size) {
  for row, line in if beat / beats_per_flap % 2 == 0 { wings_up } else { wings_down } {
    put_centered(edit frame, middle, row, line, Style { bold: true })
  }

  put_centered(edit frame, middle, 1, "===========", wood)
}

fn draw_turtle(edit frame: Frame, middle: Int, row: Int, face: Str) {
  for offset, line in [face, `~(###)~`, `" "`] {
    put_centered(edit frame, middle, row + offset, line, shell)
  }
}

// Keeps both geese on the screen when they're over a landmark at its edge.
fn in_frame(column: Int) -> Int { column.clamp(flyers_width / 2, width - 1 - flyers_width / 2) }

pub fn draw_flyers(edit frame: Frame, column: Int, beat: Size, face: Str = "(o=o)") {
  draw_geese(edit frame, in_frame(column), beat)
  draw_turtle(edit frame, in_frame(column), 1, face)
}

// He speaks, the geese think it over for a third of the flight, and then they set off.
pub fn draw_flight(edit frame: Frame, phrase: Phrase, destination: Int, beat: Size) {
  pause = flight_beats / 3
  start = width / 2
  middle = start + (in_frame(destination) - start) * max(beat - pause, 0) / (flight_beats - pause)
  is_mouth_open = phrase.clear is not none and beat < pause
  draw_flyers(edit frame, middle, beat, if is_mouth_open { "(oOo)" } else { "(>=<)" })

  speech = "“{phrase.mumble().spelling()}!”"
  column = if middle > start { middle - 4 - speech.char_count() } else { middle + 5 }
  frame.put(column, 3, speech, Style { color: :cyan, bold: true })
  for side in [-6, 6] {
    frame.put(middle + side, 0, if beat < pause { "?" } else { "!" }, Style {})
  }
}

const night_sky = [
  `  *           .              *                 .-.       .  `,
  `        .            *               .        ( (           `,
  `.                          .               *   '-'     *    `,
]

const resting_geese = [
  `       _                                       _       `,
  `      (o>                                     <o)      `,
  `  ____/ )                                     ( \____  `,
  ` <_____/                                       \_____> `,
]

const flames = [[`  (  `, ` ) ) `, `( ( )`], [`  )  `, ` ( ( `, `( ) )`]]

// They sit around a fire, with the stick laid down, and his berries beside him.
pub fn draw_camp(edit frame: Frame, berries: Size, beat: Size) {
  middle = width / 2
  ground_row = 11
  scene.draw_ground(edit frame, ground_row)
  for row, line in night_sky { put_centered(edit frame, middle, 1 + row, line, Style {}) }
  for row, line in resting_geese {
    put_centered(edit frame, middle, ground_row - 4 + row, line, Style { bold: true })
  }

  for row, line in flames[beat / beats_per_flap % 2] {
    put_centered(edit frame, middle + 9, ground_row - 4 + row, line, Style { color: :red })
  }

  put_centered(edit frame, middle + 9, ground_row - 1, "=xXXXx=", wood)
  put_centered(edit frame, middle - 9, ground_row + 1, "===========", wood)
  draw_turtle(edit frame, middle - 9, ground_row - 3, "(^o^)")
  frame.put(middle - 4, ground_row - 1, "●".repeat(berries), scene.berry)
}

const lake = [
  `   \|/    .  '       '  .    \|/   `,
  ` .--|-------~~~~~~~~~~~-------|--. `,
  `(  ~    ~    ~ ~ ~ ~ ~    ~    ~  )`,
  ` '-._____~_______~_______~_____.-' `,
]

const haystack = [
  `      \ '       ' /      `,
  `     .:/|\|/|\|/|\:.     `,
  `   .:/|/|\|/|\|/|\|\:.   `,
  `__:/|/|/|\|/|\|/|\|\|\:__`,
]

// Either way he ends up dropping from the stick. What matters is what's underneath.
pub fn draw_ending(edit frame: Frame, is_home: Bool, beat: Size) {
  middle = width / 2
  ground_row = 9
  row = min(1 + beat / 2, ground_row - 1)
  face = if is_home { "(^u^)" } else if row < ground_row - 1 { "(OoO)" } else { "(@~@)" }
  draw_geese(edit frame, middle, beat)
  for offset, line in if is_home { lake } else { haystack } {
    style = Style { color: if is_home { :cyan } else { :yellow } }
    put_centered(edit frame, middle, ground_row + offset, line, style)
  }

  draw_turtle(edit frame, middle, row, face)
}
