// Draws a landscape, with each landmark's words beneath it.
import extra/tui { Frame, Style }
import ./art
import ./geese
import ./landmark { Landmark }
import ./landscape { Landscape }
import ./speech { Mumble }
import ./word { Word }

pub const width = 80
pub const height = 14

const air_row = 4
const picture_row = 5
const ground_row = 9
const words_row = 10
const caption_row = 13

const grass = Style { color: :green, dim: true }
pub const berry = Style { color: :magenta, bold: true }
const goal = Style { color: :yellow, bold: true, reverse: true }

// The column of the middle of a landmark. The view is turned by a different amount for each
// target, so that the target isn't always at the right-hand end.
pub fn column_of(landscape: Landscape, position: Size) -> Int {
  count = landscape.view().size
  place = (position + Int(landscape.target.thing) + Int(landscape.target.color) + 1) % count
  width * (2 * place + 1) / (2 * count)
}

pub fn put_centered(edit frame: Frame, middle: Int, row: Int, text: Str, style: Style) {
  frame.put(middle - text.char_count() / 2, row, text, style)
}

pub fn draw_ground(edit frame: Frame, row: Int) { frame.put(0, row, `"`.repeat(width), grass) }

pub fn draw_landscape(edit frame: Frame, landscape: Landscape) {
  draw_ground(edit frame, ground_row)
  for position, landmark in landscape.view() {
    middle = column_of(landscape, position)
    draw_landmark(edit frame, middle, landmark)
    if position == landscape.target_position() {
      put_centered(edit frame, middle, ground_row, " » {landmark.thing.name} « ", goal)
    }

    miles = (position + 1).with_noun("mile", "miles")
    put_centered(edit frame, middle, caption_row, miles, Style { dim: true })
  }
}

// The berry takes the place of whatever is in the air above the target.
pub fn draw_berry(edit frame: Frame, landscape: Landscape) {
  middle = column_of(landscape, landscape.target_position())
  put_centered(edit frame, middle, air_row, " ● berry ", berry)
}

// Shows how far the mumble was from each landmark, beside its distance.
pub fn draw_mismatches(edit frame: Frame, landscape: Landscape, mumble: Mumble) {
  for position, landmark in landscape.view() {
    mismatch = geese.mismatch(mumble, landmark)
    caption = "{position + 1} mi, {if mismatch == 0 { "fits" } else { "{mismatch} off" }}"
    style = if mismatch == 0 { Style { color: :cyan, bold: true } } else { Style { dim: true } }
    put_centered(edit frame, column_of(landscape, position), caption_row, caption, style)
  }
}

fn draw_landmark(edit frame: Frame, middle: Int, landmark: Landmark) {
  (air, air_color) = art.air(landmark.condition)
  put_centered(edit frame, middle, air_row, air, Style { color: air_color })

  ink = Style { color: art.ink(landmark.color) }
  for row, line in art.picture(landmark.thing) {
    put_centered(edit frame, middle, picture_row + row, line, ink)
  }

  put_centered(edit frame, middle, ground_row, " {landmark.thing.name} ", Style { bold: true })
  draw_words(edit frame, middle, words_row, landmark.thing.words[1..], Style { bold: true })
  draw_words(edit frame, middle, words_row + 1, landmark.color.words, ink)
  draw_words(edit frame, middle, words_row + 2, landmark.condition.words, Style {})
}

fn draw_words(edit frame: Frame, middle: Int, row: Int, words: [Word], style: Style) {
  put_centered(edit frame, middle, row, words.map(word => word.name).join(" "), style)
}
