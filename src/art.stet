// The pictures. Each landmark's is drawn in its color, with its condition in the air above it.
import extra/tui
import ./landmark { Color, Condition, Thing }

const picture_width = 13
const picture_height = 4

// Each picture follows a line with its thing's name.
const picture_file: [u8] = embed "pictures.txt"
const pictures: List<List<Text>> = Thing.all.map(thing => read_picture(thing))

fn read_picture(thing: Thing) -> List<Text> {
  lines = (picture_file.utf8() else panic("pictures.txt is UTF-8")).lines()
  title = lines.find(thing.name) else panic("every thing has a picture")
  lines[title + 1..][..picture_height].map(line => line.pad_end(picture_width))
}

pub fn picture(thing: Thing) -> [Text] { pictures[Int(thing)] }

pub table ink(color: Color) -> tui.Color {
  :blue  => :numbered(39)
  :brown => :numbered(130)
  :gold  => :numbered(220)
  :gray  => :numbered(245)
  :green => :numbered(40)
  :red   => :numbered(196)
  :white => :usual
}

pub table air(condition: Condition) -> (Str, tui.Color) {
  :bright => (`\  |  /`, :yellow)
  :calm   => (`z Z z`, :magenta)
  :cold   => (`* . * . *`, :cyan)
  :foul   => (`s S s S s`, :green)
  :hot    => (`) ( ) ( )`, :red)
  :loud   => (`! ♪ ! ♪ !`, :magenta)
  :wet    => (`/ / / / /`, :blue)
}

test "every picture fits its frame" {
  expect picture(each(Thing.all)).all(line => line.char_count() == picture_width)
}
