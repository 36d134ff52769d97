// Lays out the screen: the journey so far, the landscape, the turtle's words, and the keys.
import extra/term_ui as ui
import extra/tui { Frame, Style }
import ./app { App, Complaint }
import ./journey { Journey, Place, Turn, full_grip }
import ./route
import ./scene { width }
import ./side_trip { SideTrip }
import ./sky
import ./sound { Blur, Sound }
import ./speech { Phrase }
import ./story { Passage }

const beat_length = 80ms

const height = 24
const middle = width / 2

// The game's rows, from the top. The panel and the chart each start with a heading.
const top_row = 0
const scene_row = 1
const panel_row = scene_row + scene.height
const chart_row = 20
const keys_row = height - 1

// Text starts at the margin. A heading's line runs on for a little before it.
const margin = 3
const heading_inset = 2

// The columns of the top row.
const country_column = 1
const place_column = 16
const marks_column = 30
const berries_column = 45
const grip_column = 56

// In the picture, a side trip's terms go to the left of the geese, and the notice that his voice is
// back goes to their right.
const sky_text_row = 1
const terms_column = 1
const voice_column = 56

// The panel, while he types. Its last row is for a cost or a complaint.
const line_row = panel_row + 1
const sounds_row = panel_row + 2
const noises_row = panel_row + 3
const message_row = panel_row + 4
const draft_column = 15

const chart_columns: [Int; 4] = [margin, 22, 47, 62]

// The rules take the whole page, under the geese and the title.
const title_row = 4
const rules_row = 6
const rules_column = 2

const plain = Style {}
const muted = Style { dim: true }
const blurred = Style { color: :cyan, bold: true }
const good = Style { color: :green, bold: true }
const bad = Style { color: :red, bold: true }
const accent = Style { color: :yellow, bold: true }

pub fn show(edit app: App) {
  ui.with_size((columns, rows) => {
    // The game waits, since a key pressed at a landscape that can't be seen could cost grip.
    if columns < width or rows < height {
      return ui.text("Please enlarge the window to {width} by {height}, or press Ctrl-C to quit.")
    }

    take_input(edit app)
    ui.canvas(
      (edit frame) => frame.put_frame((columns - width) / 2, (rows - height) / 2, page_of(app))
    )
  })
}

fn take_input(edit app: App) {
  ui.intercept_keys(event => {
    app.press(key_of(event) else return false, ui.elapsed())
    if app.has_quit { ui.quit() }
    true
  })

  if ui.every("beat", beat_length) { app.tick(ui.elapsed()) }
}

// The game takes plain keys, and leaves chords such as Ctrl-C to the library.
fn key_of(event: tui.Event) -> tui.Key? {
  match event {
    :key(key, :plain) => key
    :key(:char('h'), :ctrl) => :backspace  // Some terminals send this for Backspace.
    else => none
  }
}

fn page_of(app: App) -> Frame {
  var page = Frame.new((width, height))
  match app.cover {
    none => draw_game(edit page, app)
    some(:rules) => draw_rules(edit page, app.current.beat)
    some(:quit_question) => {
      draw_game(edit page, app)
      page.put(margin, keys_row, story.quit_question.pad_end(width), bad)
    }
  }

  page
}

fn draw_rules(edit page: Frame, beat: Size) {
  var banner = Frame.new((width, title_row))
  sky.draw_flyers(edit banner, middle, beat)
  page.put_frame(0, 0, banner)
  scene.put_centered(edit page, middle, title_row, "TURTLE WITH HIS MOUTH FULL", accent)
  for row, line in story.rules.lines() { page.put(rules_column, rules_row + row, line, plain) }
  scene.put_centered(edit page, middle, keys_row, "Press any key", muted)
}

// Each of the screens below draws its own top row, picture, panel and keys.
fn draw_game(edit page: Frame, app: App) {
  match app.current.stage {
    :typing(has_voice_back) if app.journey.place is :side_trip(trip) =>
      draw_side_trip(edit page, app, trip, has_voice_back)
    :typing(has_voice_back) => draw_leg(edit page, app, has_voice_back)
    :flight(turn, grip, berries) => draw_flight(edit page, app, turn, grip, berries)
    :verdict(turn, _) => draw_verdict(edit page, app, turn)
    :camp => draw_camp(edit page, app)
    :ending => draw_ending(edit page, app)
  }

  draw_chart(edit page)
  seed = " seed {app.seed} "
  page.put(width - heading_inset - seed.size, chart_row, seed, muted)
}

const typing_keys = "Enter say it   ←→ pick one clear sound"

fn draw_leg(edit page: Frame, app: App, has_voice_back: Bool) {
  draw_top_row(edit page, app.journey)
  draw_picture(edit page, (edit picture) => {
    scene.draw_landscape(edit picture, app.journey.leg().landscape)
    sky.draw_flyers(edit picture, middle, app.current.beat)
    if has_voice_back {
      draw_in_sky(edit picture, voice_column, story.voice_is_back, good)
    }
  })

  draw_draft(edit page, app)
  draw_keys(edit page, typing_keys)
}

fn draw_side_trip(edit page: Frame, app: App, trip: SideTrip, has_voice_back: Bool) {
  draw_top_row(edit page, app.journey)
  draw_picture(edit page, (edit picture) => {
    scene.draw_landscape(edit picture, trip.landscape)
    scene.draw_berry(edit picture, trip.landscape)
    sky.draw_flyers(edit picture, middle, app.current.beat)
    draw_in_sky(edit picture, terms_column, story.side_trip_terms, accent)
    if has_voice_back {
      draw_in_sky(edit picture, voice_column, story.voice_is_back, good)
    }
  })

  draw_draft(edit page, app)
  draw_keys(edit page, "{typing_keys}   Tab pass it up")
}

// It shows what he had before the flight, so as not to give the verdict away.
fn draw_flight(edit page: Frame, app: App, turn: Turn, grip_before: Size, berries_before: Size) {
  draw_progress(edit page, turn.leg_index, turn.place)
  draw_grip_and_berries(edit page, grip_before, berries_before)

  landscape = turn.place.landscape(app.journey.legs[turn.leg_index])
  destination = scene.column_of(landscape, turn.destination)
  draw_picture(edit page, (edit picture) => {
    scene.draw_landscape(edit picture, landscape)
    if turn.place is :side_trip(_) { scene.draw_berry(edit picture, landscape) }
    sky.draw_flight(edit picture, turn.phrase, destination, app.current.beat)
  })

  draw_heading(edit page, panel_row, "The geese are listening", plain)
  draw_keys(edit page, "Enter skip")
}

// It shows where he spoke, though the journey may have moved on from there.
fn draw_verdict(edit page: Frame, app: App, turn: Turn) {
  draw_progress(edit page, turn.leg_index, turn.place)
  draw_grip_and_berries(edit page, app.journey.grip, app.journey.berries)

  leg = app.journey.legs[turn.leg_index]
  landscape = turn.place.landscape(leg)
  destination = scene.column_of(landscape, turn.destination)
  face = if turn.is_right { "(^=^)" } else { "(O=O)" }
  draw_picture(edit page, (edit picture) => {
    scene.draw_landscape(edit picture, landscape)
    if turn.place is :side_trip(_) and not turn.is_right {
      scene.draw_berry(edit picture, landscape)
    }

    sky.draw_flyers(edit picture, destination, app.current.beat, face)
    scene.draw_mismatches(edit picture, landscape, turn.phrase.mumble())
  })

  draw_passage(edit page, story.verdict(leg, turn, app.journey.grip), is_good: turn.is_right)
  draw_keys(edit page, "Enter go on")
}

fn draw_camp(edit page: Frame, app: App) {
  draw_top_row(edit page, app.journey)
  draw_picture(
    edit page,
    (edit picture) => sky.draw_camp(edit picture, app.journey.berries, app.current.beat),
  )
  draw_passage(edit page, story.camp, is_good: true)
  if app.current.complaint is some(complaint) { draw_complaint(edit page, complaint) }
  draw_keys(edit page, "e eat a berry   Tab fly on")
}

fn draw_ending(edit page: Frame, app: App) {
  is_home = app.journey.status() is :home
  draw_top_row(edit page, app.journey)
  draw_picture(
    edit page,
    (edit picture) => sky.draw_ending(edit picture, is_home, app.current.beat),
  )
  draw_passage(edit page, story.ending(app.journey), is_good: is_home)
  draw_keys(edit page, "Tab new journey")
}

// The picture has a frame of its own, so that nothing in it spills onto the other rows.
fn draw_picture(edit page: Frame, draw: fn(edit Frame)) {
  var picture = Frame.new((width, scene.height))
  draw(edit picture)
  page.put_frame(0, scene_row, picture)
}

fn draw_in_sky(edit picture: Frame, column: Int, lines: [Str], style: Style) {
  for row, line in lines { picture.put(column, sky_text_row + row, line, style) }
}

// Shows where he is now. At home, that's still the last leg.
fn draw_top_row(edit page: Frame, journey: Journey) {
  draw_progress(edit page, min(journey.legs_done, journey.legs.size - 1), journey.place)
  draw_grip_and_berries(edit page, journey.grip, journey.berries)
}

fn draw_progress(edit page: Frame, leg_index: Size, place: Place) {
  label: Text = match place {
    :leg => "Leg {leg_index + 1} of {route.leg_count}"
    :side_trip(_) => "Side trip"
    :camp => "Camp"
  }

  page.put(country_column, top_row, route.country_of(leg_index).title, Style { bold: true })
  page.put(place_column, top_row, label, plain)
  page.put(marks_column, top_row, "●".repeat(leg_index), good)
  if place is :leg { page.append("●", accent) } else { page.append("·", muted) }
  page.append("·".repeat(route.leg_count - leg_index - 1), muted)
}

fn draw_grip_and_berries(edit page: Frame, grip: Size, berries: Size) {
  page.put(berries_column, top_row, "Berries {berries}", plain)
  page.put(grip_column, top_row, "Grip {grip} ", plain)
  page.append("█▌".repeat(grip), if grip > 4 { good } else if grip > 2 { accent } else { bad })
  page.append("· ".repeat(full_grip - grip), muted)
}

fn draw_heading(edit page: Frame, row: Int, title: Str, style: Style) {
  page.put(0, row, "─".repeat(width), muted)
  page.put(heading_inset, row, " {title} ", style)
}

fn draw_passage(edit page: Frame, passage: Passage, is_good: Bool) {
  draw_heading(edit page, panel_row, passage.heading, if is_good { good } else { bad })
  for row, line in passage.lines { page.put(margin, panel_row + 1 + row, line, plain) }
}

fn draw_draft(edit page: Frame, app: App) {
  draw_heading(edit page, panel_row, story.task(app.journey.leg(), app.journey.place), accent)
  page.put(margin, line_row, "He means", muted)
  page.put(margin, sounds_row, "Its sounds", muted)
  page.put(margin, noises_row, "Geese hear", muted)

  page.put(draft_column, line_row, app.current.draft.text, Style { bold: true })
  page.append(" ", Style { reverse: true })

  phrase = app.current.draft.preview()
  draw_sounds(edit page, phrase)

  // Once a sound is picked, the line is finished, since any edit would drop that choice.
  shown = if phrase.clear is none { app.current.complaint } else { app.complaint_about_line() }
  if shown is some(complaint) {
    draw_complaint(edit page, complaint)
  } else if phrase.clear is not none {
    page.put(margin, message_row, story.open_mouth_warning, accent)
  }
}

fn draw_complaint(edit page: Frame, complaint: Complaint) {
  page.put(margin, message_row, story.complaint_text(complaint), bad)
}

// Lines up each sound with the noise that it becomes.
fn draw_sounds(edit page: Frame, phrase: Phrase) {
  mumble = phrase.mumble()
  var column = draft_column
  for at, word in phrase.words {
    for index, noise in mumble.words[at] {
      is_clear = noise is :clear(_)
      sound = word.sounds[index].name
      page.put(column, sounds_row, sound, Style { reverse: is_clear })
      page.put(column, noises_row, noise.spelling(), if is_clear { accent } else { blurred })
      column += max(sound.size, noise.spelling().size) + 1
    }

    column += 2
  }

  if not phrase.words.is_empty() {
    page.put(column, noises_row, "“{mumble.spelling()}”", blurred)
  }
}

fn draw_chart(edit page: Frame) {
  draw_heading(edit page, chart_row, "What the stick does to his sounds", muted)
  groups: [[Blur; 4]; 2] = [[:g, :sh, :m, :w], [:i, :oo, :e, :u]]
  for row, blurs in groups {
    for at, blur in blurs {
      sounds = Sound.all.filter(sound => sound.blur == blur).map(sound => sound.name).join(" ")
      page.put(chart_columns[at], chart_row + 1 + row, "{sounds} → ", plain)
      page.append(blur.name, blurred)
    }
  }
}

fn draw_keys(edit page: Frame, keys: Str) {
  page.put(margin, keys_row, "{keys}   ? rules   Esc quit", muted)
}
