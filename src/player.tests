// Plays the game on a screen in memory and reads its text, for the tests of other modules.
import colors { ColorSupport }
import extra/term_ui as ui
import extra/tui { Frame }
import ./app { App }
import ./easel { Easel, paint_delay }
import ./view

// These keys, as a terminal sends them.
pub const up = "\x1b[A"
pub const down = "\x1b[B"
pub const right = "\x1b[C"
pub const left = "\x1b[D"
pub const home_key = "\x1b[H"
pub const end_key = "\x1b[F"
pub const page_up = "\x1b[5~"
pub const page_down = "\x1b[6~"
pub const escape = "\x1b"

pub data Player { app: App, session: ui.Session, easel: Easel }

pub fn Player.new(
  size: (Int, Int) = (80, 24),
  log: u32 = 1,
  palette: ColorSupport = :true_color,
) -> Player {
  Player { app: App(log), session: ui.Session(size), easel: Easel(palette) }
}

pub fn Player.frame(edit self) -> Frame {
  @session.render((edit provider) => with ui.View = edit provider {
    view.show(edit @app, edit @easel)
  })
}

pub fn Player.screen(edit self) -> Text { @frame().text() }

// Types these keys, and returns the text on the screen once it's been painted.
pub fn Player.press(edit self, keys: Str) -> Text {
  @session.send_keys(keys)
  _ = @screen()
  @session.advance(paint_delay)
  @screen()
}

// Lets this much time pass, and returns the text on the screen.
pub fn Player.wait(edit self, time: Duration) -> Text {
  for _ in 0..time.ms() / 50 {
    @session.advance(50ms)
    _ = @screen()
  }

  @screen()
}

pub fn has_all(screen: Str, phrases: [Str]) -> Bool {
  phrases.all(phrase => screen.contains(phrase))
}

// The line above the keys, on a standard terminal.
pub const note_line = 22
pub fn note_in(screen: Str) -> Text { screen.lines()[note_line].trim() }

// The digits between the bark's arrows.
pub fn mark_shown(screen: Str) -> Text {
  after = screen.cut_text("▶").1 else panic("there's no pointer")
  between = after.cut_text("◀").0.char_list()
  between.filter(glyph => glyph is '0'..='9' | '.').map(glyph => "{glyph}").join("")
}

// The numbers in a row of the saw's chart, from left to right, on a standard terminal.
pub fn counts_in(screen: Str, name: Str) -> List<Int> {
  lines = screen.lines()
  at = lines.find_where(line => line.starts_with(" {name} ")) else panic("there's no such row")
  first = lines[at].words().filter_map(word => word.to_int())
  if first.size != 18 { return first }
  second = lines[at + 1].words().filter_map(word => word.to_int())
  List.filled_by(36, index => if index % 2 == 0 { first[index / 2] } else { second[index / 2] })
}

// Visits log 1's clues in order, and chalks 2.6, 3.6, 10 and so on.
pub const survey_of_log_1 = "e]3,,]4,,]0]2..]0]5,,]1.]1..]4]0]5]7,]2]4.]3..]2..]4..]3]2"
