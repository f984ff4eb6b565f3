// Plays the game on a screen in memory, for the tests of other modules.
import colors { ColorSupport }
import extra/term_ui as ui
import extra/tui { Frame }
import ./app { App }
import ./easel { Easel, paint_delay }
import ./game { Game, Sawn }
import ./sawmill { Angle }
import ./view

pub data Player { app: App, session: ui.Session, easel: Easel }

pub fn Player.new(
  size: (Int, Int) = (80, 24),
  log: u32 = 1,
  palette: ColorSupport = :true_color,
) -> Player {
  Player { app: App(log), session: ui.Session(size), easel: Easel(palette) }
}

pub fn Player.frame(edit self) -> Frame {
  @session.render((edit provider) => with ui.View = edit provider {
    view.show(edit @app, edit @easel)
  })
}

pub fn Player.screen(edit self) -> Text { @frame().text() }

// Types these keys, and returns the text on the screen once it's been painted.
pub fn Player.press(edit self, keys: Str) -> Text {
  @session.send_keys(keys)
  _ = @screen()
  @session.advance(paint_delay)
  @screen()
}

// Lets this much time pass, and returns the text on the screen.
pub fn Player.wait(edit self, time: Duration) -> Text {
  for _ in 0..time.ms() / 50 {
    @session.advance(50ms)
    _ = @screen()
  }

  @screen()
}

pub fn sawn_log(number: u32, angle: Angle) -> Sawn {
  var game = Game(number)
  game.cut(angle)
  game.sawn else panic("it wasn't sawn")
}
