// The frame around the pages, and the keys that work on all of them.
import colors { ColorSupport }
import extra/term_ui as ui
import extra/tui { Style }
import ./app { App }

// This runs again after every key or timer, so the state may only change inside a handler.
pub fn show(edit app: App, palette: ColorSupport) {
  ui.label(" Reading the Log no. {app.game.number}", style: Style { bold: true })
  app.bark.show(edit app.game, palette)
  if ui.is_pressed(:char('q')) { ui.quit() }
}
