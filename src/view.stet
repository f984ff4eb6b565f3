// The frame around the pages, and the keys that work on all of them.
import colors { ColorSupport }
import extra/term_ui as ui
import extra/tui { Style }
import ./app { App }
import ./help

// This runs again after every key or timer, so the state may only change inside a handler.
pub fn show(edit app: App, palette: ColorSupport) {
  header(app)
  match app.page {
    :bark => app.bark.show(edit app.game, palette)
    :ends => app.ends.show(app.game.outside, palette)
    :saw => if app.saw.show(app.game, palette) { app.cut() }
    :boards => app.boards.show(app.sawn(), palette)
    :growth => app.growth.show(app.sawn().tree, palette)
  }

  for page in app.pages() {
    if ui.is_pressed(:char(page.key)) { app.page = page }
  }

  if ui.is_pressed(:tab) { app.turn_page() }
  if app.game.sawn is not none and ui.is_pressed(:char('n')) { app.next_log() }
  if ui.is_pressed(:char('q')) { ui.quit() }
  if ui.is_pressed(:char('?')) { app.is_help_open = true }
  if app.is_help_open and help.show() { app.is_help_open = false }
}

fn header(app: App) {
  ui.row(() => {
    ui.label(" Log {app.game.number} ", style: Style { bold: true })
    for page in app.pages() {
      ui.label(" {page.key} {page.title} ", style: Style { reverse: page == app.page })
    }

    ui.spacer()
    ui.label("? help  q quit ", style: ui.theme().muted)
  })
}
