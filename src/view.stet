// The frame around the pages, and the keys that work on all of them.
import extra/term_ui as ui
import extra/tui { Style }
import ./app { App }
import ./easel { Easel }
import ./help

// This runs again after every key or timer, so the state may only change inside a handler.
pub fn show(edit app: App, edit easel: Easel) {
  easel.watch_keys()
  ui.intercept_keys(event => {
    if event is :key(_, _) { app.remark = none }
    false
  })

  // The answer is taken before the pages take their keys, since an Enter may then ask again.
  if app.saw.answer() is some(is_yes) { app.cut_if_confirmed(is_yes) }

  header(app)
  footer = match app.page {
    :bark => app.bark.show(edit app.game, edit easel)
    :ends => app.ends.show(edit app.game, edit easel)
    :saw => app.saw.show(edit app.game, edit easel)
    :boards => app.boards.show(app.sawn(), edit easel)
    :growth => app.growth.show(app.sawn().tree, edit easel)
  }

  ui.label(" {app.remark else footer.note}")
  ui.label(" {footer.keys}", style: ui.theme().muted)

  handle_keys(edit app)
  if app.is_help_open and help.show() { app.is_help_open = false }
}

fn handle_keys(edit app: App) {
  for page in app.pages() {
    if ui.is_pressed(:char(page.key)) { app.page = page }
  }

  if app.pointer() is some(place) {
    if ui.is_pressed(:char(']')) { app.visit_clue(app.game.outside.clue_after(place)) }
    if ui.is_pressed(:char('[')) { app.visit_clue(app.game.outside.clue_before(place)) }
  }

  if ui.is_pressed(:char('u')) { app.undo() }
  if ui.is_pressed(:tab) { app.turn_page() }
  if app.game.sawn is not none and ui.is_pressed(:char('n')) { app.next_log() }
  if ui.is_pressed(:char('q')) { ui.quit() }
  if ui.is_pressed(:char('?')) { app.is_help_open = true }
}

fn header(app: App) {
  ui.row(() => {
    ui.label(" Log {app.game.number} ", style: Style { bold: true })
    for page in app.pages() {
      ui.label(" {page.key} {page.title} ", style: Style { reverse: page == app.page })
    }

    ui.spacer()
    if app.game.sawn is none {
      ui.label("{app.game.clues_chalked()} of {app.game.outside.clues.size} chalked   ")
    }

    ui.label("? help  q quit ", style: ui.theme().muted)
  })
}
