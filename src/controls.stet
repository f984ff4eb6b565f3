// The keys and the captions that the pages share.
import extra/term_ui as ui
import extra/tui { Key }
import ./cells { Strip }
import ./chalk
import ./clues { Place }
import ./game { Game }
import ./labels { Label, Layout }
import ./outside { Outside }
import ./paint { backdrop, highlight }

// Each level doubles the magnification.
pub type Zoom = Int where 0 <= it <= max_zoom
const max_zoom = 3

pub fn magnification(zoom: Zoom) -> F64 { F64(1 << zoom) }

pub fn handle_zoom(edit zoom: Zoom) {
  if is_either_pressed(:char('+'), '=') { zoom = min(zoom + 1, max_zoom) }
  if is_either_pressed(:char('-'), '_') { zoom = max(zoom - 1, 0) }
}

pub const chalk_keys = "1-9, 0 chalk  , . nudge  x rub out  u undo"

pub fn handle_chalk(edit game: Game, pointer: Place) {
  for index, digit in "1234567890".char_list() {
    if ui.is_pressed(:char(digit)) { game.chalk(pointer, chalk.whole(index + 1)) }
  }

  if ui.is_pressed(:char('.')) { game.nudge(pointer, 1) }
  if ui.is_pressed(:char(',')) { game.nudge(pointer, -1) }
  if ui.is_pressed(:char('x')) or is_backspace_pressed() { game.rub_out(pointer) }
}

// Some terminals send it as Ctrl-H.
fn is_backspace_pressed() -> Bool {
  ui.is_pressed(:backspace) or ui.is_pressed(:char('h'), mods: :ctrl)
}

// Each of these is 1 for right or up, -1 for left or down, and 0 if neither was pressed.
pub fn sideways() -> Int {
  if is_either_pressed(:right, 'l') { 1 } else if is_either_pressed(:left, 'h') { -1 } else { 0 }
}

pub fn upward() -> Int {
  if is_either_pressed(:up, 'k') { 1 } else if is_either_pressed(:down, 'j') { -1 } else { 0 }
}

pub fn pages_upward() -> Int {
  if ui.is_pressed(:page_up) { 1 } else if ui.is_pressed(:page_down) { -1 } else { 0 }
}

fn is_either_pressed(key: Key, other: Char) -> Bool {
  ui.is_pressed(key) or ui.is_pressed(:char(other))
}

// Says which clue the pointer is at, in the picture's top right corner.
pub fn name_clue(edit layout: Layout, outside: Outside, pointer: Place) {
  at = outside.clue_at(pointer) else return
  text = " clue {at + 1} of {outside.clues.size} "
  strip = Strip { left: layout.view.columns - text.size, row: 0, width: text.size }
  layout.pin(Label { text, strip, ink: highlight, paper: backdrop })
}

// What a page has to say in the last two lines of the screen.
pub data Footer { note: Text, keys: Text }
