// Finds room on a picture for chalk marks and scars' letters, so that each can be read.
import shading { Rgb }
import ./cells { Cell, Strip }
import ./paint { chalk_blue, chalk_white }
import ./picture { Picture }
import ./viewport { Viewport }

// The rows that a label may move by, from the first choice to the last.
const shifts = [-1, 1, -2, 2]

// With no `paper`, the scene shows behind the text.
pub data Label { text: Text, strip: Strip, ink: Rgb, paper: Rgb? = none }

// Centers chalk-white text on a cell, if that's in view, or as nearly as keeps it whole.
pub fn Label.chalked(view: Viewport, middle: Cell, text: Str, paper: Rgb = chalk_blue) -> Label? {
  strip = Strip.centered(middle, text)
  if not view.has_cell(middle) or strip.width > view.columns { return none }
  left = strip.left.clamp(0, view.columns - strip.width)
  Label { text, strip: Strip { ..strip, left }, ink: chalk_white, paper }
}

// None of the `placed` labels touches another, or covers any of `kept_clear`.
pub type Layout {
  pub readonly view: Viewport,
  placed: List<Label> = [],
  pinned: List<Label> = [],
  kept_clear: List<Strip> = [],
}

pub fn Layout.new(view: Viewport) -> Layout { Layout { view } }

// Adds writing that never moves, such as a pointer. Labels that are placed later keep off it.
pub fn Layout.pin(edit self, take label: Label) {
  @keep_clear(label.strip)
  @pinned.push(label)
}

pub fn Layout.keep_clear(edit self, strip: Strip) { @kept_clear.push(strip) }

// Each label that can stay where it is does, with the earlier one first. The rest then move to a
// nearby row, and off `avoided` if they can. One that finds no room is left out.
pub fn Layout.place(edit self, labels: [Label], avoided: [Strip] = []) {
  var crowded = List<Label>()
  for label in labels {
    if @has_room(label.strip) { @placed.push(label) } else { crowded.push(label) }
  }

  for label in crowded {
    nearby = shifts.map(shift => Strip { ..label.strip, row: label.strip.row + shift })
    free = nearby.filter(strip => @has_room(strip))
    strip = free.min_by(each => avoided.count(other => other.overlaps(each))) else continue
    @placed.push(Label { ..label, strip })
  }
}

fn Layout.has_room(self, strip: Strip) -> Bool {
  @view.has_cell(strip.first())
    and not @kept_clear.any(other => other.overlaps(strip))
    and not @has_placed_on(strip.with_gaps())
}

pub fn Layout.has_placed_on(self, strip: Strip) -> Bool {
  @placed.any(label => label.strip.overlaps(strip))
}

pub fn Layout.write(self, edit picture: Picture) {
  for label in @placed + @pinned {
    picture.write(label.strip.first(), label.text, label.ink, label.paper)
  }
}
