// Finds room on a picture for chalk marks and scars' letters, so that each can be read.
import shading { Rgb }
import ./cells { Cell, Strip }
import ./paint { chalk_blue, chalk_white }
import ./picture { Picture }
import ./viewport { Viewport }

// The rows that a label may move by, from the first choice to the last.
const shifts = [-1, 1, -2, 2]

pub data Label { text: Text, strip: Strip, paper: Rgb }

// Centers text on a cell, if that's in view, or as nearly as keeps it whole.
pub fn Label.at(view: Viewport, middle: Cell, text: Str, paper: Rgb = chalk_blue) -> Label? {
  strip = Strip.centered(middle, text)
  if not view.has_cell(middle) or strip.width > view.columns { return none }
  left = strip.left.clamp(0, view.columns - strip.width)
  Label { text, strip: Strip { ..strip, left }, paper }
}

// No label covers any of `kept`, or touches another.
pub type Layout { view: Viewport, kept: List<Strip>, placed: List<Label> = [] }

pub fn Layout.new(view: Viewport, take kept: List<Strip>) -> Layout { Layout { view, kept } }

// Each label that can stay where it is does, with the earlier one first. The rest then move to a
// nearby row, and off `avoided` if they can. One that finds no room is left out.
pub fn Layout.add(edit self, labels: [Label], avoided: [Strip] = []) {
  var crowded = List<Label>()
  for label in labels {
    if @has_room(label.strip) { @placed.push(label) } else { crowded.push(label) }
  }

  for label in crowded {
    nearby = shifts.map(shift => Strip { ..label.strip, row: label.strip.row + shift })
    free = nearby.filter(strip => @has_room(strip))
    strip = free.min_by(each => avoided.count(other => other.overlaps(each))) else continue
    @placed.push(Label { ..label, strip })
  }
}

fn Layout.has_room(self, strip: Strip) -> Bool {
  @view.has_cell(strip.first())
    and not @kept.any(other => other.overlaps(strip))
    and not @covers(strip.with_gaps())
}

pub fn Layout.covers(self, strip: Strip) -> Bool {
  @placed.any(label => label.strip.overlaps(strip))
}

pub fn Layout.write(self, edit picture: Picture) {
  for label in @placed {
    picture.write(label.strip.first(), label.text, chalk_white, label.paper)
  }
}
