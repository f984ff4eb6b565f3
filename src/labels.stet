// Finds room on a picture for chalk marks and scars' letters, so that each can be read.
import shading { Rgb }
import ./paint { chalk_blue, chalk_white }
import ./picture { Picture }
import ./trunk { Point }
import ./viewport { Viewport }

// The rows that a label may move by, from the first choice to the last.
const shifts = [-1, 1, -2, 2]

// Some neighboring cells of one row.
pub data Span { left: Int, row: Int, width: Int = 1 }

pub fn Span.overlaps(self, other: Span) -> Bool {
  @row == other.row and @left < other.left + other.width and other.left < @left + @width
}

pub fn Span.with_gaps(self) -> Span { Span { ..self, left: @left - 1, width: @width + 2 } }

pub data Label { text: Text, span: Span, paper: Rgb }

// Centers text on a point of the scene, if that's in view, or as nearly as keeps it whole.
pub fn Label.at(view: Viewport, point: Point, text: Str, paper: Rgb = chalk_blue) -> Label? {
  (column, row) = view.cell_of(point)
  width = text.char_count()
  if not view.has_cell(column, row) or width > view.columns { return none }
  left = (column - width / 2).clamp(0, view.columns - width)
  Label { text, span: Span { left, row, width }, paper }
}

// No label covers any of `kept`, or touches another.
pub type Layout { view: Viewport, kept: List<Span>, placed: List<Label> = [] }

pub fn Layout.new(view: Viewport, take kept: List<Span>) -> Layout { Layout { view, kept } }

// Each label that can stay where it is does, with the earlier one first. The rest then move to a
// nearby row, and off `avoided` if they can. One that finds no room is left out.
pub fn Layout.add(edit self, labels: [Label], avoided: [Span] = []) {
  var crowded = List<Label>()
  for label in labels {
    if @has_room(label.span) { @placed.push(label) } else { crowded.push(label) }
  }

  for label in crowded {
    nearby = shifts.map(shift => Span { ..label.span, row: label.span.row + shift })
    free = nearby.filter(span => @has_room(span))
    span = free.min_by(each => avoided.count(other => other.overlaps(each))) else continue
    @placed.push(Label { ..label, span })
  }
}

fn Layout.has_room(self, span: Span) -> Bool {
  @view.has_cell(span.left, span.row)
    and not @kept.any(other => other.overlaps(span))
    and not @covers(span.with_gaps())
}

pub fn Layout.covers(self, span: Span) -> Bool { @placed.any(label => label.span.overlaps(span)) }

pub fn Layout.write(self, edit picture: Picture) {
  for label in @placed {
    picture.write(label.span.left, label.span.row, label.text, chalk_white, label.paper)
  }
}
