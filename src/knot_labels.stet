// Letters a board's knots, and marks each one that's too small or faint to show as wood.
import vectors { vec2 }
import ./board { Board, Rect }
import ./branch
import ./paint { pencil }
import ./picture { Picture }
import ./plank { Knot, Plank, darkest_grain }
import ./trunk { Point, Trunk }

// A knot shows as wood if it fills this many half cells of the sawn face.
const min_solid_halves = 4

// How many cells a mark may be from its knot, or a letter from its knot or mark.
const max_shift = 2

// A board as it lies in the scene, with its center line at the height `line`.
pub data LaidBoard { board: read Board, plank: read Plank, trunk: Trunk, line: F64 }

// Some neighboring cells of one row.
data Run { left: Int, right: Int, row: Int }

fn Run.of(cell: (Int, Int)) -> Run { Run { left: cell.0, right: cell.0, row: cell.1 } }

// What a mark or a letter may be written over, from the first choice to the last.
type Room = clear | outline | knot

// This goes on after all the boards' titles and outlines, so that it can keep off them.
pub fn LaidBoard.label_knots(self, edit picture: Picture) {
  var shown = List<(Size, Run)>(), too_small = List<(Size, Run)>()
  for knot in @plank.knots {
    held = knot.segments.filter(segment => @board.holds(segment))
    index = held.first()?.branch else continue
    solid = @solid_halves(picture, knot)

    // Only what's in view counts, since a long knot's middle may be off the screen.
    in_view = held
      .map(segment => picture.view.cell_of(@to_scene(@plank.wood_near(@trunk, segment))))
      .filter(((column, row)) => picture.view.has_cell(column, row))
    middle = in_view.get(in_view.size / 2) else solid.get(solid.size / 2) else continue
    if solid.size >= min_solid_halves {
      shown.push((index, run_near(solid, middle.1)))
    } else {
      too_small.push((index, Run.of(middle)))
    }
  }

  for (index, place) in too_small {
    (column, row) = @room_near(picture, place, avoided: [])
    picture.write(column, row, "●", pencil, darkest_grain)
    shown.push((index, Run.of((column, row))))
  }

  // A branch has the same letter in every board, so that it can be followed through them.
  for (index, place) in shown {
    (column, row) = @room_near(picture, place, avoided: @plank.knots)
    picture.write(column, row, branch.letter(index), ink: none)
  }
}

fn LaidBoard.to_scene(self, point: Point) -> Point { point + vec2(0.0, @line) }
fn LaidBoard.to_board(self, point: Point) -> Point { point - vec2(0.0, @line) }

// The cell of each upper or lower half that a knot fills, where there's no writing.
fn LaidBoard.solid_halves(self, picture: Picture, knot: Knot) -> List<(Int, Int)> {
  (view, bounds) = (picture.view, knot.bounds())
  (left, bottom) = view.cell_of(@to_scene(bounds.low))
  (right, top) = view.cell_of(@to_scene(bounds.high))
  var solid = List<(Int, Int)>()
  for row in max(top, 0)..min(bottom + 1, view.rows) {
    for column in max(left, 0)..min(right + 1, view.columns) {
      solid.grow_by(@halves_filled_by(knot, picture, column, row), (column, row))
    }
  }

  solid
}

fn LaidBoard.halves_filled_by(self, knot: Knot, picture: Picture, column: Int, row: Int) -> Size {
  picture.filled_halves(column, row, point => @plank.shows(@trunk, knot, @to_board(point)))
}

// The row of these cells that's nearest to `wanted`.
fn run_near(cells: [(Int, Int)], wanted: Int) -> Run {
  var run = Run.of(cells.min_by(cell => (cell.1 - wanted).abs()) else panic("there are no cells"))
  for (column, row) in cells {
    if row == run.row {
      run = Run { left: min(run.left, column), right: max(run.right, column), row }
    }
  }

  run
}

// The best cell to write in, on or around a run. Only a tiny screen can have no room at all.
fn LaidBoard.room_near(self, picture: Picture, run: Run, avoided: [Knot]) -> (Int, Int) {
  var choices = List<(Room, Int, Int)>()
  for row in run.row - max_shift..=run.row + max_shift {
    for column in run.left - max_shift..=run.right + max_shift {
      room = @room_at(picture, column, row, avoided) else continue
      choices.push((room, column, row))
    }
  }

  // A row counts as a little more than two columns, and a tie goes to the right.
  best = choices.min_by(((room, column, row)) => {
    sideways = column - column.clamp(run.left, run.right)
    (Int(room), sideways.pow(2) + 5 * (row - run.row).pow(2), -column)
  })

  if best is some((_, column, row)) { (column, row) } else { (run.left, run.row) }
}

// There's no room off the screen, inside a panel, or on any writing but an outline's sides.
fn LaidBoard.room_at(self, picture: Picture, column: Int, row: Int, avoided: [Knot]) -> Room? {
  if not picture.view.has_cell(column, row) { return none }
  if picture.text_at(column, row) is some(glyph) {
    return if glyph is '┃' | '━' { :outline } else { none }
  }

  point = @to_board(picture.view.middle_of(column, row))
  if @board.panels.any(panel => is_inside(panel, point)) { return none }
  if avoided.any(knot => @halves_filled_by(knot, picture, column, row) > 0) {
    :knot
  } else {
    :clear
  }
}

fn is_inside(panel: Rect, point: Point) -> Bool {
  F64(panel.along.from) < point.x < F64(panel.along.to)
    and F64(panel.across.from) < point.y < F64(panel.across.to)
}
