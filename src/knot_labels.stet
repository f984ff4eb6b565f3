// Letters a board's knots, and marks each one that's too small or faint to show as wood.
import vectors { vec2 }
import ./board { Board, Rect }
import ./branch
import ./cells { Cell, Strip }
import ./paint { pencil }
import ./picture { Picture }
import ./plank { Knot, Plank, darkest_grain }
import ./trunk { Point, Trunk }

// A knot shows as wood if it fills this many half cells of the sawn face.
const min_solid_halves = 4

// How many cells a mark may be from its knot, or a letter from its knot or mark.
const max_shift = 2

// A board as it lies in the scene, with its center line at the height `line`.
pub data LaidBoard { board: read Board, plank: read Plank, trunk: Trunk, line: F64 }

// What a mark or a letter may be written over, from the first choice to the last.
type Room = clear | outline | knot

// This goes on after all the boards' titles and outlines, so that it can keep off them.
pub fn LaidBoard.label_knots(self, edit picture: Picture) {
  var shown = List<(Size, Strip)>(), too_small = List<(Size, Strip)>()
  for knot in @plank.knots {
    held = knot.segments.filter(segment => @board.holds(segment))
    index = held.first()?.branch else continue
    solid = @solid_halves(picture, knot)

    // Only what's in view counts, since a long knot's middle may be off the screen.
    in_view = held
      .map(segment => picture.view.cell_of(@to_scene(@plank.wood_near(@trunk, segment))))
      .filter(cell => picture.view.has_cell(cell))
    middle = in_view.get(in_view.size / 2) else solid.get(solid.size / 2) else continue
    if solid.size >= min_solid_halves {
      shown.push((index, strip_near(solid, middle.row)))
    } else {
      too_small.push((index, Strip.of(middle)))
    }
  }

  for (index, place) in too_small {
    cell = @room_near(picture, place, avoided: [])
    picture.write(cell, "●", pencil, darkest_grain)
    shown.push((index, Strip.of(cell)))
  }

  // A branch has the same letter in every board, so that it can be followed through them.
  for (index, place) in shown {
    cell = @room_near(picture, place, avoided: @plank.knots)
    picture.write(cell, branch.letter(index), ink: none)
  }
}

fn LaidBoard.to_scene(self, point: Point) -> Point { point + vec2(0.0, @line) }
fn LaidBoard.to_board(self, point: Point) -> Point { point - vec2(0.0, @line) }

// The cell of each upper or lower half that a knot fills, where there's no writing.
fn LaidBoard.solid_halves(self, picture: Picture, knot: Knot) -> List<Cell> {
  (view, bounds) = (picture.view, knot.bounds())
  Cell { column: left, row: bottom } = view.cell_of(@to_scene(bounds.low))
  Cell { column: right, row: top } = view.cell_of(@to_scene(bounds.high))
  var solid = List<Cell>()
  for row in max(top, 0)..min(bottom + 1, view.rows) {
    for column in max(left, 0)..min(right + 1, view.columns) {
      cell = Cell(column, row)
      solid.grow_by(@halves_filled_by(knot, picture, cell), cell)
    }
  }

  solid
}

fn LaidBoard.halves_filled_by(self, knot: Knot, picture: Picture, cell: Cell) -> Size {
  picture.filled_halves(cell, point => @plank.shows(@trunk, knot, @to_board(point)))
}

// The stretch of these cells in the row that's nearest to `wanted_row`.
fn strip_near(cells: [Cell], wanted_row: Int) -> Strip {
  nearest = cells.min_by(cell => (cell.row - wanted_row).abs()) else panic("there are no cells")
  columns = cells.filter(cell => cell.row == nearest.row).map(cell => cell.column).sorted()
  Strip { left: columns[0], row: nearest.row, width: columns[columns.size - 1] - columns[0] + 1 }
}

// The best cell to write in, on or around a strip. Only a tiny screen can have no room at all.
fn LaidBoard.room_near(self, picture: Picture, strip: Strip, avoided: [Knot]) -> Cell {
  var choices = List<(Room, Cell)>()
  for row in strip.row - max_shift..=strip.row + max_shift {
    for column in strip.left - max_shift..=strip.right() + max_shift {
      cell = Cell(column, row)
      if @room_at(picture, cell, avoided) is some(room) { choices.push((room, cell)) }
    }
  }

  // A row counts as a little more than two columns, and a tie goes to the right.
  best = choices.min_by(((room, cell)) => {
    sideways = cell.column - cell.column.clamp(strip.left, strip.right())
    (Int(room), sideways.pow(2) + 5 * (cell.row - strip.row).pow(2), -cell.column)
  })

  if best is some((_, cell)) { cell } else { strip.first() }
}

// There's no room off the screen, inside a panel, or on any writing but an outline's sides.
fn LaidBoard.room_at(self, picture: Picture, cell: Cell, avoided: [Knot]) -> Room? {
  if not picture.view.has_cell(cell) { return none }
  if picture.text_at(cell) is some(glyph) {
    return if glyph is '┃' | '━' { :outline } else { none }
  }

  point = @to_board(picture.view.middle_of(cell))
  if @board.panels.any(panel => is_inside(panel, point)) { return none }
  if avoided.any(knot => @halves_filled_by(knot, picture, cell) > 0) { :knot } else { :clear }
}

fn is_inside(panel: Rect, point: Point) -> Bool {
  F64(panel.along.from) < point.x < F64(panel.along.to)
    and F64(panel.across.from) < point.y < F64(panel.across.to)
}
