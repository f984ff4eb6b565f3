// Which part of a scene is on the screen. A scene is measured in millimeters, with y going up, and
// a cell is taken to be twice as tall as it's wide.
import vectors { vec2 }
import extra/tui { Frame }
import ./cells { Cell }
import ./trunk { Point, nearest }

pub data Area { low: Point, high: Point }

pub fn Area.nearest_to(self, point: Point) -> Point { point.max(@low).min(@high) }

// `scale` is the width of a cell.
pub data Viewport { columns: Size, rows: Size, center: Point, scale: F64 }

// The scale at which all of a scene just fits in a frame.
pub fn scale_to_fit(scene: Area, frame: Frame) -> F64 {
  size = scene.high - scene.low
  max(size.x / F64(max(frame.columns, 1)), size.y / F64(max(2 * frame.rows, 1)))
}

// Centers on `focus`, or as near as it can without looking past the scene's edge.
pub fn Viewport.new(frame: Frame, scene: Area, focus: Point, scale: F64) -> Viewport {
  half = (vec2(F64(frame.columns) / 2, F64(frame.rows)) * scale).min((scene.high - scene.low) * 0.5)
  center = Area { low: scene.low + half, high: scene.high - half }.nearest_to(focus)
  Viewport { columns: frame.columns, rows: frame.rows, center, scale }
}

pub fn Viewport.point_at(self, column: F64, row: F64) -> Point {
  @center + vec2(column - F64(@columns) / 2, F64(@rows) - 2 * row) * @scale
}

pub fn Viewport.middle_of(self, cell: Cell) -> Point {
  @point_at(F64(cell.column) + 0.5, F64(cell.row) + 0.5)
}

pub fn Viewport.has_cell(self, cell: Cell) -> Bool {
  0 <= cell.column < @columns and 0 <= cell.row < @rows
}

// The cell that a point falls in, which may be off the screen.
pub fn Viewport.cell_of(self, point: Point) -> Cell {
  offset = (point - @center) * (1 / @scale)
  Cell {
    column: nearest((offset.x + F64(@columns) / 2).floor()),
    row: nearest(((F64(@rows) - offset.y) / 2).floor()),
  }
}

test "the view follows the focus as far as the scene's edge" {
  scene = Area { low: vec2(0.0, 0.0), high: vec2(100.0, 10.0) }
  frame = Frame((20, 10))
  expect Viewport(frame, scene, vec2(40.0, 0.0), 1).center == vec2(40.0, 5.0)
  expect Viewport(frame, scene, vec2(99.0, 0.0), 1).center == vec2(90.0, 5.0)
  expect scale_to_fit(scene, frame) == 5
}

test "the middle of a cell is in that cell" (column: u8, row: u8) {
  view = Viewport { columns: 81, rows: 19, center: vec2(900.0, -40.0), scale: 12.5 }
  expect view.cell_of(view.point_at(F64(column) + 0.5, F64(row) + 0.5)) == Cell(column, row)
}
