// The sawn boards, laid out one below another in a long scroll, with their panels outlined.
import colors { ColorSupport }
import vectors { vec2 }
import extra/term_ui as ui
import extra/tui { Frame, Style }
import ./board { Rect }
import ./cells { Cell }
import ./controls { Footer, Zoom }
import ./easel { Easel }
import ./game { Sawn }
import ./knot_labels { LaidBoard }
import ./paint { backdrop, caption, chalk_white, panel_green }
import ./picture { Picture }
import ./plank { Plank }
import ./sawmill { angles, board_count, panel_count }
import ./trunk { Point, log_length, nearest }
import ./viewport { Area, Viewport }
import ./yard { doors_needed }

// The first board's center line is at 0, and each of the others is this much lower.
const spacing = 560.0
const last_line = -spacing * F64(board_count - 1)
const scene = Area { low: vec2(-40.0, last_line - 280), high: vec2(F64(log_length) + 40, 300.0) }

const unroll_period = 50ms
const unroll_step = 36.0

// The scroll unrolls by itself, counting doors as it goes, until it ends or the player takes over.
pub data BoardsPage {
  focus: Point = vec2(F64(log_length) / 2, scene.high.y),
  zoom: Zoom = 0,
  is_flipped: Bool = false,
  is_unrolling: Bool = true,
}

pub fn BoardsPage.show(edit self, sawn: Sawn, edit easel: Easel) -> Footer {
  if @is_unrolling and ui.every("unroll", unroll_period) {
    @focus.y -= unroll_step
    @is_unrolling = @focus.y > last_line
  }

  @handle_keys()
  palette = easel.palette
  ui.with_size((columns, rows) => {
    @handle_scroll_keys(columns, rows)
    easel.show(frame => @picture(sawn, frame, palette))
  })

  if @is_unrolling {
    tally(panel_count(sawn.boards.last_items(1 + nearest(-@focus.y / spacing))))
    Footer { note: "The boards come off the saw…", keys: "Space skip" }
  } else {
    tally(panel_count(sawn.boards))
    Footer { note: verdict(sawn), keys: "←→↑↓ scroll  +- zoom  f other faces  n next log" }
  }
}

fn BoardsPage.handle_keys(edit self) {
  if ui.is_pressed(:char(' ')) { @is_unrolling = false }
  if ui.is_pressed(:char('f')) { @is_flipped = not @is_flipped }
  controls.handle_zoom(edit @zoom)
}

// These keys need the picture's size. They start from the middle of the view, so that one works at
// once at either end of the scroll.
fn BoardsPage.handle_scroll_keys(edit self, columns: Size, rows: Size) {
  heading = vec2(F64(controls.sideways()), F64(controls.upward() + 4 * controls.pages_upward()))
  if heading.length() == 0 { return }
  view = @viewport(Frame((columns, rows)))
  @focus = view.center + heading * (6 * view.scale)
  @is_unrolling = false
}

fn BoardsPage.viewport(self, frame: Frame) -> Viewport {
  width = (scene.high.x - scene.low.x) / controls.magnification(@zoom)
  scale = width / F64(max(frame.columns, 1))

  // Moving by whole rows keeps the grain from shimmering.
  Viewport(frame, scene, vec2(@focus.x, (@focus.y / (2 * scale)).round() * 2 * scale), scale)
}

fn BoardsPage.picture(self, sawn: Sawn, frame: Frame, palette: ColorSupport) -> Picture {
  boards = sawn.boards.reversed()  // The top one comes off first.
  planks = boards.map(board => Plank(board, @is_flipped))
  view = @viewport(frame)
  var picture = Picture(view, point => {
    index = nearest(-point.y / spacing)
    plank = planks.get(index) else return backdrop
    across = point.y + F64(index) * spacing
    plank.color_at(sawn, point.x, across, 0.6 * view.scale, palette) else backdrop
  })

  var panels = 0
  for index, board in boards {
    line = -spacing * F64(index)
    title = "Board {index + 1}{if @is_flipped { ", underside" } else { "" }}"
    picture.write(Cell(1, view.cell_of(vec2(0.0, line + 270)).row), title, caption)
    for panel in board.panels {
      panels += 1
      outline(
        edit picture,
        panel,
        line,
        if panels <= doors_needed { " door {panels} " } else { " spare " },
      )
    }
  }

  for index, board in boards {
    line = -spacing * F64(index)
    laid = LaidBoard { board, plank: planks[index], trunk: sawn.tree.trunk, line }
    laid.label_knots(edit picture)
  }

  picture
}

// The outline is drawn in the outermost cells whose middles are inside the panel.
fn outline(edit picture: Picture, panel: Rect, line: F64, title: Str) {
  top_left = vec2(F64(panel.along.from), line + F64(panel.across.to))
  bottom_right = vec2(F64(panel.along.to), line + F64(panel.across.from))
  inset = vec2(0.5, -1.0) * picture.view.scale
  Cell { column: left, row: top } = picture.view.cell_of(top_left + inset)
  Cell { column: right, row: bottom } = picture.view.cell_of(bottom_right - inset)
  for row in top + 1..bottom {
    picture.write(Cell(left, row), "┃", panel_green)
    picture.write(Cell(right, row), "┃", panel_green)
  }

  rail = "━".repeat(max(right - left - 1, 0))
  picture.write(Cell(left, top), "┏{rail}┓", panel_green)
  picture.write(Cell(left, bottom), "┗{rail}┛", panel_green)
  picture.write_centered(top_left.mix(bottom_right, 0.5), title, chalk_white, panel_green)
}

fn tally(panels: Int) {
  doors = min(panels, doors_needed)
  spares = if panels > doors { ", and {panels - doors} to spare" } else { "" }
  style = Style { bold: true, color: if doors == doors_needed { :green } else { :yellow } }
  ui.label(
    " {"■ ".repeat(doors)}{"□ ".repeat(doors_needed - doors)} {doors} of {doors_needed} doors{spares}",
    style: style,
  )
}

fn verdict(sawn: Sawn) -> Text {
  best = sawn.yields.find_max_by(count => count) else panic("the saw has no angles")
  better = "A cut at {angles[best]}° would have given {sawn.yields[best]}."
  if not sawn.is_won() {
    "The kitchen makes do with curtains. {better}"
  } else if panel_count(sawn.boards) < sawn.yields[best] {
    "The kitchen gets its doors. {better}"
  } else {
    "The kitchen gets its doors, and no sawyer could have done better."
  }
}
