// The log on the saw's carriage, seen from its butt. It turns under level blades, and each board is
// sketched beside it. Before the cut the sketches come from the chalk, and after it from the tree.
import shading { Rgb }
import vectors { vec2 }
import extra/term_ui as ui
import extra/tui { Frame }
import ./board { Board, Rect }
import ./branch { Segment }
import ./cells { Cell }
import ./chart { Row }
import ./controls { Footer }
import ./easel { Easel }
import ./game { Game }
import ./outside { Outside }
import ./paint { backdrop, blend, caption, chalk_blue, ease, lit, panel_green }
import ./picture { Picture }
import ./sawmill { Angle, angle_step, board_count, board_pitch, faces, panel_count, saw, to_log }
import ./trunk { Point, distance_to_line, log_length }
import ./viewport { Viewport }
import ./wood

// `question` is the angle at which the saw is asking to cut, until a key answers it.
pub data SawPage { angle: Angle = 0, question: Angle? = none }

pub fn SawPage.show(edit self, edit game: Game, edit easel: Easel) -> Footer {
  @handle_keys(game)
  boards = if game.sawn is some(sawn) {
    saw(sawn.tree.trunk, sawn.tree.segments(), @angle)
  } else {
    game.forecast(@angle)
  }

  easel.show(frame => @picture(game, boards, frame))
  @show_chart(edit game)
  keys = if game.sawn is none {
    "←→ turn the log  Enter, then y, saw it once and for all"
  } else {
    "←→ try another angle"
  }

  Footer { note: @note(game, boards), keys }
}

fn SawPage.handle_keys(edit self, game: Game) {
  turns = controls.sideways() + controls.upward() + 9 * controls.pages_upward()
  @angle = (@angle + angle_step * turns).floor_mod(180)
  if game.sawn is none and ui.is_pressed(:enter) { @question = @angle }
}

// If a key has just answered the question, this says whether it was a yes. Any key is an answer,
// and then goes on to do its usual work, so another Enter asks again.
pub fn SawPage.answer(self) -> Bool? {
  if @question is none { return none }
  var is_yes: Bool? = none
  ui.intercept_keys(event => {
    if event is :key(key, mods) { is_yes = key == :char('y') and mods == :plain }
    false
  })

  is_yes
}

fn SawPage.note(self, game: Game, boards: [Board]) -> Text {
  panels = panel_count(boards).with_noun("panel", "panels")
  if @question is some(angle) {
    "Saw at {angle}°? Press y to saw it, once and for all."
  } else if game.sawn is some(sawn) {
    "At {@angle}° this log gives {panels}. You sawed it at {sawn.angle}°."
  } else if game.marks.is_empty() {
    "Saw at {@angle}°. Chalk the scars on the bark, and their knots will show here."
  } else {
    "Saw at {@angle}°: about {panels}. Even true chalk can be out. You need six."
  }
}

fn SawPage.show_chart(self, edit game: Game) {
  has_chalk = game.marks.size > 0
  forecast = Row { name: "chalk", counts: if has_chalk { game.forecast_counts() } else { [] } }
  if game.sawn is some(sawn) {
    chart.show([forecast, Row { name: "true", counts: sawn.yields }], @angle)
  } else if has_chalk {
    chart.show([forecast], @angle)
  }
}

fn SawPage.picture(self, game: Game, boards: [Board], frame: Frame) -> Picture {
  // Each board takes a whole number of rows, so that its sketch lines up with it.
  rows_each = max(min(frame.rows / 15, frame.columns / 64), 1)
  scale = F64(board_pitch) / F64(2 * rows_each)
  center = vec2(F64(frame.columns) / 2 - F64(16 * rows_each), F64(frame.rows % 2)) * scale
  view = Viewport { columns: frame.columns, rows: frame.rows, center, scale }

  tips = branch_tips(game)
  ink = if game.sawn is none { chalk_blue } else { wood.dead_knot }
  var picture = Picture(view, point => @color_at(game.outside, tips, ink, point, scale))

  left = 32 * rows_each + 2
  sketch = Sketch { left, width: max(frame.columns - left - 2, 1), ink }
  shows_panels = game.sawn is not none or game.marks.size > 0
  middle = view.cell_of(vec2(0.0, scale)).row
  for index, board in boards {
    row = middle - (index - board_count / 2) * rows_each - rows_each / 2
    picture.write(Cell(left - 2, row), "{board_count - index}", caption)
    knots = board.knots.filter(knot => board.holds(knot))
    sketch.draw(edit picture, row, knots, if shows_panels { board.panels } else { [] })
  }

  below = middle + board_count / 2 * rows_each + 1
  picture.write(Cell(left, below), "butt", caption)
  picture.write(Cell(left + sketch.width - 3, below), "top", caption)
  picture
}

fn branch_tips(game: Game) -> List<Point> {
  if game.sawn is some(sawn) {
    return sawn.tree.branches.map(branch => branch.tip().center())
  }

  game.marks.map(mark => {
    game.outside.trunk.point_at(F64(mark.spot.z), mark.spot.bearing, mark.reach())
  })
}

fn SawPage.color_at(
  self,
  outside: Outside,
  tips: [Point],
  ink: Rgb,
  point: Point,
  blur: F64,
) -> Rgb {
  beyond = point.length() - outside.trunk.radius_at(0)
  if beyond > 0 {
    return if beyond > wood.bark_thickness { backdrop } else { wood.inner_bark }
  }

  in_log = to_log(point, @angle)
  grain = wood.grain(outside.rings, wood.ring_through(outside.trunk, 0, in_log), blur)
  is_slab = point.y.abs() > F64(faces(board_count - 1).to)
  is_even = point.y.floor_mod(F64(2 * board_pitch)) < F64(board_pitch)
  var color = lit(grain, if is_slab { 0.22 } else if is_even { 1.1 } else { 0.7 })
  for tip in tips {
    distance = distance_to_line(in_log, outside.trunk.pith, tip)
    color = blend(color, ink, ease(0.8 * blur, 0.4 * blur, distance))
  }

  color
}

// A board drawn in one row of these columns.
data Sketch { left: Int, width: Int, ink: Rgb }

fn Sketch.column_of(self, z: Int) -> Int { @left + z * @width / log_length }

fn Sketch.draw(self, edit picture: Picture, row: Int, knots: [Segment], panels: [Rect]) {
  picture.write(Cell(@left, row), "▁".repeat(@width), wood.late_wood, wood.early_wood)
  for panel in panels {
    // A panel takes just the columns that it wholly covers, so no knot can land on a bracket.
    from = @left + (panel.along.from * @width).ceil_div(log_length)
    room = max(@column_of(panel.along.to) - from - 2, 0)
    inside = "panel".pad_start((room + 5) / 2).pad_end(room).first_bytes(room)

    // It's a bar with wood above and below, since a filled row would run into the next board's.
    picture.write(Cell(from, row), "[{inside.replace(" ", "━")}]", panel_green, wood.early_wood)
  }

  // Knots that a panel passes beside are left out.
  for knot in knots {
    z = knot.z.clamp(0, log_length - 1)
    if panels.all(panel => panel.along.distance_to(z) > 0) {
      picture.write(Cell(@column_of(z), row), "●", @ink, wood.early_wood)
    }
  }
}
