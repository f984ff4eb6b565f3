// The log on its trestles. The player moves along it, rolls it and chalks its scars.
import colors { ColorSupport }
import math { tau }
import shading { Rgb, srgb }
import vectors { vec2 }
import extra/term_ui as ui
import extra/tui { Frame }
import ./bark
import ./branch { letter }
import ./cells { Cell, Strip }
import ./chalk
import ./clues { Scar, Spot }
import ./controls { Footer, Zoom }
import ./easel { Easel }
import ./game { Game }
import ./labels { Label, Layout }
import ./outside { Outside }
import ./paint { backdrop, caption, chalk_blue, highlight }
import ./picture { Picture }
import ./trunk { Bearing, Point, Trunk, direction, log_length, nearest }
import ./viewport { Area, Viewport, scale_to_fit }

const scene = Area { low: vec2(-140.0, -260.0), high: vec2(F64(log_length) + 70, 260.0) }
const missed_red = srgb(0xb3261e)
const trestle_brown = srgb(0x4b3826)

// From this zoom in, a chalked scar shows the oval that its guess would make.
const oval_zoom = 2

pub data BarkPage { spot: Spot = Spot { z: log_length / 2, bearing: 0 }, zoom: Zoom = 0 }

// How far a key moves along the log, and by how many degrees it rolls it.
table steps(zoom: Zoom) -> (Int, Int) {
  0 => (50, 10)
  1 => (40, 10)
  2 => (20, 5)
  3 => (10, 2)
}

pub fn BarkPage.show(edit self, edit game: Game, edit easel: Easel) -> Footer {
  @handle_keys(edit game)
  palette = easel.palette
  easel.show(frame => {
    var picture = @picture(game.outside, frame, palette)
    @add_writing(edit picture, game)
    picture
  })

  // On 80 columns, the chalk's keys leave no room to name the two directions.
  keys = if game.sawn is none {
    "←→↑↓ move  +- zoom  [ ] clues  {controls.chalk_keys}"
  } else {
    "←→ along  ↑↓ around  +- zoom  [ ] clues"
  }

  Footer { note: @note(game), keys }
}

fn BarkPage.handle_keys(edit self, edit game: Game) {
  (stride, roll) = steps(@zoom)
  @spot = Spot {
    z: (@spot.z + stride * controls.sideways()).clamp(0, log_length),
    bearing: (@spot.bearing + roll * controls.upward() + 90 * controls.pages_upward()).floor_mod(
      360
    ),
  }

  if ui.is_pressed(:home) { @spot.z = 0 }
  if ui.is_pressed(:end) { @spot.z = log_length }
  controls.handle_zoom(edit @zoom)
  controls.handle_chalk(edit game, :bark(@spot))
}

fn BarkPage.picture(self, outside: Outside, frame: Frame, palette: ColorSupport) -> Picture {
  scale = scale_to_fit(scene, frame) / controls.magnification(@zoom)
  view = Viewport(frame, scene, vec2(F64(@spot.z), 0.0), scale)
  scars = outside.scars.map(scar => as_drawn(scar, view))
  Picture(view, point => @color_at(outside.trunk, scars, point, scale / 2, palette))
}

// What's left of a thin scar at an end could fall between the last pixel and the end. So it's drawn
// far enough in to reach a whole cell along the log. At the closer zooms, every scar already does.
fn as_drawn(scar: Scar, view: Viewport) -> Scar {
  inset = (view.scale - scar.half_length).ceil().to_int_clamped(0, log_length / 2)
  Scar { ..scar, spot: Spot { ..scar.spot, z: scar.spot.z.clamp(inset, log_length - inset) } }
}

fn BarkPage.color_at(
  self,
  trunk: Trunk,
  scars: [Scar],
  point: Point,
  blur: F64,
  palette: ColorSupport,
) -> Rgb {
  if not 0 <= point.x <= F64(log_length) { return backdrop }
  height = point.y / trunk.radius_at(point.x)
  if height.abs() >= 1 {
    return if is_trestle(point) { trestle_brown } else { backdrop }
  }

  tilt = height.asin()
  bearing = F64(@spot.bearing) + tilt.to_degrees()
  bark.color_at(trunk, scars, point.x, bearing, tilt, blur, palette)
}

fn is_trestle(point: Point) -> Bool {
  from_trestle = ((point.x - F64(log_length) / 2).abs() - 560).abs()
  -400 < point.y < 0 and (from_trestle + 0.4 * (point.y + 170)).abs() < 20
}

// Where a place on the bark is in the scene, unless it's around the back.
fn BarkPage.project(self, trunk: Trunk, z: Int, bearing: Bearing) -> Point? {
  facing = direction(bearing - @spot.bearing)
  if facing.x < 0.2 { none } else { vec2(F64(z), facing.y * trunk.radius_at(F64(z))) }
}

// A number is left out if a mark would cover part of it, or run into its digits.
fn BarkPage.add_rulers(self, edit picture: Picture, trunk: Trunk, marks: Layout) {
  for bearing in 0..360 by 30 {
    point = @project(trunk, 0, bearing) else continue
    strip = Strip { left: 0, row: picture.view.cell_of(point).row, width: 4 }
    if marks.has_placed_on(strip) { continue }
    picture.write(strip.first(), "{bearing}°".pad_start(strip.width), caption, backdrop)
  }

  spacing = if picture.view.scale > 10 { 300 } else { 100 }
  for z in 0..=log_length by spacing {
    text = if z == 0 { "butt" } else if z == log_length { "top" } else { "{z / 10} cm" }
    column = picture.view.cell_of(vec2(F64(z), 0.0)).column
    strip = Strip.centered(Cell(column, picture.view.rows - 1), text)
    if marks.has_placed_on(strip.with_gaps()) { continue }
    picture.write(strip.first(), text, caption, backdrop)
  }
}

// The rim that a scar would have if its branch had this reach.
fn BarkPage.add_oval(self, edit picture: Picture, trunk: Trunk, scar: Scar, reach: F64) {
  half_width = Scar { ..scar, reach }.half_width()
  turn = F64(scar.spot.bearing - @spot.bearing).to_radians()

  // Dots are half a column apart, so this leaves no gaps.
  count = nearest(tau * half_width / (0.4 * picture.view.scale))
  for step in 0..count {
    angle = tau * F64(step) / F64(count)
    z = F64(scar.spot.z) + scar.half_length * angle.cos()
    tilt = turn + half_width * angle.sin() / trunk.radius_at(z)
    if 0 <= z <= F64(log_length) and tilt.cos() > 0 {
      picture.dot(vec2(z, trunk.radius_at(z) * tilt.sin()))
    }
  }
}

fn BarkPage.add_writing(self, edit picture: Picture, game: Game) {
  marks = @lay_out_marks(picture.view, game)
  @add_rulers(edit picture, game.outside.trunk, marks)
  marks.write(edit picture)

  for scar in game.outside.scars {
    if @zoom >= oval_zoom and game.mark_at(:bark(scar.spot)) is some(mark) {
      @add_oval(edit picture, game.outside.trunk, scar, mark.reach())
    }
  }
}

fn BarkPage.arrows(self, view: Viewport) -> (Cell, Cell) {
  pointer = view.cell_of(vec2(F64(@spot.z), 0.0))
  gap = max(nearest(45 / view.scale), 2)
  (Cell(pointer.column - gap, pointer.row), Cell(pointer.column + gap, pointer.row))
}

// The mark at the pointer and those on scars go first, so that only the rest can run out of room.
fn BarkPage.lay_out_marks(self, view: Viewport, game: Game) -> Layout {
  var first = List<Label>(), rest = List<Label>()
  (pointed_scar, pointed_mark) = (game.outside.scar_at(@spot), game.mark_at(:bark(@spot)))
  for scar in game.outside.scars {
    label = @scar_label(view, game, scar) else continue
    if scar == pointed_scar { first.insert(0, label) } else { first.push(label) }
  }

  for mark in game.marks.filter(each => each.clue is none) {
    point = @project(game.outside.trunk, mark.spot.z, mark.spot.bearing) else continue
    label = Label.chalked(view, view.cell_of(point), chalk.written(mark.tenths)) else continue
    if mark == pointed_mark { first.insert(0, label) } else { rest.push(label) }
  }

  // A mark that moved in between the arrows would pass for the one at the pointer.
  (left, right) = @arrows(view)
  between = Strip { ..Strip.of(left), width: right.column - left.column }
  var layout = Layout(view)
  layout.pin(Label { text: "▶", strip: Strip.of(left), ink: highlight })
  layout.pin(Label { text: "◀", strip: Strip.of(right), ink: highlight })
  controls.name_clue(edit layout, game.outside, :bark(@spot))
  if @unlabeled_middle(view, game) is some(cell) { layout.keep_clear(Strip.of(cell)) }
  layout.place(first, avoided: rest.map(label => label.strip.with_gaps()) + [between])
  layout.place(rest, avoided: [between])
  layout
}

// After the cut, a scar has its knots' letter in place of its mark, in red if the player missed it.
fn BarkPage.scar_label(self, view: Viewport, game: Game, scar: Scar) -> Label? {
  point = try @project(game.outside.trunk, scar.spot.z, scar.spot.bearing)
  mark = game.mark_at(:bark(scar.spot))
  if game.sawn is none {
    return Label.chalked(view, view.cell_of(point), chalk.written(try mark?.tenths))
  }

  paper = if mark is none { missed_red } else { chalk_blue }
  Label.chalked(view, view.cell_of(point), " {letter(scar.branch)} ", paper)
}

// The middle of the scar at the pointer, unless that has a label.
fn BarkPage.unlabeled_middle(self, view: Viewport, game: Game) -> Cell? {
  scar = try game.outside.scar_at(@spot)
  if @scar_label(view, game, scar) is not none { return none }
  middle = as_drawn(scar, view).spot
  view.cell_of(try @project(game.outside.trunk, middle.z, middle.bearing))
}

fn BarkPage.note(self, game: Game) -> Text {
  place = "{@spot.z / 10} cm, {@spot.bearing}°"
  scar = game.outside.scar_at(@spot) else return "{place}: smooth bark."
  if game.sawn is none { return "{place}: {description(scar)}" }
  guess = if game.mark_at(:bark(@spot)) is some(mark) {
    "chalked {chalk.written(mark.tenths)}"
  } else {
    "didn't chalk it"
  }

  truth = chalk.written(chalk.nearest_tenths(scar.reach))
  "{place}: branch {letter(scar.branch)} had a reach of {truth}. You {guess}."
}

fn description(scar: Scar) -> Str {
  match scar.kind {
    :live_stub => "a live branch, lopped at the felling. It reaches the bark."
    :dead_stub => "a dead stub that never healed. It reaches the bark."
    :healed if scar.reach > 0.65 => "a dark, rounded scar. Its branch is close under the bark."
    :healed if scar.reach > 0.35 => "an oval scar, stretched by many years of growth."
    :healed => "a faint, thin scar. Its branch was buried long ago."
  }
}
