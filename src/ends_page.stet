// Both ends of the log, side by side. They're both drawn as if from the butt, so that a bearing
// points the same way on each.
import shading { Rgb }
import vectors { vec2 }
import extra/term_ui as ui
import extra/tui { Frame }
import ./branch { Segment }
import ./cells { Cell, Strip }
import ./chalk { Mark }
import ./clues { Place, radius_on }
import ./controls { Footer, Zoom }
import ./easel { Easel }
import ./game { Game }
import ./labels { Label, Layout }
import ./outside { Outside }
import ./paint { backdrop, blend, caption, chalk_blue, chalk_white, ease, noise }
import ./picture { Picture }
import ./trunk { End, Point, direction, nearest, turn_between }
import ./viewport { Area, Viewport, scale_to_fit }
import ./wood

const scene = Area { low: vec2(-540.0, -262.0), high: vec2(540.0, 262.0) }

// A point on the very edge of the scene may fall in a cell that's just off the screen.
const pointer_area = Area { low: scene.low + vec2(1.0, 1.0), high: scene.high - vec2(1.0, 1.0) }

pub data EndsPage { focus: Point = center_of(:butt), zoom: Zoom = 0 }

fn center_of(end: End) -> Point {
  vec2(if end is :butt { -270.0 } else { 270.0 }, 0.0)
}

fn end_at(point: Point) -> End {
  if point.x < 0 { :butt } else { :top }
}

pub fn EndsPage.place(self) -> Place { :end(end_at(@focus), @focus - center_of(end_at(@focus))) }

pub fn EndsPage.point_at(edit self, end: End, point: Point) { @focus = center_of(end) + point }

pub fn EndsPage.show(edit self, edit game: Game, edit easel: Easel) -> Footer {
  @handle_keys(edit game)
  easel.show(frame => {
    var picture = @picture(game.outside, frame)
    for end in End.all { add_captions(edit picture, end) }
    @lay_out_marks(picture.view, game).write(edit picture)
    picture
  })

  takes_chalk = game.sawn is none and game.outside.clue_at(@place()) is not none
  more_keys = if takes_chalk { controls.chalk_keys } else { "Home butt  End top" }
  Footer { note: @note(game.outside), keys: "←→↑↓ move  +- zoom  [ ] clues  {more_keys}" }
}

fn EndsPage.handle_keys(edit self, edit game: Game) {
  heading = vec2(F64(controls.sideways()), F64(controls.upward()))
  @focus = pointer_area.nearest_to(@focus + heading * (36 / controls.magnification(@zoom)))
  controls.handle_zoom(edit @zoom)
  if ui.is_pressed(:home) { @focus = center_of(:butt) }
  if ui.is_pressed(:end) { @focus = center_of(:top) }
  controls.handle_chalk(edit game, @place())
}

fn EndsPage.picture(self, outside: Outside, frame: Frame) -> Picture {
  scale = scale_to_fit(scene, frame) / controls.magnification(@zoom)
  var picture = Picture(Viewport(frame, scene, @focus, scale), point => {
    end = end_at(point)
    color_at(outside, end, point - center_of(end), 0.7 * scale)
  })

  for end in End.all { dot_small_knots(edit picture, outside, end) }
  picture
}

fn add_captions(edit picture: Picture, end: End) {
  picture.write_centered(center_of(end) + vec2(-205.0, 225.0), end.name, caption)
  for bearing in 0..360 by 90 {
    // On 80 columns, a centered 180° would run off the screen, or into the other end's 0°.
    shift = vec2(if bearing == 180 { picture.view.scale } else { 0.0 }, 0.0)
    picture.write_centered(
      center_of(end) + direction(bearing) * 250 + shift,
      "{bearing}°",
      caption,
      backdrop,
    )
  }
}

fn EndsPage.lay_out_marks(self, view: Viewport, game: Game) -> Layout {
  pointer = view.cell_of(@focus)
  var layout = Layout(view)
  controls.name_clue(edit layout, game.outside, @place())
  layout.pin(Label { text: "+", strip: Strip.of(pointer), ink: chalk_white, paper: chalk_blue })
  layout.place(game.marks.filter_map(mark => mark_label(view, game.outside, mark, pointer)))
  layout
}

// A mark goes in the row next to its knot's middle, so that it doesn't hide a small knot. It takes
// the side that's away from the captions, unless the pointer is there.
fn mark_label(view: Viewport, outside: Outside, mark: Mark, pointer: Cell) -> Label? {
  :end(end, point) = outside.clues[try mark.clue].middle else return none
  knot = view.cell_of(center_of(end) + point)
  inward = if point.y > 0 { 1 } else { -1 }
  is_taken = pointer.row == knot.row + inward and (pointer.column - knot.column).abs() <= 1
  row = if is_taken { knot.row - inward } else { knot.row + inward }
  Label.chalked(view, Cell(knot.column, row), chalk.written(mark.tenths))
}

// A knot that may not fill a cell can fade into the rings, or pass for the pith.
fn dot_small_knots(edit picture: Picture, outside: Outside, end: End) {
  for segments in outside.face(end).knots.chunks_by(segment => segment.branch) {
    widest = segments.max_by(segment => radius_on(end, segment)) else panic("a chunk is empty")
    if radius_on(end, widest) < 2 * picture.view.scale {
      picture.write_centered(center_of(end) + widest.center(), "●", wood.dead_knot)
    }
  }
}

// What's at a point of an end. A knot has the distance from its middle, as a share of its radius,
// and a ring has how far a branch has pushed it outward.
type Feature = air | bark | pith | knot(distance: F64, piece: Segment) | ring(ring: F64, bulge: F64)

fn feature_at(outside: Outside, end: End, point: Point, blur: F64) -> Feature {
  (trunk, z) = (outside.trunk, F64(end.z))
  beyond = point.length() - trunk.radius_at(z)
  if beyond > wood.bark_thickness + 2 * noise(point.x / 14, point.y / 14) { return :air }
  if beyond > 0 { return :bark }

  if outside.knot_at(end, point) is some(knot) { return :knot(knot.radii_from(point, z), knot) }

  if (point - trunk.pith).length() < max(3, 0.8 * blur) { return :pith }
  bulge = bulge_at(outside, end, point)
  :ring(wood.ring_through(trunk, z, point) - bulge, bulge)
}

fn bulge_at(outside: Outside, end: End, point: Point) -> F64 {
  reach = outside.trunk.reach_at(F64(end.z), point)
  bearing = outside.trunk.bearing_at(F64(end.z), point)
  var total = 0.0
  for bulge in outside.face(end).bulges {
    sideways = turn_between(F64(bulge.bearing), bearing).abs()
    total += 11 * bulge.strength * ease(20, 0, sideways)
      * ease(0.35, 0, (reach - bulge.reach).abs())
  }

  total
}

fn color_at(outside: Outside, end: End, point: Point, blur: F64) -> Rgb {
  match feature_at(outside, end, point, blur) {
    :air => backdrop
    :bark => wood.inner_bark
    :pith => wood.dead_knot
    :knot(distance, piece) => wood.knot(distance, piece.is_dead)
    :ring(ring, bulge) => blend(wood.grain(outside.rings, ring, blur), wood.late_wood, bulge / 14)
  }
}

fn EndsPage.note(self, outside: Outside) -> Text {
  end = end_at(@focus)
  (point, z) = (@focus - center_of(end), F64(end.z))
  bearing = @place().spot(outside.trunk).bearing
  place = "The {end.name}, {bearing}°, reach {in_tenths(outside.trunk.reach_at(z, point))}"
  match feature_at(outside, end, point, 0) {
    :air | :bark => "Rings are wider on the sunny side, where branches lived longer."
    :pith => "The pith, where every branch begins."
    :knot(_, piece) => "{place}: a knot. {knot_story(outside, piece)}"
    :ring(_, bulge) if bulge > 2 => "{place}: the rings bulge over a branch that's close by."
    :ring(ring, _) => "{place}: {ring_story(outside.rings, wood.year_of(outside.rings, ring))}"
  }
}

// This never says 0, since that key chalks ten.
fn in_tenths(reach: F64) -> Text {
  tenths = nearest(reach * 10)
  if tenths == 0 { "under 1" } else { "{tenths}" }
}

fn knot_story(outside: Outside, knot: Segment) -> Text {
  scar = outside.scars.first_where(each => each.branch == knot.branch)
    else return "A branch passes through this end."
  "Its branch's scar is at {scar.spot.z / 10} cm, {scar.spot.bearing}°."
}

fn ring_story(rings: [F64], year: Size) -> Text {
  width = wood.ring_width(rings, year)
  story = if year == rings.size - 1 {
    ", and then the axe"
  } else if width < 3 {
    ". Shade was killing branches"
  } else {
    ""
  }

  "year {year + 1}, {width.to_fixed(1)} mm{story}."
}
