// The log on its trestles, rolled so that the spot at the pointer faces the player.
import colors { ColorSupport }
import shading { Rgb, srgb }
import vectors { vec2 }
import extra/tui { Frame }
import ./bark
import ./cells { Cell }
import ./clues { Scar, Spot }
import ./controls { Zoom }
import ./outside { Outside }
import ./paint { backdrop }
import ./picture { Picture }
import ./trunk { Point, Trunk, direction, log_length }
import ./viewport { Area, Viewport, scale_to_fit }

const area = Area { low: vec2(-140.0, -260.0), high: vec2(F64(log_length) + 70, 260.0) }
const trestle_brown = srgb(0x4b3826)

pub type BarkScene {
  pub readonly view: Viewport,
  pub readonly trunk: Trunk,
  pub readonly pointer: Spot,
  drawn_scars: List<Scar>,
}

pub fn BarkScene.new(outside: Outside, pointer: Spot, zoom: Zoom, frame: Frame) -> BarkScene {
  scale = scale_to_fit(area, frame) / controls.magnification(zoom)
  view = Viewport(frame, area, vec2(F64(pointer.z), 0.0), scale)
  drawn_scars = outside.scars.map(scar => as_drawn(scar, view))
  BarkScene { view, trunk: outside.trunk, pointer, drawn_scars }
}

// What's left of a thin scar at an end could fall between the last pixel and the end. So it's drawn
// far enough in to reach a whole cell along the log. At the closer zooms, every scar already does.
fn as_drawn(scar: Scar, view: Viewport) -> Scar {
  inset = (view.scale - scar.half_length).ceil().to_int_clamped(0, log_length / 2)
  Scar { ..scar, spot: Spot { ..scar.spot, z: scar.spot.z.clamp(inset, log_length - inset) } }
}

pub fn BarkScene.picture(self, palette: ColorSupport) -> Picture {
  Picture(@view, point => @color_at(point, palette))
}

fn BarkScene.color_at(self, point: Point, palette: ColorSupport) -> Rgb {
  if not 0 <= point.x <= F64(log_length) { return backdrop }
  height = point.y / @trunk.radius_at(point.x)
  if height.abs() >= 1 {
    return if is_trestle(point) { trestle_brown } else { backdrop }
  }

  tilt = height.asin()
  bearing = F64(@pointer.bearing) + tilt.to_degrees()
  bark.color_at(@trunk, @drawn_scars, point.x, bearing, tilt, @view.scale / 2, palette)
}

fn is_trestle(point: Point) -> Bool {
  from_trestle = ((point.x - F64(log_length) / 2).abs() - 560).abs()
  -400 < point.y < 0 and (from_trestle + 0.4 * (point.y + 170)).abs() < 20
}

// The cell that a spot on the bark falls in, unless it's around the back.
pub fn BarkScene.cell_of(self, spot: Spot) -> Cell? {
  facing = direction(spot.bearing - @pointer.bearing)
  if facing.x < 0.2 { return none }
  @view.cell_of(vec2(F64(spot.z), facing.y * @trunk.radius_at(F64(spot.z))))
}

// The cell on the log's center line that's this far from the butt.
pub fn BarkScene.cell_along(self, z: Int) -> Cell { @view.cell_of(vec2(F64(z), 0.0)) }

// The cell in the middle of a scar as it's drawn, which may be a little way from its spot.
pub fn BarkScene.drawn_middle(self, scar: Scar) -> Cell? {
  drawn = @drawn_scars.first_where(each => each.branch == scar.branch)
    else panic("the scar is on another log")
  @cell_of(drawn.spot)
}
