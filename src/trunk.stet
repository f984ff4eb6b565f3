// The shape of a log. All lengths are in millimeters. The log lies along z, from its butt at 0, and
// x and y are measured from its middle. A bearing is an angle around it, from x toward y.
import vectors { vec2 }

pub type Point = vectors.Vec2<F64>
pub type Bearing = Int where 0 <= it < 360

pub const log_length = 1800

// Each year's wood is a cone, which loses a millimeter of radius in this length.
pub const taper = 100

pub table End | z: Int {
  butt        | 0
  top         | log_length
}

pub type ButtRadius = Int where 180 <= it <= 240

// The log is round, but its pith is off center, since the rings are wider on the sunny side.
pub data Trunk { butt_radius: ButtRadius, pith: Point }

pub fn direction(degrees: Int) -> Point {
  angle = F64(degrees).to_radians()
  vec2(angle.cos(), angle.sin())
}

// The shorter way around, in degrees from -180 to 180.
pub fn turn_between(from: F64, to: F64) -> F64 { (to - from + 180).floor_mod(360) - 180 }

expect turn_between(350, 10) == 20 and turn_between(10, 350) == -20

// How far a point is from the straight line between two others.
pub fn distance_to_line(point: Point, from: Point, to: Point) -> F64 {
  along = (to - from).normalize_or_zero()
  (point - from - along * (point - from).dot(along).clamp(0, (to - from).length())).length()
}

pub fn nearest(value: F64) -> Int { value.round().to_int() else panic("a length isn't finite") }

// The radius under the bark.
pub fn Trunk.radius_at(self, z: F64) -> F64 { F64(@butt_radius) - z / F64(taper) }

// The point that's `reach` of the way from the pith, at 0, to the bark at this bearing, at 1.
pub fn Trunk.point_at(self, z: F64, bearing: Bearing, reach: F64) -> Point {
  @pith.mix(direction(bearing) * @radius_at(z), reach)
}

// The reverse of `point_at`. All the points of one ring have the same reach.
pub fn Trunk.reach_at(self, z: F64, point: Point) -> F64 {
  // This solves |offset + pith * reach| = radius * reach.
  offset = point - @pith
  toward_pith = offset.dot(@pith)
  room = @radius_at(z).powi(2) - @pith.length_squared()
  (toward_pith + (toward_pith.powi(2) + room * offset.length_squared()).sqrt()) / room
}

pub fn Trunk.bearing_at(self, z: F64, point: Point) -> F64 {
  outward = point - @pith * (1 - @reach_at(z, point))
  outward.y.atan2(outward.x).to_degrees()
}

test "a point's bearing is the one that it was placed at" (bearing: Bearing) {
  trunk = Trunk { butt_radius: 210, pith: vec2(-25.0, 12.0) }
  found = trunk.bearing_at(700, trunk.point_at(700, bearing, 0.3))
  expect turn_between(found, F64(bearing)).abs() < 1e-9
}

test "a point's reach is the one that it was placed at" (bearing: Bearing, step: u8) {
  trunk = Trunk { butt_radius: 210, pith: vec2(-25.0, 12.0) }
  reach = F64(step) / 255
  expect trunk.reach_at(700, trunk.point_at(700, bearing, reach)).is_near(reach, 1e-9)
}

test "the bark is round, wherever the pith is" (bearing: Bearing) {
  trunk = Trunk { butt_radius: 210, pith: vec2(-25.0, 12.0) }
  expect trunk.point_at(1000, bearing, 1).length().is_near(200, 1e-9)
}
