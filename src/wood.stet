// The look of sawn wood. The ends and the boards show the same rings, cut in different directions.
import shading { Rgb, srgb }
import ./paint { blend, ease, lit, noise }
import ./trunk { Point, Trunk, taper }

pub const early_wood = srgb(0xecc999)
pub const late_wood = srgb(0xa9703c)
pub const live_knot = srgb(0x7d4018)
pub const dead_knot = srgb(0x2e1a0e)
pub const inner_bark = srgb(0x5f5243)
const heart_wood = srgb(0xcf8f5e)

pub const bark_thickness = 9.0

// The ring through a point, given as that ring's radius at the butt.
pub fn ring_through(trunk: Trunk, z: F64, point: Point) -> F64 {
  reach = trunk.reach_at(z, point)
  wobble = 2.5 * noise(point.x / 70 + trunk.pith.x, point.y / 70 + z / 260)
    + 7 * noise(point.x / 240 + z / 420, point.y / 240 + trunk.pith.y)
  reach * trunk.radius_at(z) + z / F64(taper) + wobble * ease(0, 0.2, reach) * ease(1, 0.8, reach)
}

// The year in which a ring grew, counting from 0. What's under the bark counts as the last.
pub fn year_of(rings: [F64], ring: F64) -> Size {
  rings[..rings.size - 1].partition_point(radius => radius < ring)
}

pub fn ring_width(rings: [F64], year: Size) -> F64 {
  if year == 0 { rings[0] } else { rings[year] - rings[year - 1] }
}

// `blur` is how much of the radius one pixel covers. Rings that are thinner than that would
// flicker, so they fade, and leave the broader bands of good and bad years.
pub fn grain(rings: [F64], ring: F64, blur: F64) -> Rgb {
  year = year_of(rings, ring)
  width = ring_width(rings, year)
  season = 1 - (rings[year] - ring) / width
  sharpness = ease(0.9, 0.35, blur / width)
  banding = 0.15
    + 1.1 / max(width, 2)
    + 0.4 * noise(ring / 5, rings[0]) * ease(13, 4, blur)
    + 0.3 * noise(ring / 13, rings[1])
  lateness =
    sharpness * (0.75 * ease(0.45, 0.95, season) + 0.4 * banding) + (1 - sharpness) * banding
  blend(blend(early_wood, heart_wood, 0.7 * ease(95, 40, ring)), late_wood, lateness)
}

// `distance` is from the middle of a branch, as a share of its radius. A dead branch has a black
// rim where the trunk closed over its bark.
pub fn knot(distance: F64, is_dead: Bool) -> Rgb {
  ringed = lit(live_knot, 0.85 - 0.25 * (distance * 14).cos())
  if is_dead { blend(ringed, dead_knot, 0.6 + ease(0.6, 0.8, distance)) } else { ringed }
}

expect year_of([4, 6, 11], 0) == 0 and year_of([4, 6, 11], 5) == 1 and year_of([4, 6, 11], 12) == 2
expect ring_width([4, 6, 11], 0) == 4 and ring_width([4, 6, 11], 2) == 5
