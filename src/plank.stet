// The look of one face of a sawn board.
import colors { ColorSupport }
import shading { Rgb, srgb }
import vectors { vec2 }
import ./board { Board, Span }
import ./branch { Segment }
import ./game { Sawn }
import ./paint { blend, chalk_white, ease, lit, noise }
import ./picture { has_shades }
import ./sawmill { to_boards, to_log }
import ./trunk { Point, log_length }
import ./wood

// The grain bends around a branch out to this many of its radii.
const swirl_radii = 3

// Any darker, and 256 colors would give grain a knot's brown where it's mixed with the bark.
const darkest_grain = srgb(0xd8ac80)

// With no shades, these are drawn as "-" and "=", which leaves the denser characters for knots.
const plain_early_wood = srgb(0x606060)
const plain_late_wood = srgb(0x888888)

// All of one branch that's in a board. `along` is the part of the board whose grain it bends.
pub data Knot { segments: List<Segment>, along: Span }

pub data Plank { through: Span, face: F64, knots: List<Knot> }

pub fn Plank.new(board: Board, is_flipped: Bool) -> Plank {
  var knots = List<Knot>()
  for segments in board.knots.chunks_by(segment => segment.branch) {
    (first, last) = (segments[0], segments[segments.size - 1])
    margin = swirl_radii * last.radius
    along = Span { from: first.z - margin, to: last.z + margin }
    knots.push(Knot { segments, along })
  }

  face = F64(if is_flipped { board.through.from } else { board.through.to })
  Plank { through: board.through, face, knots }
}

// Returns none beyond the board's edges.
pub fn Plank.color_at(
  self,
  sawn: Sawn,
  z: F64,
  across: F64,
  blur: F64,
  palette: ColorSupport,
) -> Rgb? {
  if not 0 <= z <= F64(log_length) { return none }
  (trunk, point) = (sawn.tree.trunk, vec2(across, @face))
  if point.length() > trunk.radius_at(z) {
    // The bark never falls between pixels, since wood that's mixed with the backdrop is dark brown.
    beyond = across.hypot(F64(@through.distance_to(0))) - trunk.radius_at(z)
    return if beyond > max(wood.bark_thickness, blur) { none } else { wood.inner_bark }
  }

  near = @nearest_branch(point, z)
  if near.in_board < 1 and not has_shades(palette) { return chalk_white }
  if near.on_face < 1 { return wood.knot(near.on_face, near.is_dead) }

  grain = grain_at(sawn, z, point, ease(F64(swirl_radii), 0.6, near.on_face), blur)
  if not has_shades(palette) {
    return blend(plain_early_wood, plain_late_wood, ease(0.56, 0.44, grain.g))
  }

  // A knot under the surface shows as a shadow, or nothing would explain the panel that it cost.
  if near.in_board < 1 { blend(grain, wood.live_knot, 0.9) } else { grain }
}

// This is paler than the ends' grain, so that the only dark spots on a board are its knots.
fn grain_at(sawn: Sawn, z: F64, point: Point, swirl: F64, blur: F64) -> Rgb {
  trunk = sawn.tree.trunk
  ring = wood.ring_through(trunk, z, to_log(point, sawn.angle)) - 7 * swirl

  // A face that cuts the rings at a slant spreads them out, so a pixel covers fewer of them. But
  // where it only skims them, sharp rings would break up into blotches.
  outward = (point - to_boards(trunk.pith, sawn.angle)).normalize_or_zero()
  grain = wood.grain(sawn.tree.rings, ring, blur * max(outward.x.abs(), 0.6))
  streaked = lit(blend(grain, wood.early_wood, 0.3), 1.02 + 0.16 * noise(z / 500, point.x / 9))
  lit(streaked, max(darkest_grain.g / streaked.g, 1))
}

// Distances to the nearest branch, in its radii.
data Nearness { on_face: F64, in_board: F64, is_dead: Bool = false }

fn Plank.nearest_branch(self, point: Point, z: F64) -> Nearness {
  var near = Nearness { on_face: F64(swirl_radii), in_board: F64(swirl_radii) }
  for knot in @knots {
    if not F64(knot.along.from) <= z <= F64(knot.along.to) { continue }
    for segment in knot.segments {
      on_face = segment.radii_from(point, z)
      if on_face < near.on_face {
        near = Nearness { ..near, on_face, is_dead: segment.is_dead }
      }

      inside = vec2(point.x, F64(segment.y.clamp(@through.from, @through.to)))
      near.in_board = min(near.in_board, segment.radii_from(inside, z))
    }
  }

  near
}
