// The look of one face of a sawn board.
import colors { ColorSupport }
import shading { Rgb, srgb, white }
import vectors { vec2 }
import ./board { Board, Span }
import ./branch { Segment }
import ./game { Sawn }
import ./paint { blend, ease, lit, noise }
import ./picture { has_shades }
import ./sawmill { to_boards, to_log }
import ./trunk { Point, Trunk, log_length }
import ./viewport { Area }
import ./wood

// The grain bends around a branch out to this many of its radii.
const swirl_radii = 3

// Any darker, and 256 colors would give grain a knot's brown where it's mixed with the bark.
pub const darkest_grain = srgb(0xd8ac80)

// With no shades, these are drawn as "-" and "=", which leaves the denser characters for knots.
const plain_early_wood = srgb(0x606060)
const plain_late_wood = srgb(0x888888)

// All of one branch that's in a board. `along` is the part of the board whose grain it bends.
pub data Knot { segments: List<Segment>, along: Span }

// Here a point's x runs along the board, and its y across it.
pub fn Knot.bounds(self) -> Area {
  across =
    @segments.flat_map(segment => [segment.x - segment.radius, segment.x + segment.radius]).sorted()
  Area {
    low: vec2(F64(@along.from), F64(across[0])),
    high: vec2(F64(@along.to), F64(across[across.size - 1])),
  }
}

pub data Plank { through: Span, face: F64, knots: List<Knot> }

pub fn Plank.new(board: Board, is_flipped: Bool) -> Plank {
  var knots = List<Knot>()
  for segments in board.knots.chunks_by(segment => segment.branch) {
    (first, last) = (segments[0], segments[segments.size - 1])
    margin = swirl_radii * last.radius
    along = Span { from: first.z - margin, to: last.z + margin }
    knots.push(Knot { segments, along })
  }

  face = F64(if is_flipped { board.through.from } else { board.through.to })
  Plank { through: board.through, face, knots }
}

// Returns none beyond the board's edges.
pub fn Plank.color_at(
  self,
  sawn: Sawn,
  z: F64,
  across: F64,
  blur: F64,
  palette: ColorSupport,
) -> Rgb? {
  if not 0 <= z <= F64(log_length) { return none }
  (trunk, point) = (sawn.tree.trunk, vec2(across, @face))

  // The bark never falls between pixels, since wood that's mixed with the backdrop is dark brown.
  beyond_wood = vec2(across, F64(@through.distance_to(0))).length() - trunk.radius_at(z)
  if beyond_wood > max(wood.bark_thickness, blur) { return none }
  if beyond_wood > 0 { return wood.inner_bark }

  // Around the narrower face there's wood under the bark, and its knots show through.
  near = @nearest_branch(point, z)
  if near.in_board >= 1 and point.length() > trunk.radius_at(z) { return wood.inner_bark }
  if near.in_board < 1 and not has_shades(palette) { return white }
  if near.on_face < 1 { return wood.knot(near.on_face, near.is_dead) }

  grain = grain_at(sawn, z, point, ease(F64(swirl_radii), 0.6, near.on_face), blur)
  if not has_shades(palette) {
    return blend(plain_early_wood, plain_late_wood, ease(0.56, 0.44, grain.g))
  }

  // A knot under the surface shows as a shadow, or nothing would explain the panel that it cost.
  if near.in_board < 1 { blend(grain, wood.live_knot, 0.9) } else { grain }
}

// This is paler than the ends' grain, so that the only dark spots on a board are its knots.
fn grain_at(sawn: Sawn, z: F64, point: Point, swirl: F64, blur: F64) -> Rgb {
  trunk = sawn.tree.trunk
  ring = wood.ring_through(trunk, z, to_log(point, sawn.angle)) - 7 * swirl

  // A face that cuts the rings at a slant spreads them out, so a pixel covers fewer of them. But
  // where it only skims them, sharp rings would break up into blotches.
  outward = (point - to_boards(trunk.pith, sawn.angle)).normalize_or_zero()
  grain = wood.grain(sawn.tree.rings, ring, blur * max(outward.x.abs(), 0.6))
  streaked = lit(blend(grain, wood.early_wood, 0.3), 1.02 + 0.16 * noise(z / 500, point.x / 9))
  lit(streaked, max(darkest_grain.g / streaked.g, 1))
}

// Whether a knot is painted at a point along and across the board, on the pale wood of its face.
pub fn Plank.shows(self, trunk: Trunk, knot: Knot, point: Point) -> Bool {
  (z, across) = (point.x, point.y)
  F64(max(knot.along.from, 0)) <= z <= F64(min(knot.along.to, log_length))
    and vec2(across, @face).length() <= trunk.radius_at(z)
    and knot.segments.any(segment => @radii_in_board(segment, z, across) < 1)
}

// How far along and across the board its wood comes nearest to a segment, whose middle may be
// beyond an end or an edge.
pub fn Plank.wood_near(self, trunk: Trunk, segment: Segment) -> Point {
  z = F64(segment.z.clamp(0, log_length))
  edge = (trunk.radius_at(z).powi(2) - F64(@through.distance_to(0)).powi(2)).sqrt()
  vec2(z, F64(segment.x).clamp(-edge, edge))
}

// How many of its radii a segment is from a point, at the nearest depth in the board.
fn Plank.radii_in_board(self, segment: Segment, z: F64, across: F64) -> F64 {
  segment.radii_from(vec2(across, F64(segment.y.clamp(@through.from, @through.to))), z)
}

// Distances to the nearest branch, in its radii.
data Nearness { on_face: F64, in_board: F64, is_dead: Bool = false }

fn Plank.nearest_branch(self, point: Point, z: F64) -> Nearness {
  var near = Nearness { on_face: F64(swirl_radii), in_board: F64(swirl_radii) }
  for knot in @knots {
    if not F64(knot.along.from) <= z <= F64(knot.along.to) { continue }
    for segment in knot.segments {
      on_face = segment.radii_from(point, z)
      if on_face < near.on_face {
        near = Nearness { ..near, on_face, is_dead: segment.is_dead }
      }

      near.in_board = min(near.in_board, @radii_in_board(segment, z, point.x))
    }
  }

  near
}
