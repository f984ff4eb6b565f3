// The look of one face of a sawn board.
import shading { Rgb }
import vectors { vec2 }
import ./board { Board, Span }
import ./branch { Segment }
import ./game { Sawn }
import ./paint { blend, ease, lit, noise }
import ./sawmill { to_boards, to_log }
import ./trunk { Point, log_length }
import ./wood

// The grain bends around a branch out to this many of its radii.
const swirl_radii = 3

// All of one branch that's in a board. `along` is the part of the board whose grain it bends.
pub data Knot { segments: List<Segment>, along: Span }

pub data Plank { through: Span, face: F64, knots: List<Knot> }

pub fn Plank.new(board: Board, is_flipped: Bool) -> Plank {
  var knots = List<Knot>()
  for segments in board.knots.chunks_by(segment => segment.branch) {
    (first, last) = (segments[0], segments[segments.size - 1])
    margin = swirl_radii * last.radius
    along = Span { from: first.z - margin, to: last.z + margin }
    knots.push(Knot { segments, along })
  }

  face = F64(if is_flipped { board.through.from } else { board.through.to })
  Plank { through: board.through, face, knots }
}

// Returns none beyond the board's edges.
pub fn Plank.color_at(self, sawn: Sawn, z: F64, across: F64, blur: F64) -> Rgb? {
  if not 0 <= z <= F64(log_length) { return none }
  (trunk, point) = (sawn.tree.trunk, vec2(across, @face))
  if point.length() > trunk.radius_at(z) {
    widest = vec2(across, F64(@through.distance_to(0)))
    return if widest.length() > trunk.radius_at(z) + wood.bark_thickness {
      none
    } else {
      wood.inner_bark
    }
  }

  near = @nearest_branch(point, z)
  if near.on_face < 1 { return wood.knot(near.on_face, near.is_dead) }

  // A face that cuts the rings at a slant spreads them out, so a pixel covers fewer of them.
  outward = (point - to_boards(trunk.pith, sawn.angle)).normalize_or_zero()
  swirl = ease(F64(swirl_radii), 0.6, near.on_face)
  ring = wood.ring_through(trunk, z, to_log(point, sawn.angle)) - 7 * swirl
  grain = wood.grain(sawn.tree.rings, ring, blur * (0.1 + 0.9 * outward.x.abs()))
  streaked = lit(grain, 1 + 0.06 * noise(z / 160, across / 7) - 0.15 * swirl)

  // A knot under the surface shows as a shadow, or nothing would explain the panel that it cost.
  blend(streaked, wood.dead_knot, 0.62 * ease(1.1, 0.9, near.in_board))
}

// Distances to the nearest branch, in its radii.
data Nearness { on_face: F64, in_board: F64, is_dead: Bool = false }

fn Plank.nearest_branch(self, point: Point, z: F64) -> Nearness {
  var near = Nearness { on_face: F64(swirl_radii), in_board: F64(swirl_radii) }
  for knot in @knots {
    if not F64(knot.along.from) <= z <= F64(knot.along.to) { continue }
    for segment in knot.segments {
      on_face = segment.radii_from(point, z)
      if on_face < near.on_face {
        near = Nearness { ..near, on_face, is_dead: segment.is_dead }
      }

      inside = vec2(point.x, F64(segment.y.clamp(@through.from, @through.to)))
      near.in_board = min(near.in_board, segment.radii_from(inside, z))
    }
  }

  near
}
