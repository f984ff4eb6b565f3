// What a branch leaves on the outside of the log: a scar in the bark, or a knot in an end.
import ./branch { Branch, Radius, Segment }
import ./trunk { Bearing, End, Point, Trunk, log_length, nearest, turn_between }

// A place on the bark.
pub data Spot { z: Along, bearing: Bearing }
pub Spot is Ordered
pub type Along = Int where 0 <= it <= log_length

// Anywhere that the player can point.
pub type Place = bark(Spot) | end(End, Point)

// A point of an end counts as the bark at that end, on the same bearing.
pub fn Place.spot(self, trunk: Trunk) -> Spot {
  match self {
    :bark(spot) => spot
    :end(end, point) => {
      Spot { z: end.z, bearing: nearest(trunk.bearing_at(F64(end.z), point)).floor_mod(360) }
    }
  }
}

// A branch's scar, or its knot in an end if it has no scar. Only a scar gives a `radius`.
pub data Clue { branch: Size, middle: Place, spot: Spot, radius: Radius? = none }

// A scar is round when it heals, and is then stretched around the trunk as that thickens. So its
// length over its width is its `reach`: how far its branch got from the pith toward the bark.
pub data Scar { branch: Size, spot: Spot, half_length: F64, reach: F64, kind: ScarKind }
pub type ScarKind = healed | dead_stub | live_stub

// A scar heals this many times as large as its branch.
const seal_size = 1.5

fn Scar.branch_radius(self) -> Radius { nearest(@half_length / seal_size) }
pub fn Scar.half_width(self) -> F64 { @half_length / @reach }

// Whether a place on the bark is inside the scar's oval, once that's been padded by `margin`.
pub fn Scar.covers(self, trunk: Trunk, z: F64, bearing: F64, margin: F64) -> Bool {
  along = z - F64(@spot.z)
  around = turn_between(F64(@spot.bearing), bearing).to_radians() * trunk.radius_at(z)
  (along / (@half_length + margin)).hypot(around / (@half_width() + margin)) <= 1
}

pub spec fn Scar.is_over(self, branch: Branch) -> Bool {
  tip = branch.segments[branch.segments.size - 1]
  @branch == tip.branch and @spot.z == tip.z and @spot.bearing == branch.bud.bearing
}

pub spec fn is_cut_by(end: End, segment: Segment) -> Bool {
  segment.z - segment.radius < end.z < segment.z + segment.radius
}

// The scar over a branch's tip, unless that's beyond an end of the log.
pub fn scar_of(trunk: Trunk, tree_age: Size, branch: Branch) -> Scar? {
  claim (result is not none) == (0 <= branch.tip().z <= log_length)
  claim if result is some(scar) { scar.is_over(branch) }

  tip = branch.tip()
  is_buried = branch.end_year() < tree_age
  Scar {
    branch: tip.branch,
    spot: Spot { z: try Along.of(tip.z), bearing: branch.bud.bearing },
    half_length: seal_size * F64(tip.radius),
    reach: trunk.reach_at(F64(tip.z), tip.center()),
    kind: if is_buried { :healed } else if tip.is_dead { :dead_stub } else { :live_stub },
  }
}

// The segments of a branch that were cut through when this end was sawn.
pub fn knots_on(end: End, branch: Branch) -> List<Segment> {
  claim every knot in result { branch.segments.has(knot) and is_cut_by(end, knot) }
  claim every segment in branch.segments {
    if is_cut_by(end, segment) { result.has(segment) }
  }

  branch.segments.filter(segment => (segment.z - end.z).abs() < segment.radius)
}

pub fn radius_on(end: End, knot: Segment) -> F64 {
  F64(knot.radius.pow(2) - (knot.z - end.z).pow(2)).sqrt()
}

pub spec fn leaves_a_clue(branch: Branch) -> Bool {
  0 <= branch.segments[branch.segments.size - 1].z <= log_length
    or any segment in branch.segments { is_cut_by(:butt, segment) or is_cut_by(:top, segment) }
}

pub fn clue_of(trunk: Trunk, tree_age: Size, branch: Branch) -> Clue? {
  claim (result is not none) == leaves_a_clue(branch)
  claim if result is some(clue) {
    any segment in branch.segments { segment.branch == clue.branch }
  }

  if scar_of(trunk, tree_age, branch) is some(scar) {
    radius = scar.branch_radius()
    return Clue { branch: scar.branch, middle: :bark(scar.spot), spot: scar.spot, radius }
  }

  clue_on(:top, trunk, branch) else clue_on(:butt, trunk, branch)
}

fn clue_on(end: End, trunk: Trunk, branch: Branch) -> Clue? {
  widest = try knots_on(end, branch).max_by(knot => radius_on(end, knot))

  // The last year's piece is centered on the bark, where there's no knot to point at.
  too_far = widest.center().length() - (trunk.radius_at(F64(end.z)) - 1)
  middle = Place.end(end, widest.center() - widest.center().normalize_or_zero() * max(too_far, 0))
  Clue { branch: widest.branch, middle, spot: middle.spot(trunk) }
}

// Every branch that has any wood in the log shows on the bark or on an end.
pub proof fn every_branch_leaves_a_clue(trunk: Trunk, tree_age: Size, branch: Branch, at: Size) {
  require at < branch.segments.size
  require -branch.segments[at].radius < branch.segments[at].z
  require branch.segments[at].z < log_length + branch.segments[at].radius
  decreases branch.segments.size - at

  claim scar_of(trunk, tree_age, branch) is not none
    or knots_on(:butt, branch).size > 0
    or knots_on(:top, branch).size > 0

  // Follow the branch outward. It has no gaps, so it can't leave the log without crossing an end.
  if branch.segments.get(at + 1) is some(next)
      and -next.radius < next.z < log_length + next.radius {
    every_branch_leaves_a_clue(trunk, tree_age, branch, at + 1)
  }
}
