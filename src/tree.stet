// Grows a beech, a year at a time. Each year adds a ring and a length of leader with new buds.
// Shaded branches die, their stubs rot and fall, and later rings bury what's left.
import random { Rng }
import ./branch { Branch, Bud, Segment }
import ./trunk { Bearing, Trunk, direction, log_length, taper }

pub const usual_rise = 0.4
pub const usual_vigor = 0.11

// `rings` has the radius at the butt at the end of each year.
pub data Tree { trunk: Trunk, rings: List<F64> = [], branches: List<Branch> = [] }

pub fn Tree.age(self) -> Size { @rings.size }

// All the branch wood in the trunk.
pub fn Tree.segments(self) -> List<Segment> {
  claim every branch in @branches {
    every segment in branch.segments { result.has(segment) }
  }

  claim every segment in result {
    any branch in @branches { branch.segments.has(segment) }
  }

  @branches.flat_map(branch => branch.segments)
}

// A knot or a scar gets its letter from a segment, so each has to name the branch that holds it.
pub spec fn is_numbered(branches: [Branch]) -> Bool {
  every index, branch in branches {
    every segment in branch.segments { segment.branch == index }
  }
}

// Where the tree stands. Its neighbors close over it in one year, and are thinned in a later one.
data Site { sunny_side: Bearing, crowded_from: Int, crowded_until: Int }

fn Site.is_crowded(self, year: Size) -> Bool { @crowded_from <= year < @crowded_until }

fn Site.ring_width(self, year: Size, edit rng: Rng) -> F64 {
  if @is_crowded(year) { between(edit rng, 1.6, 2.8) } else { between(edit rng, 3.5, 6.5) }
}

fn Site.chance_of_dying(self, year: Size, bearing: Bearing) -> F64 {
  shade = 1 - 0.4 * direction(bearing).dot(direction(@sunny_side))
  shade * if @is_crowded(year) { 0.06 } else { 0.035 }
}

fn between(edit rng: Rng, low: F64, high: F64) -> F64 { low + (high - low) * rng.float() }

// Grows a tree until it's thick enough to fell.
pub fn grow(edit rng: Rng) -> Tree {
  claim is_numbered(result.branches)

  crowded_from = rng.between(12, 24)
  site = Site {
    sunny_side: rng.below(360),
    crowded_from,
    crowded_until: crowded_from + rng.between(7, 12),
  }

  pith = direction(site.sunny_side) * -between(edit rng, 10, 32)
  var tree = Tree { trunk: Trunk { butt_radius: rng.between(208, 224), pith } }

  felling_radius = F64(tree.trunk.butt_radius)
  var radius = 0.0
  var bud = new_bud(between(edit rng, -60, 20), rng.below(360), edit rng)
  while radius < felling_radius {
    radius = min(radius + site.ring_width(tree.age(), edit rng), felling_radius)
    tree.grow_branches(site, radius, edit rng)

    // The leader is the point of this year's cone. Buds above the log don't matter.
    while bud.z < min(radius * F64(taper), F64(log_length)) {
      tree.sprout(bud, radius)
      bud = bud_above(bud, edit rng)
    }

    tree.rings.push(radius)
  }

  tree
}

fn new_bud(z: F64, bearing: Bearing, edit rng: Rng) -> Bud {
  rise = usual_rise * between(edit rng, 0.75, 1.25)
  Bud { z, bearing, rise, vigor: usual_vigor * between(edit rng, 0.75, 1.25) }
}

// Buds follow a rough spiral up the leader. Any two that head the same way are then at least three
// apart, which is more than a branch can climb, so one's scar never hides another's.
fn bud_above(below: Bud, edit rng: Rng) -> Bud {
  z = below.z + between(edit rng, 60, 155)
  new_bud(z, (below.bearing + rng.between(100, 160)) % 360, edit rng)
}

fn radius_at(bud: Bud, radius_at_butt: F64) -> F64 { radius_at_butt - bud.z / F64(taper) }

fn Tree.sprout(edit self, bud: Bud, radius: F64) {
  claim if is_numbered(old @branches) { is_numbered(@branches) }

  @branches.push(Branch(bud, @age(), bud.segment(@trunk, @branches.size, radius_at(bud, radius))))
}

// Wraps this year's ring, of this radius at the butt, around each branch that still sticks out.
fn Tree.grow_branches(edit self, site: Site, radius: F64, edit rng: Rng) {
  claim if is_numbered(old @branches) { is_numbered(@branches) }

  year = @age()
  for edit branch in @branches {
    if has_fallen(branch) { continue }
    (bud, tip) = (branch.bud, branch.tip())
    next = bud.segment(@trunk, tip.branch, radius_at(bud, radius))
    is_dead = tip.is_dead or rng.chance(site.chance_of_dying(year, bud.bearing))
    branch.extend(if is_dead { Segment { ..next, radius: tip.radius, is_dead } } else { next })
  }
}

// A thicker stub takes longer to rot.
fn has_fallen(branch: Branch) -> Bool { branch.years_dead() >= 3 + branch.tip().radius / 5 }
