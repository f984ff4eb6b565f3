// All that can be seen of a log before it's sawn.
import ./branch { Branch, Segment }
import ./clues { Clue, Place, Scar, Spot, clue_of, is_cut_by, knots_on, leaves_a_clue, scar_of }
import ./tree { Tree, is_numbered }
import ./trunk { Bearing, End, Point, Trunk, log_length, turn_between }

// The rings bulge over a branch for this far along the log.
const bulge_length = 180.0

// A scar this close to a spot counts as being at that spot.
const pointing_distance = 45.0

// `clues` is in the order that they're numbered: from the butt, and then by bearing.
pub data Outside {
  trunk: Trunk,
  rings: List<F64>,
  scars: List<Scar>,
  butt: EndFace,
  top: EndFace,
  clues: List<Clue>,
}

pub data EndFace { knots: List<Segment>, bulges: List<Bulge> }

// `strength` falls from 1, for a branch that's at the end, toward 0.
pub data Bulge { bearing: Bearing, reach: F64, strength: F64 }

// There's a scar over this branch's tip, or a piece of it is a knot in an end.
pub spec fn Outside.shows(self, branch: Branch) -> Bool {
  (any scar in @scars { scar.is_over(branch) })
    or @shows_on(:butt, branch)
    or @shows_on(:top, branch)
}

pub spec fn Outside.shows_on(self, end: End, branch: Branch) -> Bool {
  any segment in branch.segments { is_cut_by(end, segment) and @face(end).knots.has(segment) }
}

pub spec fn has_one_each(clues: [Clue], branches: [Branch]) -> Bool {
  clues.size == branches.size and every index in 0..branches.size {
    any clue in clues { clue.branch == index }
  }
}

pub spec fn is_readable(tree: Tree) -> Bool {
  is_numbered(tree.branches) and every branch in tree.branches { leaves_a_clue(branch) }
}

pub fn Outside.of(tree: Tree) -> Outside {
  claim identical(result.trunk, tree.trunk) and identical(result.rings, tree.rings)

  // No clue is left out.
  claim every branch in tree.branches {
    if 0 <= branch.tip().z <= log_length {
      any scar in result.scars { scar.is_over(branch) }
    }
  }

  claim every branch in tree.branches {
    every end: End {
      if knots_on(end, branch).size > 0 { result.shows_on(end, branch) }
    }
  }

  // None is made up, and no wood shows that an end didn't cut through.
  claim every scar in result.scars {
    any branch in tree.branches { scar.is_over(branch) }
  }

  claim every end: End {
    every knot in result.face(end).knots {
      is_cut_by(end, knot) and any branch in tree.branches { branch.segments.has(knot) }
    }
  }

  claim if is_readable(tree) { has_one_each(result.clues, tree.branches) }

  Outside {
    trunk: tree.trunk,
    rings: tree.rings,
    scars: tree.branches.filter_map(branch => scar_of(tree.trunk, tree.age(), branch)),
    butt: end_face(tree, :butt),
    top: end_face(tree, :top),
    clues: clues_in_order(tree),
  }
}

fn clues_in_order(tree: Tree) -> List<Clue> {
  claim every i in 1..result.size { result[i - 1].spot <= result[i].spot }
  claim if is_readable(tree) { has_one_each(result, tree.branches) }

  found = tree.branches.filter_map(branch => clue_of(tree.trunk, tree.age(), branch))
  found.sorted_by(clue => clue.spot)
}

fn end_face(tree: Tree, end: End) -> EndFace {
  claim every branch in tree.branches {
    every knot in knots_on(end, branch) { result.knots.has(knot) }
  }

  claim every knot in result.knots {
    is_cut_by(end, knot) and any branch in tree.branches { branch.segments.has(knot) }
  }

  EndFace {
    knots: tree.branches.flat_map(branch => knots_on(end, branch)),
    bulges: tree.branches.filter_map(branch => bulge_on(end, tree.trunk, branch)),
  }
}

fn bulge_on(end: End, trunk: Trunk, branch: Branch) -> Bulge? {
  tip = branch.tip()
  strength = 1 - F64((tip.z - end.z).abs()) / bulge_length
  if strength <= 0 { return none }
  Bulge { bearing: branch.bud.bearing, reach: trunk.reach_at(F64(tip.z), tip.center()), strength }
}

pub fn Outside.face(self, end: End) -> read EndFace {
  match end {
    :butt => @butt
    :top => @top
  }
}

// The position of the nearest of these spots, if it's close enough to count as being at `spot`.
pub fn Outside.find_near(self, spots: [Spot], spot: Spot) -> Size? {
  index = try spots.find_min_by(other => @distance(other, spot))
  if @distance(spots[index], spot) <= pointing_distance { index } else { none }
}

pub fn Outside.scar_at(self, spot: Spot) -> Scar? {
  if @find_near(@scars.map(scar => scar.spot), spot) is some(index) { return @scars[index] }

  // An old scar stretches a long way from its middle.
  @scars.first_where(scar => scar.covers(@trunk, F64(spot.z), F64(spot.bearing), margin: 10))
}

// The piece of a branch that shows at this point of an end.
pub fn Outside.knot_at(self, end: End, point: Point) -> Segment? {
  z = F64(end.z)
  knot = try @face(end).knots.min_by(each => each.radii_from(point, z))
  if knot.radii_from(point, z) < 1 and point.length() <= @trunk.radius_at(z) { knot } else { none }
}

// The position in `clues` of the one that's at this place.
pub fn Outside.clue_at(self, place: Place) -> Size? {
  match place {
    :bark(spot) => {
      scar = try @scar_at(spot)
      @clues.find_where(clue => clue.branch == scar.branch)
    }
    :end(end, point) => {
      knot = try @knot_at(end, point)
      @clues.find_where(clue => clue.branch == knot.branch and clue.middle is :end(_, _))
    }
  }
}

// These two count from the clue at a place, or else from the place itself, and wrap around.
pub fn Outside.clue_after(self, place: Place) -> Size {
  if @clue_at(place) is some(at) { return (at + 1) % @clues.size }
  @clues.find_where(clue => clue.spot >= place.spot(@trunk)) else 0
}

pub fn Outside.clue_before(self, place: Place) -> Size {
  if @clue_at(place) is some(at) { return (at - 1).floor_mod(@clues.size) }
  @clues.find_last_where(clue => clue.spot <= place.spot(@trunk)) else (@clues.size - 1)
}

fn Outside.distance(self, a: Spot, b: Spot) -> F64 {
  around = turn_between(F64(a.bearing), F64(b.bearing)).to_radians() * @trunk.radius_at(F64(a.z))
  around.hypot(F64(a.z - b.z))
}
