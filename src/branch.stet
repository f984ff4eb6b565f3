// The part of a branch that the trunk has grown around, which a saw turns into knots.
import vectors { vec2 }
import ./trunk { Bearing, Point, Trunk, nearest }

// The ball of branch wood that one year's ring closed around. `branch` is the branch's position in
// its tree's list.
pub data Segment { branch: Size, x: Int, y: Int, z: Int, radius: Radius, is_dead: Bool = false }
pub type Radius = Int where 1 <= it <= 100

pub fn Segment.center(self) -> Point { vec2(F64(@x), F64(@y)) }

// How many of its own radii a point is from this segment's center, so under 1 is inside it.
pub fn Segment.radii_from(self, point: Point, z: F64) -> F64 {
  ((point - @center()).length_squared() + (z - F64(@z)).powi(2)).sqrt() / F64(@radius)
}

// Whether `next` carries on from this segment, no lower in the tree and with no gap between them.
pub fn Segment.leads_to(self, next: Segment) -> Bool {
  (dx, dy, dz) = (next.x - @x, next.y - @y, next.z - @z)
  touching = @radius + next.radius
  0 <= dz < touching and dx * dx + dy * dy + dz * dz < touching * touching
}

// Where a branch leaves the pith, and which way it heads. It climbs by `rise` and its radius grows
// by `vigor` for each millimeter that the trunk's radius grows.
pub data Bud { z: F64, bearing: Bearing, rise: F64, vigor: F64 }

pub const twig_radius = 5.0

// The segment that's laid down alive when the trunk's radius at this bud is `distance`.
pub fn Bud.segment(self, trunk: Trunk, branch: Size, distance: F64) -> Segment {
  z = @z + @rise * distance
  center = trunk.point_at(z, @bearing, distance / trunk.radius_at(@z))
  radius = nearest(twig_radius + @vigor * distance)
  Segment { branch, x: nearest(center.x), y: nearest(center.y), z: nearest(z), radius }
}

// A branch has one segment for each year, from `first_year` until it was buried or felled.
pub type Branch {
  pub readonly bud: Bud,
  pub readonly first_year: Size,
  pub readonly segments: List<Segment>,
}
  // A branch is one unbroken piece.
  claim @segments.size > 0
  claim every i in 1..@segments.size { @segments[i - 1].leads_to(@segments[i]) }

// Branches are lettered from the butt up.
pub fn letter(index: Size) -> Text { "{Char('A' + u8(index % 26))}".repeat(1 + index / 26) }

expect letter(0) == "A" and letter(25) == "Z" and letter(27) == "BB"

pub fn Branch.new(bud: Bud, first_year: Size, first: Segment) -> Branch {
  Branch { bud, first_year, segments: [first] }
}

pub fn Branch.tip(self) -> Segment { @segments[@segments.size - 1] }

pub fn Branch.extend(edit self, next: Segment) {
  require @tip().leads_to(next)

  @segments.push(next)
}

pub fn Branch.years_dead(self) -> Size { @segments.count(segment => segment.is_dead) }

// The first year in which it gained no segment.
pub fn Branch.end_year(self) -> Int { @first_year + @segments.size }
