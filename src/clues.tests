import vectors { vec2 }
import ./branch { Bud }

const plain_trunk = Trunk { butt_radius: 210, pith: vec2(0.0, 0.0) }

// A branch that grew for this many years, each with a ring of 5 mm.
fn branch_from(z: F64, years: Size) -> Branch {
  bud = Bud { z, bearing: 70, rise: 0.4, vigor: 0.1 }
  var grown = Branch(bud, 0, bud.segment(plain_trunk, 0, 5))
  for year in 2..=years { grown.extend(bud.segment(plain_trunk, 0, F64(year * 5))) }
  grown
}

test "a branch that's buried halfway leaves a scar twice as wide as it's long" {
  scar = scar_of(plain_trunk, 40, branch_from(1000, 20)) else panic("it has no scar")
  expect scar.spot == Spot { z: 1040, bearing: 70 } and scar.kind == :healed
  expect (scar.half_width() / scar.half_length).is_near(2, 0.02)
}

test "a branch that lived until the felling leaves a round stub" {
  scar = scar_of(plain_trunk, 40, branch_from(1000, 40)) else panic("it has no scar")
  expect scar.kind == :live_stub and scar.reach.is_near(1, 0.01)
}

test "a branch that leaves through the top has no scar, and shows on that end" {
  high = branch_from(1760, 36)
  expect scar_of(plain_trunk, 40, high) is none
  expect knots_on(:top, high).size > 0 and knots_on(:butt, high).is_empty()
}

test "a branch that enters through the butt shows on that end" {
  expect knots_on(:butt, branch_from(-30, 20)).size > 0
}

test "a branch's clue is its scar, even if it passes through an end too" {
  clue = clue_of(plain_trunk, 40, branch_from(-30, 20)) else panic("it has no clue")
  expect clue.spot == Spot { z: 10, bearing: 70 } and clue.middle == :bark(clue.spot)
}

test "a branch that leaves by the very edge of the top has its clue inside the bark" {
  bud = Bud { z: 1724, bearing: each(0..360), rise: 0.4, vigor: 0.1 }
  edge = Branch(bud, 0, bud.segment(plain_trunk, 0, plain_trunk.radius_at(bud.z)))
  clue = clue_of(plain_trunk, 1, edge) else panic("it has no clue")
  expect clue.spot == Spot { z: 1800, bearing: bud.bearing }
  expect clue.middle is :end(:top, point) and 190 < point.length() < 192
}
