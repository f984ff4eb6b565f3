import ./trunk { direction }
import ./yard

test "with no marks, the forecast has no knots" {
  expect forecast(yard.buy(1).trunk, [], 0).all(board => board.knots.is_empty())
}

test "an imagined branch ends under its mark, at the depth that was guessed" (mark: Mark) {
  trunk = Trunk { butt_radius: 215, pith: direction(30) * 25 }
  tip = imagined_branch(trunk, mark, 0).last() else panic("it has no segments")
  expect tip.z == mark.spot.z
  guessed = trunk.point_at(F64(tip.z), mark.spot.bearing, F64(mark.tenths.units) / 100)
  expect (tip.center() - guessed).length() < 2
}

test "an imagined branch thickens to just its scar's size, whatever reach is guessed" {
  trunk = Trunk { butt_radius: 215, pith: direction(30) * 25 }
  for radius in 5..=40 {
    for nudges in 0..=47 {
      spot = Spot { z: 900, bearing: 0 }
      mark = Mark { spot, tenths: nudged(0.6, nudges), radius }
      radii = imagined_branch(trunk, mark, 0).map(segment => segment.radius)
      expect radii.is_sorted() and radii.last() == radius
    }
  }
}
