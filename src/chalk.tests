import ./clues
import ./sawmill { angles, panel_count }
import ./tree { Tree }
import ./trunk { direction }
import ./yard

fn true_marks(log: Tree) -> List<Mark> {
  scars = log.branches.filter_map(branch => clues.scar_of(log.trunk, log.age(), branch))
  scars.map(scar => Mark { spot: scar.spot, tenths: whole(max(nearest(scar.reach * 10), 1)) })
}

// Saws where the forecast is best, counting the angles on each side too, as a careful player would.
fn wins_with(log: Tree, marks: [Mark]) -> Bool {
  hopes = angles.map(angle => panel_count(forecast(log.trunk, marks, angle)))
  scores = List.filled_by(36, at => hopes[(at + 35) % 36] + 2 * hopes[at] + hopes[(at + 1) % 36])
  best = scores.find_max_by(score => score) else panic("there are no angles")
  panel_count(saw(log.trunk, log.segments(), angles[best])) >= 6
}

test "with no marks, the forecast has no knots" {
  expect forecast(yard.buy(1).trunk, [], 0).all(board => board.knots.is_empty())
}

test "an imagined branch ends under its mark, at the depth that was guessed" (mark: Mark) {
  trunk = Trunk { butt_radius: 215, pith: direction(30) * 25 }
  tip = imagined_branch(trunk, mark, 0).last() else panic("it has no segments")
  expect tip.z == mark.spot.z
  guessed = trunk.point_at(F64(tip.z), mark.spot.bearing, F64(mark.tenths.units) / 100)
  expect (tip.center() - guessed).length() < 2
}

test "reading every scar usually wins, and reading only the plain stubs often doesn't" {
  var careful = 0, hasty = 0
  for number in 0..40 {
    log = yard.buy(u32(number))
    marks = true_marks(log)
    if wins_with(log, marks) { careful += 1 }
    if wins_with(log, marks.filter(mark => mark.tenths == 10)) { hasty += 1 }
  }

  expect careful >= 36
  expect hasty <= 24
}

test "an imagined branch thickens to just its scar's size, whatever reach is guessed" {
  trunk = Trunk { butt_radius: 215, pith: direction(30) * 25 }
  for radius in 5..=40 {
    for steps in 0..=47 {
      spot = Spot { z: 900, bearing: 0 }
      mark = Mark { spot, tenths: nudged(0.6, steps), radius }
      radii = imagined_branch(trunk, mark, 0).map(segment => segment.radius)
      expect radii.is_sorted() and radii.last() == radius
    }
  }
}
