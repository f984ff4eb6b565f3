import ./yard

fn spots_of(number: u32) -> List<(Int, Int)> {
  Outside.of(yard.buy(number)).clues.map(clue => (Int(clue.spot.z), Int(clue.spot.bearing)))
}

test "each branch has one clue, which is its scar if it has one" (number: u32) {
  grown = yard.buy(number)
  outside = Outside.of(grown)
  expect outside.clues.size == grown.branches.size
  for index, branch in grown.branches {
    [clue] = outside.clues.filter(each => each.branch == index) else panic("there isn't just one")
    if branch.tip().z <= 1800 {
      expect clue.middle == :bark(Spot { z: branch.tip().z, bearing: branch.bud.bearing })
    } else {
      expect clue.middle is :end(:top, point)
        and branch.segments.any(piece => piece.radii_from(point, 1800) < 1)
    }
  }
}

test "clues are numbered from the butt, and then by bearing" (number: u32) {
  expect spots_of(number).is_sorted()
}

test "of two clues as far from the butt, the smaller bearing comes first" {
  expect spots_of(20)[13..15] == [(1295, 46), (1295, 302)]
  expect spots_of(76)[16..] == [(1800, 144), (1800, 259)]
}

test "an end's knot isn't a clue if its branch has a scar" {
  outside = Outside.of(yard.buy(3))
  expect outside.butt.knots.size > 0 and outside.top.knots.size > 0
  expect outside.clues.size == 16 and outside.clues.all(clue => clue.middle is :bark(_))
}

test "a clue's middle is at that clue, and no other" {
  for number in 0..200 {
    outside = Outside.of(yard.buy(u32(number)))
    for at, clue in outside.clues { expect outside.clue_at(clue.middle) == at }
  }
}
