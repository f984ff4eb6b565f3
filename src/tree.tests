import ./trunk { turn_between }

fn grown(seed: u32) -> Tree {
  var rng = random.new(seed)
  grow(edit rng)
}

test "a seed always grows the same tree, and another seed grows another" {
  expect grown(1) == grown(1)
  expect grown(1) != grown(2)
}

test "each year adds a ring, out to the bark" (seed: u32) {
  tree = grown(seed)
  for year in 1..tree.age() { expect tree.rings[year - 1] < tree.rings[year] }
  expect tree.rings.last() == F64(tree.trunk.butt_radius)
}

test "each segment of a branch lies in the ring of its year" (seed: u32) {
  tree = grown(seed)
  for index, branch in tree.branches {
    expect (branch.segments[0].center() - tree.trunk.pith).length() < 10
    for age, segment in branch.segments {
      z = F64(segment.z)
      ring = tree.trunk.reach_at(z, segment.center()) * tree.trunk.radius_at(z) + z / F64(taper)
      expect ring.is_near(tree.rings[branch.first_year + age], 1.5)
      expect segment.branch == index
    }
  }
}

test "a dead branch stays dead, and gets no thicker" (seed: u32) {
  for branch in grown(seed).branches {
    years_alive = branch.segments.count(segment => not segment.is_dead)
    for segment in branch.segments[years_alive..] {
      expect segment.is_dead and segment.radius == branch.tip().radius
    }
  }
}

test "most branches are buried by the time a tree is felled, but not all" {
  var buried = 0, all = 0
  for seed in 0..50 {
    tree = grown(u32(seed))
    buried += tree.branches.count(branch => branch.end_year() < tree.age())
    all += tree.branches.size
  }

  expect all * 2 / 3 < buried < all
}

test "no branch ends so near another that their scars would merge" {
  for seed in 0..10_000 {
    branches = grown(u32(seed)).branches
    for index, upper in branches {
      for lower in branches[..index] {
        turn = turn_between(F64(lower.bud.bearing), F64(upper.bud.bearing))
        expect turn.abs() >= 40 or upper.tip().z - lower.tip().z >= 65
      }
    }
  }
}
