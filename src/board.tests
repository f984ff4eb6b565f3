import random
import ./sawmill { Angle, panel_count, saw }
import ./tree
import ./yard

const middle = Span { from: 2, to: 32 }

fn knot_at(x: Int, y: Int, z: Int, radius: Int = 10) -> Segment {
  Segment { branch: 0, x, y, z, radius }
}

fn starts(segments: [Segment], through: Span = middle) -> List<Int> {
  Board(210, through, segments).panels.map(panel => panel.along.from)
}

test "a clear board gives three panels, end to end" { expect starts([]) == [0, 600, 1200] }

test "a panel may touch a knot, but not cut into it" {
  expect starts([knot_at(0, 17, 610)]) == [0, 620]
  expect starts([knot_at(0, 17, 609)]) == [619]
}

test "a knot that's hidden inside the board spoils a panel" {
  expect starts([knot_at(0, 17, 300, radius: 2)]) == [302, 902]
}

test "a knot in the next board doesn't" {
  expect starts([knot_at(0, 42, 300)]) == [0, 600, 1200]
  expect starts([knot_at(0, 41, 300)]) == [305, 905]
}

test "a panel slides sideways past a knot near the edge" {
  panels = Board(210, middle, [knot_at(-150, 17, 300)]).panels
  expect panels.size == 3 and panels[0].across == Span { from: -140, to: 160 }
}

test "a panel's corner fits where a round knot curves away from it" {
  // Squares around these two would leave a gap of only 276 mm, and reach 6 mm into the first panel.
  expect starts([knot_at(-168, 17, 624, radius: 30), knot_at(168, 17, 624, radius: 30)]) == [0, 648]
}

test "an outer board tapers until it's too narrow" {
  expect starts([], Span { from: 104, to: 134 }) == [0]
  expect starts([], Span { from: -168, to: -138 }).is_empty()
  expect starts([], Span { from: 300, to: 330 }).is_empty()
}

// Tries a panel at every millimeter, and works back from the top to count the most that fit.
fn most_panels(butt_radius: Int, through: Span, segments: [Segment]) -> Int {
  var most_from = List.filled(1802, 0)
  for start in reverse 0..1201 {
    radius = butt_radius - (start + 600 + 99) / 100
    near = segments.filter(knot => (knot.z - start - 300).abs() < 300 + knot.radius)
    most_from[start] = most_from[start + 1]
    for side in -radius..=radius - 300 {
      is_inside = [side, side + 300].all(x => {
        [through.from, through.to].all(y => x * x + y * y <= radius * radius)
      })

      is_usable = is_inside and near.all(knot => {
        dx = knot.x - knot.x.clamp(side, side + 300)
        dy = knot.y - knot.y.clamp(through.from, through.to)
        dz = knot.z - knot.z.clamp(start, start + 600)
        dx * dx + dy * dy + dz * dz >= knot.radius * knot.radius
      })

      if is_usable {
        most_from[start] = max(most_from[start], 1 + most_from[start + 600])
        break
      }
    }
  }

  most_from[0]
}

test "no way of laying out a board gives more panels" (seed: u32, butt_radius: ButtRadius) {
  var rng = random.new(seed)
  face = rng.between(-140, 110)
  through = Span { from: face, to: face + 30 }
  segments = List.filled_by(
    rng.below(14),
    _ => knot_at(
      rng.between(-230, 230),
      face + rng.between(-30, 60),
      rng.between(-20, 1820),
      rng.between(1, 35),
    ),
  )
  expect Board(butt_radius, through, segments).panels.size
    == most_panels(butt_radius, through, segments)
}

test "no way of laying out a real log's boards gives more panels" (number: u32, angle: Angle) {
  log = yard.buy(number)
  for sawn in saw(log.trunk, log.segments(), angle) {
    expect sawn.panels.size == most_panels(sawn.butt_radius, sawn.through, sawn.knots)
  }
}

test "a tree makes six doors where squared-off knots would allow only five" {
  var rng = random.new(81)
  for _ in 0..20 { _ = tree.grow(edit rng) }
  log = tree.grow(edit rng)
  expect panel_count(saw(log.trunk, log.segments(), 20)) == 6
}
