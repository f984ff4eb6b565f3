import random
import vectors { vec2 }
import ./branch { Bud }
import ./tree

const plain_trunk = Trunk { butt_radius: 220, pith: vec2(0.0, 0.0) }

fn knotty_boards(bearing: Int, angle: Angle) -> List<Int> {
  bud = Bud { z: 800, bearing, rise: 0.4, vigor: 0.1 }
  segments = List.filled_by(40, year => bud.segment(plain_trunk, 0, F64(year * 5)))
  boards = saw(plain_trunk, segments, angle)
  List.filled_by(board_count, index => Int(index)).filter(index => boards[index].knots.size > 0)
}

test "a branch spoils only the middle boards if the cuts run along it" {
  expect knotty_boards(40, 40) == [3, 4]
  expect knotty_boards(220, 40) == [3, 4]
}

test "a branch spoils every board on its side if the cuts cross it" {
  expect knotty_boards(130, 40) == [3, 4, 5, 6, 7]
  expect knotty_boards(310, 40) == [0, 1, 2, 3, 4]
}

test "a log with no branches gives three panels from each board" {
  expect panel_count(saw(plain_trunk, [], each(angles))) == 24
}

test "a knot carries on into the next board, in the same place" (seed: u32, angle: Angle) {
  var rng = random.new(seed)
  grown = tree.grow(edit rng)
  boards = saw(grown.trunk, grown.segments(), angle)
  for index in 0..grown.branches.size {
    knots = boards.map(board => board.knots.filter(knot => knot.branch == index))
    first = knots.find_where(found => found.size > 0) else panic("a branch is in no board")
    last = knots.find_last_where(found => found.size > 0) else panic("a branch is in no board")
    for at in first..last {
      expect knots[at].any(knot => knots[at + 1].any(next => {
        knot.leads_to(next) or next.leads_to(knot)
      }))
    }
  }
}

test "no branch passes through a panel that's put back in the log" (seed: u32, angle: Angle) {
  var rng = random.new(seed)
  grown = tree.grow(edit rng)
  segments = grown.segments()
  (across, through) = (direction(angle), direction(angle + 90))
  for board in saw(grown.trunk, segments, angle) {
    for panel in board.panels {
      for segment in segments {
        x = segment.center().dot(across).clamp(F64(panel.across.from), F64(panel.across.to))
        y = segment.center().dot(through).clamp(F64(board.through.from), F64(board.through.to))
        z = segment.z.clamp(panel.along.from, panel.along.to)
        distance = (across * x + through * y - segment.center()).length().hypot(F64(z - segment.z))

        // Turning a segment rounds each of two coordinates by up to half a millimeter.
        expect distance >= F64(segment.radius) - 0.71
      }
    }
  }
}
