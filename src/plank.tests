import ./sawmill { Angle }
import ./sawn_logs { sawn_log }
import ./trunk { direction }

test "no knot is drawn inside a panel" (number: u32, angle: Angle, is_flipped: Bool) {
  for board in sawn_log(number, angle).boards {
    plank = Plank(board, is_flipped)
    for panel in board.panels {
      for z in panel.along.from..=panel.along.to by 6 {
        for x in panel.across.from..=panel.across.to by 6 {
          near = plank.nearest_branch(vec2(F64(x), plank.face), F64(z))
          expect near.on_face >= 1 and near.in_board >= 1
        }
      }
    }
  }
}

test "every knot is found, on the face if it gets that far" (number: u32, angle: Angle) {
  for board in sawn_log(number, angle).boards {
    for (is_flipped, face) in [(false, board.through.to), (true, board.through.from)] {
      plank = Plank(board, is_flipped)
      for knot in board.knots {
        near = plank.nearest_branch(vec2(F64(knot.x), plank.face), F64(knot.z))
        expect near.in_board < 1
        if (knot.y - face).abs() < knot.radius { expect near.on_face < 1 }
      }
    }
  }
}

// This starts from the tree, and not from the boards' lists of knots.
test "a branch is dark on each face that it crosses, and a shadow where it's under one" (
  number: u32,
  angle: Angle,
) {
  sawn = sawn_log(number, angle)
  segments = sawn.tree.segments().filter(segment => 0 <= segment.z <= 1800)
  for board in sawn.boards {
    (low, high) = (F64(board.through.from), F64(board.through.to))
    for (is_flipped, face) in [(false, high), (true, low)] {
      plank = Plank(board, is_flipped)
      for segment in segments {
        x = segment.center().dot(direction(angle))
        y = segment.center().dot(direction(angle + 90))
        (z, radius) = (F64(segment.z), F64(segment.radius))
        is_under_bark = x.hypot(face) > sawn.tree.trunk.radius_at(z)
        if is_under_bark or (y - y.clamp(low, high)).abs() > 0.9 * radius - 1 { continue }

        color = plank.color_at(sawn, z, x, 3, :true_color) else panic("a knot is off its board")
        expect color.g < 0.45 * wood.early_wood.g
        if (y - face).abs() < radius - 1 { expect color.g <= 1.11 * wood.live_knot.g }
      }
    }
  }
}

test "the wood of a panel is never as dark as a knot" (
  number: u32,
  angle: Angle,
  is_flipped: Bool,
) {
  sawn = sawn_log(number, angle)
  for board in sawn.boards {
    plank = Plank(board, is_flipped)
    for panel in board.panels {
      for z in panel.along.from..=panel.along.to by 20 {
        for x in panel.across.from..=panel.across.to by 20 {
          color = plank.color_at(sawn, F64(z), F64(x), 3, :true_color)
            else panic("a panel is off its board")
          expect color.g > 1.5 * wood.live_knot.g
        }
      }
    }
  }
}
