import ./game { Game }
import ./sawmill { Angle }

fn boards_of(number: u32, angle: Angle) -> List<Board> {
  var game = Game(number)
  game.cut(angle)
  game.sawn?.boards else panic("it wasn't sawn")
}

test "no knot is drawn inside a panel" (number: u32, angle: Angle, is_flipped: Bool) {
  for board in boards_of(number, angle) {
    plank = Plank(board, is_flipped)
    for panel in board.panels {
      for z in panel.along.from..=panel.along.to by 6 {
        for x in panel.across.from..=panel.across.to by 6 {
          near = plank.nearest_branch(vec2(F64(x), plank.face), F64(z))
          expect near.on_face >= 1 and near.in_board >= 1
        }
      }
    }
  }
}

test "every knot is drawn, on the face if it gets that far" (number: u32, angle: Angle) {
  for board in boards_of(number, angle) {
    for (is_flipped, face) in [(false, board.through.to), (true, board.through.from)] {
      plank = Plank(board, is_flipped)
      for knot in board.knots {
        near = plank.nearest_branch(vec2(F64(knot.x), plank.face), F64(knot.z))
        expect near.in_board < 1
        if (knot.y - face).abs() < knot.radius { expect near.on_face < 1 }
      }
    }
  }
}
