import ./game { Game }
import ./sawmill { Angle }
import ./screen { Screen }

// The whole scroll fits in this, in cells that are 16 by 31 mm.
const whole_scroll = (120, 146)

fn sawn_log(number: u32, angle: Angle) -> Sawn {
  var game = Game(number)
  game.cut(angle)
  game.sawn else panic("it wasn't sawn")
}

// Where a point of a board is in the scene. The last board is at the top.
fn place_of(board: Int, along: Int, across: Int) -> Point {
  vec2(F64(along), F64(across) - 560 * F64(7 - board))
}

test "each panel is outlined where it was counted, and nothing else is" (
  number: u32,
  angle: Angle,
  is_flipped: Bool,
) {
  sawn = sawn_log(number, angle)
  seen = Screen(BoardsPage { is_flipped }.picture(sawn, Frame(whole_scroll)), :true_color)
  for index, board in sawn.boards {
    for panel in board.panels {
      (along, across) = (panel.along, panel.across)
      corners = [
        ('┏', along.from, across.to),
        ('┓', along.to, across.to),
        ('┗', along.from, across.from),
        ('┛', along.to, across.from),
      ]

      // A corner is drawn in the nearest cell whose middle is inside the panel.
      for (glyph, z, x) in corners {
        corner = place_of(index, z, x)
        inward = place_of(index, along.from + 300, across.from + 150) - corner
        expect seen.places_of(glyph).any(place => {
          -0.01 < (place.x - corner.x) * inward.x / 300 < 16
            and -0.01 < (place.y - corner.y) * inward.y / 150 < 32
        })
      }
    }
  }

  expect seen.places_of('┏').size == panel_count(sawn.boards)
}
