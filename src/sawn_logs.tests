// A sawn log, and a slow model of what its boards hold, for the tests of other modules.
import ./board { Board }
import ./branch { Segment }
import ./game { Game, Sawn }
import ./sawmill { Angle }

pub fn sawn_log(number: u32, angle: Angle) -> Sawn {
  var game = Game(number)
  game.cut(angle)
  game.sawn else panic("it wasn't sawn")
}

// The knots that have any wood in this board. It tries each millimeter of a slice through a knot's
// middle, or of the log's end if the middle is beyond that.
pub fn knots_in_wood(board: Board) -> List<Segment> {
  board.knots.filter(knot => {
    z = knot.z.clamp(0, 1800)
    radius = board.butt_radius - (z + 99) / 100
    any inward in 0..knot.radius {
      x = knot.x.abs() - inward
      any y in board.through.from..=board.through.to {
        inward.pow(2) + (y - knot.y).pow(2) + (z - knot.z).pow(2) < knot.radius.pow(2)
          and x * x + y * y <= radius * radius
      }
    }
  })
}
