// Saws a log through and through, into parallel boards.
import ./board { Board, Span, gap, is_clear_of }
import ./branch { Segment }
import ./trunk { Point, Trunk, direction, nearest }

pub const board_count = 8
const board_thickness = 28
const kerf = 4
pub const board_pitch = board_thickness + kerf

// The bearing that the cuts run along. Half a turn more would give the same boards.
pub type Angle = Int where 0 <= it < 180
pub const angle_step = 5
pub const angles: List<Angle> = List.filled_by(180 / angle_step, at => at * angle_step)

// Where the two faces of this board are. One cut goes through the middle of the log.
pub fn faces(index: Size) -> Span {
  from = (index - board_count / 2) * board_pitch + kerf / 2
  Span { from, to: from + board_thickness }
}

// Turns a point of the log so that x runs across the boards, and y through them.
pub fn to_boards(point: Point, angle: Angle) -> Point { point.rotate(direction(-angle)) }
pub fn to_log(point: Point, angle: Angle) -> Point { point.rotate(direction(angle)) }

pub fn turned(segment: Segment, angle: Angle) -> Segment {
  // It's the same piece of the same branch, as far along the log.
  claim result == Segment { ..segment, x: result.x, y: result.y }

  center = to_boards(segment.center(), angle)
  Segment { ..segment, x: nearest(center.x), y: nearest(center.y) }
}

pub fn saw(trunk: Trunk, segments: [Segment], angle: Angle) -> List<Board> {
  claim result.size == 8

  // No wood is counted twice, and none is added.
  claim every i in 0..result.size {
    every j in 0..i { result[j].through.to < result[i].through.from }
  }

  // Boards are 28 mm thick and 4 mm apart, with one cut through the middle of the log.
  claim every i, board in result {
    board.through.from == 32 * i - 126 and board.through.to == 32 * i - 98
  }

  claim every board in result { board.butt_radius == trunk.butt_radius }

  // Every knot is a piece of one of the log's branches, and no branch passes through any panel.
  claim every board in result {
    every knot in board.knots {
      any segment in segments { knot == turned(segment, angle) }
    }
  }

  claim every board in result {
    every panel in board.panels {
      every segment in segments { is_clear_of(panel, board.through, turned(segment, angle)) }
    }
  }

  // A branch is in every board that it reaches into.
  claim every board in result {
    every segment in segments {
      gap(board.through, turned(segment, angle).y) >= segment.radius
        or board.knots.has(turned(segment, angle))
    }
  }

  facing_saw = segments.map(segment => turned(segment, angle))
  List.filled_by(board_count, index => Board(trunk.butt_radius, faces(index), facing_saw))
}

pub fn panel_count(boards: [Board]) -> Int { boards.sum(board => board.panels.size) }
