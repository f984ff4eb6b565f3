// The player's chalk marks, and the boards that the log would give if they were the whole truth.
import ./board { Board }
import ./branch { Bud, Segment }
import ./clues { Spot }
import ./sawmill { Angle, saw }
import ./tree { usual_rise, usual_vigor }
import ./trunk { Trunk }

// A guess that a branch under this spot reaches this many tenths of the way from pith to bark.
// `clue` is the position of the clue that it's on, or none on bare bark.
pub data Mark { spot: Spot, tenths: Tenths, clue: Size? = none }
pub type Tenths = Int where 1 <= it <= 10

// About as many as a tree has rings.
const segments_per_tenth = 5

// A buried branch stopped thickening when it died, about this many segments short of its tip.
const dead_segments = 4

pub fn forecast(trunk: Trunk, marks: [Mark], angle: Angle) -> List<Board> {
  var segments = List<Segment>()
  for index, mark in marks { segments.append(imagined_branch(trunk, mark, index)) }
  saw(trunk, segments, angle)
}

// An average branch that ends under this mark.
fn imagined_branch(trunk: Trunk, mark: Mark, index: Size) -> List<Segment> {
  z = F64(mark.spot.z)
  step = trunk.radius_at(z) / F64(10 * segments_per_tenth)
  count = mark.tenths * segments_per_tenth
  bud = Bud {
    z: z - usual_rise * step * F64(count),
    bearing: mark.spot.bearing,
    rise: usual_rise,
    vigor: usual_vigor,
  }

  alive = if mark.tenths == 10 { count } else { count - dead_segments }
  thickest = bud.segment(trunk, index, step * F64(alive)).radius
  List.filled_by(count, at => {
    segment = bud.segment(trunk, index, step * F64(at + 1))
    Segment { ..segment, radius: min(segment.radius, thickest) }
  })
}
