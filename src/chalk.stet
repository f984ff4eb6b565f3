// The player's chalk marks, and the boards that the log would give if they were the whole truth.
import ./board { Board }
import ./branch { Bud, Radius, Segment, twig_radius }
import ./clues { Spot }
import ./sawmill { Angle, angles, panel_count, saw }
import ./tree { usual_rise, usual_vigor }
import ./trunk { Trunk, nearest }

// A guess that a branch under this spot reaches this many tenths of the way from pith to bark.
// `clue` is the position of the clue that it's on, or none on bare bark. On a scar, `radius` is
// that of the branch, going by the scar's width on the screen.
pub data Mark { spot: Spot, tenths: Tenths, clue: Size? = none, radius: Radius? = none }
pub type Tenths = OnePlace where 0.6 <= it <= 10 and it.units % 2 == 0
pub type OnePlace = Decimal(1)

const nudge_size: OnePlace = 0.2

pub fn whole(tenths: Int) -> Tenths { OnePlace.units(10 * tenths) }

pub fn nudged(tenths: Tenths, nudges: Int) -> Tenths {
  (tenths + nudge_size * nudges).clamp(0.6, 10)
}

pub fn nearest_tenths(reach: F64) -> OnePlace { nudge_size * nearest(reach * 50) }
pub fn written(tenths: OnePlace) -> Text { tenths.text().without_trailing_zeros() }

// As a share of the way, like a scar's.
pub fn Mark.reach(self) -> F64 { F64(@tenths.units) / 100 }

expect written(4.6) == "4.6" and written(5) == "5" and written(10) == "10"
expect nearest_tenths(0.469) == 4.6 and nearest_tenths(0.471) == 4.8

// About as many as a tree has rings.
const segments_per_tenth = 5

// A buried branch stopped thickening when it died, about this many segments short of its tip.
const dead_segments = 4

pub fn forecast(trunk: Trunk, marks: [Mark], angle: Angle) -> List<Board> {
  var segments = List<Segment>()
  for index, mark in marks { segments.append(imagined_branch(trunk, mark, index)) }
  saw(trunk, segments, angle)
}

// How many panels the forecast has at each of the saw's angles.
pub fn forecast_counts(trunk: Trunk, marks: [Mark]) -> List<Int> {
  claim result.size == 36
  claim every at in 0..36 { result[at] == panel_count(forecast(trunk, marks, 5 * at)) }

  angles.map(angle => panel_count(forecast(trunk, marks, angle)))
}

// A branch of average slope that ends under this mark. It's as thick as its scar says, or else of
// average thickness.
fn imagined_branch(trunk: Trunk, mark: Mark, index: Size) -> List<Segment> {
  z = F64(mark.spot.z)
  segment_length = trunk.radius_at(z) / F64(10 * segments_per_tenth)
  count = (mark.tenths * segments_per_tenth).to_int(:down)
  bud = Bud {
    z: z - usual_rise * segment_length * F64(count),
    bearing: mark.spot.bearing,
    rise: usual_rise,
    vigor: usual_vigor,
  }

  alive = if mark.tenths == 10 { count } else { max(count - dead_segments, 1) }
  vigor = match mark.radius {
    some(thickest) => (F64(thickest) - twig_radius) / (segment_length * F64(alive))
    none => usual_vigor
  }

  List.filled_by(count, at => {
    radius = nearest(twig_radius + vigor * segment_length * F64(min(at + 1, alive)))
    Segment { ..bud.segment(trunk, index, segment_length * F64(at + 1)), radius }
  })
}
