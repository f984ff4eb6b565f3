// One board, with its knots and the door panels that fit between them. Here the log has been turned
// to face the saw, so x runs across a board and y through it.
import ./branch { Segment }
import ./trunk { ButtRadius, log_length, taper }

pub const panel_length = 600
pub const panel_width = 300

// Two spans that only share an edge don't overlap.
pub data Span { from: Int, to: Int } where from <= to

pub fn Span.overlaps(self, other: Span) -> Bool { @from < other.to and other.from < @to }
pub fn Span.distance_to(self, at: Int) -> Int { max(max(@from - at, at - @to), 0) }

pub data Rect { along: Span, across: Span }

pub fn Rect.overlaps(self, other: Rect) -> Bool {
  @along.overlaps(other.along) and @across.overlaps(other.across)
}

// `through` runs from one face to the other. `knots` has the branch wood that reaches between them,
// whether or not it shows on a face.
pub type Board {
  pub readonly butt_radius: ButtRadius,
  pub readonly through: Span,
  pub readonly knots: List<Segment>,
  pub readonly panels: List<Rect>,
}
  // A panel counts only if it's full size, free of knots and overlaps no other panel.
  claim every panel in @panels { is_full_size(panel, @through, @butt_radius) }
  claim every panel in @panels {
    every knot in @knots { is_clear_of(panel, @through, knot) }
  }
  claim every i in 0..@panels.size {
    every j in 0..i { @panels[j].along.to <= @panels[i].along.from }
  }

// It has a door's measurements, and none of its corners sticks out of the log, even at the panel's
// upper end, where the log is thinnest.
pub spec fn is_full_size(panel: Rect, through: Span, butt_radius: Int) -> Bool {
  radius = butt_radius - panel.along.to.ceil_div(taper)
  x = max(panel.across.from.abs(), panel.across.to.abs())
  y = max(through.from.abs(), through.to.abs())
  panel.along.to - panel.along.from == 600
    and panel.across.to - panel.across.from == 300
    and 0 <= panel.along.from
    and panel.along.to <= log_length
    and x * x + y * y <= radius * radius
}

// Even the nearest point of the panel, at any depth in the board, is outside the segment's ball.
pub spec fn is_clear_of(panel: Rect, through: Span, segment: Segment) -> Bool {
  dx = gap(panel.across, segment.x)
  dy = gap(through, segment.y)
  dz = gap(panel.along, segment.z)
  dx * dx + dy * dy + dz * dz >= segment.radius * segment.radius
}

pub spec fn gap(span: Span, at: Int) -> Int {
  if at < span.from { span.from - at } else if at > span.to { at - span.to } else { 0 }
}

// Cuts a board from a log that holds these segments, and marks as many panels as fit on it.
pub fn Board.new(butt_radius: ButtRadius, through: Span, segments: [Segment]) -> Board {
  claim result.butt_radius == butt_radius and result.through == through

  // Its knots are just the segments that reach into it.
  claim every knot in result.knots { segments.has(knot) and gap(through, knot.y) < knot.radius }
  claim every segment in segments {
    if gap(through, segment.y) < segment.radius { result.knots.has(segment) }
  }

  claim every panel in result.panels {
    every segment in segments { is_clear_of(panel, through, segment) }
  }

  knots = segments.filter(segment => through.distance_to(segment.y) < segment.radius)
  flaws = knots.map(knot => square_around(knot, through))

  // No board is wide enough for two panels side by side, so taking the first that fits each time
  // gives the most.
  var panels = List<Rect>(), from = 0
  while first_panel(butt_radius, through, flaws, from) is some(panel) {
    panels.push(panel)
    from = panel.along.to
  }

  Board { butt_radius, through, knots, panels }
}

// The square that holds all of a segment that's in the board.
fn square_around(knot: Segment, through: Span) -> Rect {
  claim every panel: Rect { result.overlaps(panel) or is_clear_of(panel, through, knot) }

  depth = through.distance_to(knot.y)
  half = (knot.radius * knot.radius - depth * depth - 1).isqrt() + 1  // The root, rounded up.
  Rect {
    along: Span { from: knot.z - half, to: knot.z + half },
    across: Span { from: knot.x - half, to: knot.x + half },
  }
}

// How far the board has its full thickness on each side of its center line, if it has anywhere.
fn half_width(butt_radius: ButtRadius, through: Span, z: Int) -> Int? {
  radius = butt_radius - z.ceil_div(taper)
  outer_face = max(through.from.abs(), through.to.abs())
  if outer_face > radius { none } else { (radius * radius - outer_face * outer_face).isqrt() }
}

// The clear panel that's nearest to the butt, of those that start at `from` or later.
fn first_panel(butt_radius: ButtRadius, through: Span, flaws: [Rect], from: Size) -> Rect? {
  claim if result is some(found) {
    from <= found.along.from
      and is_full_size(found, through, butt_radius)
      and every flaw in flaws { not flaw.overlaps(found) }
  }

  var start: Int = from
  while start + panel_length <= log_length {
    edge = try half_width(butt_radius, through, start + panel_length)

    // Slide the panel across the board, past each flaw that it meets. If it falls off the far edge,
    // those flaws block every panel until the first of them ends.
    var side = -edge, next_start = log_length
    while side + panel_width <= edge {
      panel = Rect {
        along: Span { from: start, to: start + panel_length },
        across: Span { from: side, to: side + panel_width },
      }

      flaw = flaws.first_where(each => each.overlaps(panel)) else return panel
      side = flaw.across.to
      next_start = min(next_start, flaw.along.to)
    }

    start = next_start
  }

  none
}
