// One board, with its knots and the door panels that fit between them. Here the log has been turned
// to face the saw, so x runs across a board and y through it.
import ./branch { Segment }
import ./trunk { ButtRadius, log_length, taper }

pub const panel_length = 600
pub const panel_width = 300

// Two spans that only share an edge don't overlap.
pub data Span { from: Int, to: Int } where from <= to

pub spec fn Span.overlaps(self, other: Span) -> Bool { @from < other.to and other.from < @to }
pub fn Span.distance_to(self, at: Int) -> Int { max(max(@from - at, at - @to), 0) }

pub data Rect { along: Span, across: Span }

pub spec fn Rect.overlaps(self, other: Rect) -> Bool {
  @along.overlaps(other.along) and @across.overlaps(other.across)
}

// `through` runs from one face to the other. `knots` has the branch wood that reaches between them,
// whether or not it shows on a face.
pub type Board {
  pub readonly butt_radius: ButtRadius,
  pub readonly through: Span,
  pub readonly knots: List<Segment>,
  pub readonly panels: List<Rect>,
}
  // A panel counts only if it's full size, free of knots and overlaps no other panel.
  claim every panel in @panels { is_full_size(panel, @through, @butt_radius) }
  claim every panel in @panels {
    every knot in @knots { is_clear_of(panel, @through, knot) }
  }
  claim every i in 0..@panels.size {
    every j in 0..i { @panels[j].along.to <= @panels[i].along.from }
  }

  // No room is wasted: wherever a panel could go, one of these ends alongside it.
  claim every other: Rect {
    if is_usable(other, @butt_radius, @through, @knots) {
      any panel in @panels { ends_alongside(panel, other) }
    }
  }

pub spec fn is_usable(panel: Rect, butt_radius: Int, through: Span, knots: [Segment]) -> Bool {
  is_full_size(panel, through, butt_radius)
    and every knot in knots { is_clear_of(panel, through, knot) }
}

pub spec fn ends_alongside(panel: Rect, other: Rect) -> Bool {
  other.along.from < panel.along.to <= other.along.to
}

// The player is never denied a panel that a board had room for.
pub proof fn no_layout_has_more_panels(board: Board, layout: [Rect]) {
  require every panel in layout {
    is_usable(panel, board.butt_radius, board.through, board.knots)
  }

  require every i in 0..layout.size {
    every j in 0..i { not layout[j].overlaps(layout[i]) }
  }

  claim layout.size <= board.panels.size

  // Every panel covers the center line, so no two of the layout's are alongside the same end.
  prove every panel in layout { panel.across.from < 0 < panel.across.to }

  pigeonhole_in_range(
    layout,
    other => board.panels.find_where(panel => ends_alongside(panel, other)) else -1,
    0,
    board.panels.size,
  )
}

// It has a door's measurements, and none of its corners sticks out of the log, even at the panel's
// upper end, where the log is thinnest.
pub spec fn is_full_size(panel: Rect, through: Span, butt_radius: Int) -> Bool {
  radius = butt_radius - panel.along.to.ceil_div(taper)
  x = max(panel.across.from.abs(), panel.across.to.abs())
  y = max(through.from.abs(), through.to.abs())
  panel.along.to - panel.along.from == 600
    and panel.across.to - panel.across.from == 300
    and 0 <= panel.along.from
    and panel.along.to <= log_length
    and x * x + y * y <= radius * radius
}

// Even the nearest point of the panel, at any depth in the board, is outside the segment's ball.
pub spec fn is_clear_of(panel: Rect, through: Span, segment: Segment) -> Bool {
  opaque
  dx = gap(panel.across, segment.x)
  dy = gap(through, segment.y)
  dz = gap(panel.along, segment.z)
  dx * dx + dy * dy + dz * dz >= segment.radius * segment.radius
}

pub spec fn gap(span: Span, at: Int) -> Int {
  if at < span.from { span.from - at } else if at > span.to { at - span.to } else { 0 }
}

// Cuts a board from a log that holds these segments, and marks as many panels as fit on it.
pub fn Board.new(butt_radius: ButtRadius, through: Span, segments: [Segment]) -> Board {
  claim result.butt_radius == butt_radius and result.through == through

  // Its knots are just the segments that reach into it.
  claim every knot in result.knots { segments.has(knot) and gap(through, knot.y) < knot.radius }
  claim every segment in segments {
    if gap(through, segment.y) < segment.radius { result.knots.has(segment) }
  }

  claim every panel in result.panels {
    every segment in segments { is_clear_of(panel, through, segment) }
  }

  knots = segments.filter(segment => through.distance_to(segment.y) < segment.radius)

  // No board is wide enough for two panels side by side, so taking the first that fits each time
  // gives the most.
  var panels = List<Rect>(), from = 0
  while first_panel(butt_radius, through, knots, from) is some(panel) {
    invariant every other: Rect {
      if is_usable(other, butt_radius, through, knots) and other.along.from < from {
        any taken in panels { ends_alongside(taken, other) }
      }
    }

    panels.push(panel)
    from = panel.along.to
  }

  Board { butt_radius, through, knots, panels }
}

// Whether any of a knot's wood is in the board. One can be level with a board and still miss it, by
// lying beyond an end or sticking out through the bark.
pub fn Board.holds(self, knot: Segment) -> Bool {
  along = Span { from: 0, to: log_length }
  any y in @through.from..=@through.to {
    layer = Span { from: y, to: y }
    half_width(@butt_radius, layer, knot.z.clamp(0, log_length)) is some(edge)
      and cuts_into(Rect { along, across: Span { from: -edge, to: edge } }, layer, knot)
  }
}

// How far the board has its full thickness on each side of its center line, if it has anywhere.
fn half_width(butt_radius: ButtRadius, through: Span, z: Int) -> Int? {
  // The log only gets thinner above z, so no panel that ends there or later lies outside this.
  claim every panel: Rect {
    if is_full_size(panel, through, butt_radius) and z <= panel.along.to {
      result is some(edge) and -edge <= panel.across.from and panel.across.to <= edge
    }
  }

  radius = butt_radius - z.ceil_div(taper)
  outer_face = max(through.from.abs(), through.to.abs())
  if outer_face > radius { none } else { (radius * radius - outer_face * outer_face).isqrt() }
}

// The clear panel that's nearest to the butt, of those that start at `from` or later.
fn first_panel(butt_radius: ButtRadius, through: Span, knots: [Segment], from: Size) -> Rect? {
  claim if result is some(found) {
    from <= found.along.from and is_usable(found, butt_radius, through, knots)
  }

  claim every other: Rect {
    if is_usable(other, butt_radius, through, knots) and from <= other.along.from {
      result is some(found) and found.along.from <= other.along.from
    }
  }

  var start: Int = from
  while start + panel_length <= log_length {
    invariant from <= start
    invariant every other: Rect {
      if is_usable(other, butt_radius, through, knots) { not from <= other.along.from < start }
    }

    edge = try half_width(butt_radius, through, start + panel_length)

    // Slide the panel across the board, past each knot that it meets. If it falls off the far edge,
    // those knots block every panel until one of them has curved away from a place that it blocked.
    var side = -edge, next_start = log_length
    while side + panel_width <= edge {
      invariant -edge <= side and start < next_start
      invariant every other: Rect {
        if is_usable(other, butt_radius, through, knots)
            and start <= other.along.from < next_start {
          side <= other.across.from
        }
      }

      panel = Rect {
        along: Span { from: start, to: start + panel_length },
        across: width_from(side),
      }

      // Knots are listed roughly from the butt up, so the last one allows the longest skip.
      knot = knots.last_where(each => cuts_into(panel, through, each)) else return panel
      past = ways_past(knot, through, panel, edge)
      side = past.side
      next_start = min(next_start, past.start)
    }

    start = next_start
  }

  none
}

fn cuts_into(panel: Rect, through: Span, knot: Segment) -> Bool {
  claim result == not is_clear_of(panel, through, knot)

  // Most knots are far along the board, and this rules them out quickly.
  if knot.z <= panel.along.from - knot.radius or knot.z >= panel.along.to + knot.radius {
    return false
  }

  dx = panel.across.distance_to(knot.x)
  dy = through.distance_to(knot.y)
  dz = panel.along.distance_to(knot.z)
  dx * dx + dy * dy + dz * dz < knot.radius * knot.radius
}

// A panel still cuts into its knot until its side gets to `side`, or its start to `start`.
data WaysPast { side: Int, start: Int }

// Whether `other` is the panel moved across and along, but not over the edge, and not far enough.
spec fn is_short_of(past: WaysPast, panel: Rect, edge: Int, other: Rect) -> Bool {
  panel.across.from <= other.across.from < past.side
    and other.across.to == other.across.from + panel_width
    and other.across.to <= edge
    and other.along.from < past.start
    and panel.along.to <= other.along.to
}

fn ways_past(knot: Segment, through: Span, panel: Rect, edge: Int) -> WaysPast {
  proved require not is_clear_of(panel, through, knot)
  proved require panel.across.from + panel_width == panel.across.to and panel.across.to <= edge
  claim panel.across.from < result.side and panel.along.from < result.start
  claim every other: Rect {
    if is_short_of(result, panel, edge, other) { not is_clear_of(other, through, knot) }
  }

  dy = through.distance_to(knot.y)
  dz = panel.along.distance_to(knot.z)
  prove is_in_ball(knot, gap(panel.across, knot.x), dy, dz)
  side = knot.x + clearance(knot, dy, dz)

  // A knot is round, so it curves away soonest from one of the outermost places that it blocks.
  last_blocked = width_from(min(side - 1, edge - panel_width))
  dx = max(panel.across.distance_to(knot.x), last_blocked.distance_to(knot.x))
  prove is_in_ball(knot, dx, dy, dz)
  prove is_in_ball(knot, dz, dy, dx)
  past = WaysPast { side, start: knot.z + clearance(knot, dy, dx) }
  prove every other: Rect {
    if is_short_of(past, panel, edge, other) { not is_clear_of(other, through, knot) }
  } by {
    nearer_still_cuts(other, through, knot, dx)
  }

  past
}

proof fn nearer_still_cuts(panel: Rect, through: Span, knot: Segment, dx: Int) {
  require is_in_ball(knot, gap(panel.along, knot.z), gap(through, knot.y), dx)
  require gap(panel.across, knot.x) <= dx
  claim not is_clear_of(panel, through, knot)
}

// How far from a knot's center a point has to be in one direction to be outside it, if it's `a` and
// `b` from the center in the other two.
fn clearance(knot: Segment, a: Int, b: Int) -> Int {
  proved require is_in_ball(knot, 0, a, b)
  claim every c: Int { is_in_ball(knot, c, a, b) == (c.abs() < result) }

  (knot.radius * knot.radius - a * a - b * b - 1).isqrt() + 1  // The root, rounded up.
}

spec fn is_in_ball(knot: Segment, a: Int, b: Int, c: Int) -> Bool {
  a * a + b * b + c * c < knot.radius * knot.radius
}

fn width_from(side: Int) -> Span { Span { from: side, to: side + panel_width } }
