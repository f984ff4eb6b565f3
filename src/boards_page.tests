import colors { ColorSupport }
import ./board { Board }
import ./branch { Segment }
import ./picture { has_shades }
import ./player { Player }
import ./sawmill { Angle, faces }
import ./sawn_logs { knots_in_wood, sawn_log }
import ./screen { SeenCell, Screen, palettes }
import ./trunk { End }

// The whole scroll fits in this, in cells that are 16 by 31 mm.
const whole_scroll = (120, 146)

// Where a point of a board is in the scene. The last board is at the top.
fn place_of(board: Int, along: Int, across: Int) -> Point {
  vec2(F64(along), F64(across) - 560 * F64(7 - board))
}

fn BoardsPage.seen(
  self,
  sawn: Sawn,
  size: (Int, Int),
  palette: ColorSupport = :true_color,
) -> Screen {
  Screen(@picture(sawn, Frame(size), palette), palette)
}

test "each panel is outlined where it was counted, and nothing else is" (
  number: u32,
  angle: Angle,
  is_flipped: Bool,
) {
  sawn = sawn_log(number, angle)
  seen = BoardsPage { is_flipped }.seen(sawn, whole_scroll)
  for index, board in sawn.boards {
    for panel in board.panels {
      (along, across) = (panel.along, panel.across)
      corners = [
        ('┏', along.from, across.to),
        ('┓', along.to, across.to),
        ('┗', along.from, across.from),
        ('┛', along.to, across.from),
      ]

      // A corner is drawn in the nearest cell whose middle is inside the panel.
      for (glyph, z, x) in corners {
        corner = place_of(index, z, x)
        inward = place_of(index, along.from + 300, across.from + 150) - corner
        expect seen.places_of(glyph).any(place => {
          -0.01 < (place.x - corner.x) * inward.x / 300 < 16
            and -0.01 < (place.y - corner.y) * inward.y / 150 < 32
        })
      }
    }
  }

  expect seen.places_of('┏').size == panel_count(sawn.boards)
}

// Whether a letter is in the same row as a piece of branch wood in this board, and within a few
// columns of it.
fn Screen.is_beside(self, letter: Point, board: Int, knot: Segment) -> Bool {
  offset = letter - place_of(board, knot.z, knot.x)
  offset.x.abs() <= F64(knot.radius) + 4 * @view.scale and offset.y.abs() <= @view.scale
}

// A letter goes with its mark, which may be rows away if an outline or the board's edge is in the
// way.
fn Screen.is_by_mark(self, letter: Point, disc: Disc) -> Bool {
  @places_of('●').any(mark => @cells_between(mark, letter) <= 2 and disc.reaches(@view, mark, 2))
}

// Whether this is the B of "Board".
fn Screen.is_title(self, letter: Point) -> Bool {
  @cell_at(letter + vec2(@view.scale, 0.0))?.glyph == 'o'
}

fn expect_letters(number: u32, angle: Angle) {
  sawn = sawn_log(number, angle)
  seen = BoardsPage {}.seen(sawn, (80, 98))
  in_wood = sawn.boards.map(knots_in_wood)
  for index in 0..26 {
    letters = seen.places_of(Char('A' + u8(index))).filter(place => not seen.is_title(place))
    var boards_with_knot = 0
    for at, in_board in in_wood {
      knots = in_board.filter(knot => knot.branch == index)
      if knots.is_empty() { continue }
      boards_with_knot += 1
      expect letters.any(letter => knots.any(knot => seen.is_beside(letter, at, knot)))
        or letters.any(
          letter => knots.any(knot => seen.is_by_mark(letter, disc_of(sawn, at, knot)))
        )
    }

    expect letters.size == boards_with_knot
  }
}

test "a branch's letter is beside its knot in every board that has its wood, and nowhere else" (
  number: u32,
  angle: Angle,
) {
  expect_letters(number, angle)
}

test "one knot's letter doesn't hide another's" {
  (number, angle) = each((58, 110), (76, 20), (102, 150), (184, 20))
  expect_letters(u32(number), angle)
}

test "a board's largest knot shows in its place on the screen, in any colors" (
  number: u32,
  angle: Angle,
  is_flipped: Bool,
  pick: u8,
) {
  sawn = sawn_log(number, angle)
  index = Int(pick % 8)
  board = sawn.boards[index]

  // These are well within the board, away from its ends and its bark.
  knots = board.knots.filter(knot => {
    30 <= knot.z <= 1770 and knot.x.abs() <= 120 and board.through.distance_to(knot.y) == 0
  })

  knot = knots.max_by(each => each.radius) else return
  clear = Sawn {
    ..sawn,
    boards: sawn.boards.map(
      each => Board(
        each.butt_radius,
        each.through,
        each.knots.filter(other => other.branch != knot.branch),
      )
    ),
  }

  page = BoardsPage { focus: place_of(index, knot.z, knot.x), zoom: 3, is_flipped }
  for palette in palettes {
    (knotty, plain) = (page.seen(sawn, (80, 20), palette), page.seen(clear, (80, 20), palette))

    // In plain characters a knot has the densest, which count as light.
    (dark, light) = if has_shades(palette) { (knotty, plain) } else { (plain, knotty) }
    darkened = dark.darker_than(light, by_at_least: 25)
    expect darkened.count(point => (point - page.focus).length() < F64(knot.radius)) >= 4
  }
}

test "a knot that breaks only the top of a board is darker there than on the underside" {
  var sawn = sawn_log(1, 0)
  through = sawn.boards[4].through
  knot = Segment { branch: 0, x: 40, y: through.to, z: 900, radius: 20, is_dead: true }
  sawn.boards[4] = Board(210, through, [knot])
  [top, underside] = [false, true].map(is_flipped => {
    page = BoardsPage { focus: place_of(4, 900, 40), zoom: 3, is_flipped }
    page.seen(sawn, (80, 20)).cell_at(page.focus) else panic("it's off the screen")
  }) else panic("a board has two faces")

  expect top.quarters[0] + 40 < underside.quarters[0]
}

// Whether this letter is written on the board that has this number in its title.
fn is_lettered(sawn: Sawn, title: Int, letter: Char) -> Bool {
  seen = BoardsPage {}.seen(sawn, (80, 98))
  seen.places_of(letter).any(place => (place.y - place_of(8 - title, 0, 0).y).abs() < 280)
}

test "a stub that passes outside a board isn't lettered on it" {
  expect not is_lettered(sawn_log(52, 20), 8, 'P')
}

test "a knot that only grazes a board's end, and costs a panel there, is lettered" {
  expect is_lettered(sawn_log(20, 95), 7, 'A')
}

test "a letter that falls off the edge of its board can be read against the dark" {
  seen = BoardsPage {}.seen(sawn_log(41, 175), (80, 98))
  for place in seen.places_of('P') {
    cell = seen.cell_at(place) else panic("it's off the screen")
    expect (cell.ink - cell.quarters[0]).abs() >= 60
  }
}

// The cells across the middle of the board with this number in its title, between two lengths.
fn Screen.center_band(self, title: Int, from: Int, to: Int) -> List<SeenCell> {
  Cell { column: left, row: top } = @view.cell_of(place_of(8 - title, from, 80))
  Cell { column: right, row: bottom } = @view.cell_of(place_of(8 - title, to, -80))
  @rows[top..bottom + 1].flat_map(row => row[left..right + 1].filter(cell => not cell.is_text))
}

test "log 1 has no dark blotches along board 2, or inside door 2" {
  seen = BoardsPage {}.seen(sawn_log(1, 0), (80, 24), each(:true_color, :ansi256))
  for cell in seen.center_band(each(1, 2), 1050, 1400) {
    expect cell.quarters.all(lightness => lightness >= 170)
  }
}

test "with no colors, a knot is drawn in characters that a clear board doesn't have" {
  sawn = sawn_log(1, 0)
  page = BoardsPage { focus: place_of(7, 950, 0), zoom: 1 }
  elsewhere = BoardsPage { focus: place_of(7, 0, 0), zoom: 1 }.seen(sawn, (80, 20), :no_color)
  expect page.seen(sawn, (80, 20), :no_color)
    .center_band(1, 900, 1000)
    .any(cell => { elsewhere.places_of(cell.glyph).is_empty() })
}

test "with no colors, the boards' knots stand out from their grain" {
  var player = Player(palette: :no_color)
  screen = player.press("s\ry ")
  expect screen.count("●") == 4 and screen.count("#") <= 4 and screen.contains("4 of 6 doors")
}

// One way of looking at the boards. The view is near one of a board's knots, and the terminal is
// often the smallest.
data Look {
  number: u32,
  angle: Angle,
  is_flipped: Bool,
  zoom: Zoom,
  extra: (u8, u8)?,
  board: u8,
  knot: u8,
  aside: (i8, i8),
}

// What that shows in each palette.
fn Look.screens(self, sawn: Sawn) -> List<(ColorSupport, Screen)> {
  knots = sawn.boards[@board % 8].knots
  knot = knots.get(@knot % max(knots.size, 1))
  focus = place_of(@board % 8, (knot?.z else 900) + @aside.0, (knot?.x else 0) + @aside.1 / 2)
  page = BoardsPage { focus, zoom: @zoom, is_flipped: @is_flipped }
  (wider, taller) = @extra else (0, 0)
  palettes.map(palette => (palette, page.seen(sawn, (80 + wider % 70, 20 + taller % 20), palette)))
}

// A piece of branch wood as it's seen through a board's face.
data Disc { center: Point, radius: F64 }

fn disc_of(sawn: Sawn, board: Int, knot: Segment) -> Disc {
  through = sawn.boards[board].through
  depth = knot.y - knot.y.clamp(through.from, through.to)
  radius = F64(knot.radius.pow(2) - depth.pow(2)).sqrt()
  Disc { center: place_of(board, knot.z, knot.x), radius }
}

// Whether it reaches the cell whose middle is at `place`, or one that's up to `cells` from that.
fn Disc.reaches(self, view: Viewport, place: Point, cells: Int = 0) -> Bool {
  half = (F64(cells) + 0.5) * view.scale
  offset = place - @center
  vec2(max(offset.x.abs() - half, 0), max(offset.y.abs() - 2 * half, 0)).length() < @radius
}

// Each cell of the screen, after the point that's in its middle.
fn Screen.cells(self) -> List<(Point, SeenCell)> {
  List.filled_by(@view.columns * @view.rows, index => {
    (column, row) = (index % @view.columns, index / @view.columns)
    (@view.point_at(F64(column) + 0.5, F64(row) + 0.5), @rows[row][column])
  })
}

// Whether all of the cell at `place` is on a board's sawn face, clear of its bark and its ends.
fn is_on_face(sawn: Sawn, is_flipped: Bool, view: Viewport, place: Point) -> Bool {
  index = 7 + nearest(place.y / 560)
  board = sawn.boards.get(index) else return false
  face = F64(if is_flipped { board.through.from } else { board.through.to })
  across = (place.y - place_of(index, 0, 0).y).abs() + view.scale
  (place.x - 900).abs() < 900 - view.scale / 2
    and across.hypot(face) < F64(board.butt_radius - 1) - place.x / 100
}

// In color, knots are dark and grain is pale. In plain characters, knots have the dense ones.
fn expect_clear_wood_looks_clear(
  sawn: Sawn,
  is_flipped: Bool,
  palette: ColorSupport,
  seen: Screen,
) {
  var discs = List<Disc>()
  for index, board in sawn.boards { discs += board.knots.map(knot => disc_of(sawn, index, knot)) }
  discs.retain(
    disc => (disc.center - seen.view.center).y.abs()
      < F64(seen.view.rows) * seen.view.scale + disc.radius
  )
  for (place, cell) in seen.cells() {
    if cell.is_text { continue }
    looks_knotty = if not has_shades(palette) {
      cell.glyph is '+' | '*' | '#' | '%' | '@'
    } else if is_on_face(sawn, is_flipped, seen.view, place) {
      cell.quarters.any(lightness => lightness < 170)
    } else {
      cell.has_dark_brown
    }

    expect not looks_knotty or discs.any(disc => disc.reaches(seen.view, place))
  }
}

test "nothing but branch wood looks like a knot, in any colors" (look: Look) {
  sawn = sawn_log(look.number, look.angle)
  for (palette, seen) in look.screens(sawn) {
    expect_clear_wood_looks_clear(sawn, look.is_flipped, palette, seen)
  }
}

test "clear wood still has a grain, at every zoom and in any colors" {
  sawn = sawn_log(1, 0)
  for zoom in 0..=3 {
    for palette in palettes {
      seen = BoardsPage { focus: place_of(7, 300, 0), zoom }.seen(sawn, (80, 30), palette)
      shades = seen.center_band(1, 200, 400).map(cell => cell.quarters[0]).sorted()
      expect shades[shades.size / 10] + 8 <= shades[shades.size * 9 / 10]
    }
  }
}

fn is_mark(cell: SeenCell) -> Bool {
  cell.glyph == '●' and (cell.ink - cell.quarters[0]).abs() >= 90
}

// Whether at least half of a cell has a knot's full color, or it has one of the densest characters.
// A dead knot's rim is darker than the bark, but lighter than the backdrop.
fn is_knot_wood(cell: SeenCell, palette: ColorSupport) -> Bool {
  if not has_shades(palette) { return cell.glyph is '#' | '%' | '@' }
  lightest = if cell.has_dark_brown { 110 } else { 60 }
  not cell.is_text and cell.quarters.count(lightness => 24 < lightness <= lightest) >= 2
}

// How far from the butt each mark is, on the board with this number in its title.
fn Screen.marks_on(self, title: Int) -> List<F64> {
  line = place_of(8 - title, 0, 0).y
  marks = @cells().filter(((place, cell)) => is_mark(cell) and (place.y - line).abs() < 280)
  marks.map(((place, _)) => place.x).sorted_by(along => along)
}

test "log 1 at 0° shows one knot on board 1, and three on board 2" {
  page = BoardsPage { is_flipped: each(false, true) }
  seen = page.seen(sawn_log(1, 0), (80, 20), each(:true_color, :no_color))
  [between_panels] = seen.marks_on(1) else panic("board 1 has just J")
  [d, j, p] = seen.marks_on(2) else panic("board 2 has just D, J and P")
  expect between_panels.is_near(950, 30)
  expect d.is_near(370, 24) and j.is_near(930, 24) and p.is_near(1480, 24)
}

test "log 20 at 95° shows the knot in board 7's butt at every zoom" {
  sawn = sawn_log(20, 95)
  for zoom in 0..=3 {
    page = BoardsPage { focus: place_of(1, 0, sawn.boards[1].knots[0].x), zoom }
    seen = page.seen(sawn, (80, 20))
    expect seen.cells().any(((place, cell)) => {
      place.x.abs() <= seen.view.scale and (is_mark(cell) or cell.has_dark_brown)
    })
  }
}

fn Screen.is_in_view(self, point: Point) -> Bool {
  (offset, margin) = (point - @view.center, 1.0)
  offset.x.abs() + margin < F64(@view.columns) / 2 * @view.scale
    and offset.y.abs() + margin < F64(@view.rows) * @view.scale
}

// How many cells apart two places are, counting a diagonal step as one.
fn Screen.cells_between(self, one: Point, other: Point) -> Int {
  nearest(max((one.x - other.x).abs(), (one.y - other.y).abs() / 2) / @view.scale)
}

// How far a point is outside a board's wider face, which is negative wherever there's wood under
// it.
fn beyond_wood(sawn: Sawn, index: Int, point: Point) -> F64 {
  board = sawn.boards[index]
  from_middle = (point.y - place_of(index, 0, 0).y).hypot(F64(board.through.distance_to(0)))
  max(from_middle - sawn.tree.trunk.radius_at(point.x), (point.x - 900).abs() - 900)
}

// A knot in view shows by a mark or by its own wood, and has its letter by that. `pieces` are all
// of one branch's that have wood in this board.
fn expect_knot_shows(
  sawn: Sawn,
  index: Int,
  pieces: [Segment],
  palette: ColorSupport,
  seen: Screen,
) {
  discs = pieces.map(piece => disc_of(sawn, index, piece))
  is_in_view = discs.any(disc => {
    var point = vec2(disc.center.x.clamp(0, 1800), disc.center.y)
    while beyond_wood(sawn, index, point) > 0 {
      point.y += (place_of(index, 0, 0).y - point.y) / 400
    }

    seen.is_in_view(point)
  })

  if not is_in_view { return }
  (first, last) = (discs[0].center.x, discs[discs.size - 1].center.x)
  nearby = seen.cells().filter(((place, _)) => {
    first - 150 < place.x < last + 150 and discs.any(disc => disc.reaches(seen.view, place, 4))
  })

  // A mark may only leave its knot if something else is there.
  is_crowded = nearby.count(((_, cell)) => cell.is_text) > 2
  marks = nearby.filter(((place, cell)) => {
    is_mark(cell)
      and discs.any(disc => disc.reaches(seen.view, place, if is_crowded { 2 } else { 0 }))
  })

  wood = nearby.filter(((place, cell)) => {
    is_knot_wood(cell, palette) and discs.any(disc => disc.reaches(seen.view, place))
  })

  expect marks.size >= 1 or wood.size >= 2
  letters = nearby.filter(
    ((place, cell)) => cell.glyph == Char('A' + u8(pieces[0].branch)) and not seen.is_title(place)
  )
  expect letters.size == 1
  expect (marks + wood).any(((place, _)) => seen.cells_between(place, letters[0].0) <= 2)

  // Wherever the knot fills a cell, it's painted there, even under the bark.
  corner = 1.2 * seen.view.scale
  for (place, cell) in nearby {
    is_filled = discs.any(disc => (place - disc.center).length() + corner < disc.radius)
    if is_filled and beyond_wood(sawn, index, place) < -corner {
      expect cell.is_text or is_knot_wood(cell, palette)
    }
  }
}

// Inside an outline there's only grain and the panel's name.
fn expect_panel_looks_clear(index: Int, panel: Rect, palette: ColorSupport, seen: Screen) {
  middle = place_of(index, panel.along.from + 300, panel.across.from + 150)
  for (place, cell) in seen.cells() {
    offset = place - middle
    if offset.x.abs() < 299.99 - seen.view.scale and offset.y.abs() < 149.99 - 2 * seen.view.scale {
      expect cell.glyph is not '●' | 'A'..='Z' | '+' | '*'
      expect not is_knot_wood(cell, palette)
    }
  }
}

fn expect_knots_show(sawn: Sawn, palette: ColorSupport, seen: Screen) {
  var discs = List<Disc>()
  for index, board in sawn.boards {
    from_view = (place_of(index, 0, 0) - seen.view.center).y.abs()
    if from_view > F64(seen.view.rows) * seen.view.scale + 280 { continue }
    held = knots_in_wood(board)
    discs += held.map(piece => disc_of(sawn, index, piece))
    for pieces in held.chunks_by(piece => piece.branch) {
      expect_knot_shows(sawn, index, pieces, palette, seen)
    }

    for panel in board.panels { expect_panel_looks_clear(index, panel, palette, seen) }
  }

  for mark in seen.places_of('●') { expect discs.any(disc => disc.reaches(seen.view, mark, 2)) }
}

test "every knot that a board holds shows by its letter, and none inside a panel" (look: Look) {
  set_time_limit(120s)
  sawn = sawn_log(look.number, look.angle)
  for (palette, seen) in look.screens(sawn) { expect_knots_show(sawn, palette, seen) }
}

// Trees seldom put a knot just at a board's edge, end or corner, so this plants one there.
test "a knot shows however it meets a board's bark or its ends" (
  look: Look,
  end: End?,
  inset: (u8, u8),
  depth: u8,
  size: u8,
) {
  var sawn = sawn_log(look.number, look.angle)
  (butt_radius, through) = (sawn.tree.trunk.butt_radius, faces(look.board % 8))
  radius = 5 + Int(size % 30)
  y = through.from + depth % 29
  inward = Int(inset.0 % 40) + 1 - radius
  z = if end == :butt { inward } else if end == :top { 1800 - inward } else { 900 }
  x = ((butt_radius - z / 100 - 1).pow(2) - y * y).isqrt() - inset.1 % 60
  sawn.boards[look.board % 8] =
    Board(butt_radius, through, [Segment { branch: 25, x, y, z, radius }])
  for (palette, seen) in look.screens(sawn) { expect_knots_show(sawn, palette, seen) }
}

test "a knot that's large on the screen gets no mark" {
  sawn = sawn_log(1, 0)
  for zoom in 1..=3 {
    seen = BoardsPage { focus: place_of(7, 950, 50), zoom }.seen(sawn, (80, 20))
    expect seen.places_of('J').size == 1 and seen.places_of('●').is_empty()
  }
}

test "marks and letters find room between panels, by their rails and at a board's edge" {
  (number, angle) = each((53016, 130), (51305, 80), (78745, 85), (12995, 80), (8723, 40))
  sawn = sawn_log(u32(number), angle)
  expect_knots_show(sawn, :no_color, BoardsPage {}.seen(sawn, (80, 98), :no_color))
  expect_letters(u32(number), angle)
}

test "a mark stands on an outline when there's no other room" {
  var sawn = sawn_log(1, 0)
  knot = Segment { branch: 25, x: -50, y: 10, z: 603, radius: 3 }
  sawn.boards[4] = Board(sawn.tree.trunk.butt_radius, faces(4), [knot])
  seen = BoardsPage { focus: place_of(4, 900, 0) }.seen(sawn, (80, 20))
  expect_knots_show(sawn, :true_color, seen)
  Cell { column, row } = seen.view.cell_of(place_of(4, knot.z, knot.x))
  expect seen.rows[row - 1..row + 2].map(cells => cells[column].glyph) == ['┃', '●', '┃']
}

// The letters on the board with this number in its title, each as often as it's there.
fn Screen.letters_on(self, title: Int) -> Text {
  line = place_of(8 - title, 0, 0).y
  letters = @cells().filter(
    ((place, cell)) => cell.glyph is 'A'..='Z'
      and (place.y - line).abs() < 280
      and not @is_title(place)
  )
  letters.map(((_, cell)) => "{cell.glyph}").sorted().join("")
}

test "these boards show just their own knots, on both faces and at two sizes" {
  (number, angle, title, letters) =
    each((1, 0, 1, "J"), (1, 0, 2, "DJP"), (1, 0, 4, "ABCDEFGHIJKLMNOPQRS"), (20, 95, 7, "AFILN"))
  sawn = sawn_log(u32(number), angle)
  page = BoardsPage { focus: place_of(8 - title, 900, 0), is_flipped: each(false, true) }
  (size, palette) = each(
    ((80, 20), ColorSupport.true_color),
    ((80, 20), ColorSupport.no_color),
    ((120, 36), ColorSupport.true_color),
  )
  seen = page.seen(sawn, size, palette)
  expect seen.letters_on(title) == letters
  expect_knots_show(sawn, palette, seen)
  expect_clear_wood_looks_clear(sawn, page.is_flipped, palette, seen)
}

test "a large knot under the bark keeps its shape there, on the narrower face" {
  var sawn = sawn_log(1, 0)
  butt_radius = sawn.tree.trunk.butt_radius
  knot = Segment { branch: 25, x: butt_radius - 45, y: 100, z: 900, radius: 12 }
  sawn.boards[7] = Board(butt_radius, faces(7), [knot])
  page = BoardsPage { focus: place_of(7, knot.z, knot.x), zoom: 3 }
  for palette in palettes {
    seen = page.seen(sawn, (80, 20), palette)
    expect not is_on_face(sawn, false, seen.view, page.focus)
    expect seen.cells().count(((_, cell)) => is_knot_wood(cell, palette)) >= 16
    expect_knots_show(sawn, palette, seen)
  }
}
