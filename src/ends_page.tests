import ./branch { Branch, Bud }
import ./player { Player, end_key, home_key, note_in, note_line }
import ./screen { Screen, palettes }
import ./tree { Tree }
import ./trunk { Bearing }
import ./yard

// For each branch that has no scar, the piece of it that's nearest to the top.
fn only_clues(grown: Tree) -> List<Segment> {
  scars = Outside.of(grown).scars
  unscarred = grown.branches.filter(branch => scars.all(scar => scar.branch != branch.tip().branch))
  unscarred.map(branch => {
    knots = clues.knots_on(:top, branch)
    knots.min_by(knot => (knot.z - 1800).abs()) else panic("it left no clue")
  })
}

// Each has a dark dot, or else makes at least a cell's worth of the picture much darker.
fn expect_only_clues_to_show(number: u32, zoom: Zoom) {
  grown = yard.buy(number)
  outside = Outside.of(grown)
  for knot in only_clues(grown) {
    pieces = outside.top.knots.filter(other => other.branch == knot.branch)
    var without = copy outside
    without.top.knots.retain(other => other.branch != knot.branch)
    page = EndsPage { focus: center_of(:top) + knot.center(), zoom }
    knotty = page.picture(outside, Frame((80, 21)))
    clear = page.picture(without, Frame((80, 21)))
    for palette in palettes {
      seen = Screen(knotty, palette)
      cells = pieces.filter_map(piece => seen.cell_at(center_of(:top) + piece.center()))
      darkened = seen.darker_than(Screen(clear, palette), by_at_least: 40)
      on_knot = darkened.count(point => (point - page.focus).length() < F64(knot.radius))
      expect cells.any(cell => cell.glyph == '●' and cell.ink < 50) or on_knot >= 4
    }
  }
}

test "a branch with no scar shows on the top, at any zoom and in any colors" (
  number: u32,
  zoom: Zoom,
) {
  expect_only_clues_to_show(number, zoom)
}

// Log 58's once vanished in plain characters, and log 85's is 11 mm across and touches the pith.
test "so do the faintest of them" { expect_only_clues_to_show(each(58, 69, 81, 85), each(0..4)) }

test "the page dots a small knot before the player has moved or zoomed" {
  var player = Player(log: 85, palette: each(palettes))
  expect player.press("e").lines()[11].char_list()[55..65].has('●')  // The middle of the top.
}

test "pointing at a knot says so, and tells where to chalk it" (number: u32) {
  grown = yard.buy(number)
  for knot in only_clues(grown) {
    // The last year's piece has its middle on the bark, so this points a little inside that.
    note = EndsPage { focus: center_of(:top) + knot.center() * 0.995 }.note(Outside.of(grown))
    [end, bearing, rest] = note.split_text(", ").list() else panic("the note is {note}")
    expect end == "The top" and rest.ends_with(": a knot. A branch passes through this end.")

    degrees = bearing.trim_suffix("°").to_int() else panic("the note has no bearing")
    reach = rest.cut(':').0.trim_prefix("reach ")
    tenths = if reach == "under 1" { 0 } else { reach.to_int() else panic("the note has no reach") }
    expect (grown.trunk.point_at(1800, degrees, F64(tenths) / 10) - knot.center()).length() < 13
  }
}

test "the rings count the years from the pith to the bark" {
  outside = Game(1).outside
  note_at = List.filled_by(2, reach => {
    point = outside.trunk.point_at(1800, 200, F64(reach) * 0.9999)
    EndsPage { focus: center_of(:top) + point }.note(outside)
  })

  expect note_at[0] == "The pith, where every branch begins."
  expect note_at[1].starts_with("The top, 200°, reach 10: year {outside.rings.size},")
}

test "the rings bulge over a branch that ends just under the top, and not opposite it" (
  bearing: Bearing,
) {
  var grown = yard.buy(1)
  bud = Bud { z: 1720, bearing, rise: 0.4, vigor: 0.1 }
  grown.branches = [Branch(bud, 0, bud.segment(grown.trunk, 0, 100))]
  for (turn, is_over) in [(0, true), (180, false)] {
    point = grown.trunk.point_at(1800, (bearing + turn) % 360, 0.5)
    note = EndsPage { focus: center_of(:top) + point }.note(Outside.of(grown))
    expect note.contains("the rings bulge") == is_over
  }
}

test "a knot beside the pith isn't given a reach of 0, which is the key for ten" {
  grown = yard.buy(4)
  note = EndsPage { focus: center_of(:top) + only_clues(grown)[0].center() }.note(Outside.of(grown))
  expect note.contains("a knot") and not note.contains("reach 0")
}

test "any reach that an end tells can be chalked, and is within a tenth of the truth" (
  number: u32,
  end: End,
  bearing: Bearing,
) {
  outside = Game(number).outside
  for hundredths in 0..100 {
    point = outside.trunk.point_at(F64(end.z), bearing, F64(hundredths) / 100)
    note = EndsPage { focus: center_of(end) + point }.note(outside)
    if note.starts_with("The pith") { continue }
    told = note.cut(':').0.words().last()?.to_int() else panic("the note is {note}")
    expect 1 <= told <= 10 and (10 * told - hundredths).abs() <= 10
  }
}

test "the pointer stays on the screen at the right edge" {
  var player = Player()
  expect player.press("e" + "l".repeat(40)).count("+") == 2  // The other is in the list of keys.
}

test "End goes to the middle of the top, and Home to that of the butt" {
  var player = Player()
  top = player.press("e{end_key}")
  butt = player.press(home_key)
  expect note_in(top) == "The top, 258°, reach 1: year 7, 6.3 mm."
  expect note_in(butt) == "The butt, 258°, reach 1: year 4, 4.3 mm."
  for screen in [top, butt] { expect screen.trim_end().ends_with("Home butt  End top") }
}

test "each end has all four bearings, whole and apart" {
  var player = Player((each(80..90), each(24, 30)))
  screen = player.press("e")
  for label in ["90°", "180°", "270°"] { expect screen.count(label) == 2 }
  expect screen.count("0°") == 8 and not screen.contains("°180°")
}

test "a mark shows by its knot and not on the bark, and the pointer never hides it" {
  var player = Player(palette: each(:true_color, :no_color))
  bare_bark = player.press("l".repeat(18) + "k".repeat(12)).lines()[1..note_line].join("")
  _ = player.press("e" + "+".repeat(each(0..4)) + "[7")
  for keys in ["", "j", "kk"] {
    rows = player.press(keys).lines()[1..].map(line => line.char_list())
    view = player.app.ends.picture(player.app.game.outside, Frame((80, 21))).view
    Cell { column, row } = view.cell_of(center_of(:top) + only_clues(yard.buy(1))[0].center())
    expect rows[row - 1][column] == '7' or rows[row + 1][column] == '7'
  }

  expect player.press("b").lines()[1..note_line].join("") == bare_bark
}

test "an end's mark is whole at the side of the picture, until it's out of view" {
  var player = Player()
  _ = player.press("e[2.+++")
  start = player.app.ends.focus
  side = each(-1.0, 1.0)
  var times_shown = 0
  for away in 60..=74 {
    player.app.ends.focus = start + vec2(side * F64(away), 0.0)
    for run in player.frame().runs().flat_map(row => row) {
      if run.style.background == :rgb(0x1f, 0x5f, 0xd0) and run.text != "+" {
        expect run.text == "2.2"
        times_shown += 1
      }
    }
  }

  expect 0 < times_shown < 15
}
