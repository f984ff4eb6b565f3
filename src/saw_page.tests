import ./clues { Spot }
import ./player { Player, down, page_down, page_up, right, up }
import ./sawn_logs { knots_in_wood }
import ./screen { Screen, cells_of, palettes }
import ./trunk { Bearing, direction }

// On a standard terminal, a board's number is in column 32, and its sketch in the 44 from
// column 34.
fn sketch_column(z: Int) -> Int { 34 + z * 44 / 1800 }

test "each sketch is level with its board, and has that board's panels and knots" (
  number: u32,
  angle: Angle,
) {
  var game = Game(number)
  game.cut(angle)
  boards = game.sawn?.boards else panic("it wasn't sawn")
  seen = Screen(SawPage { angle }.picture(game, boards, Frame((80, 21))), :true_color)
  for index, board in boards {
    row = seen.view.cell_of(vec2(0.0, F64(board.through.from + 14))).row
    glyphs = seen.rows[row].map(cell => cell.glyph)
    expect "{glyphs[32]}" == "{8 - index}"
    expect glyphs.count(glyph => glyph == 'p') == board.panels.size

    for panel in board.panels {
      (first, last) =
        (34 + (panel.along.from * 44 + 1799) / 1800, sketch_column(panel.along.to) - 1)
      expect glyphs[first] == '[' and glyphs[last] == ']'
      expect glyphs[first + 1..last].filter(glyph => glyph != '━') == "panel".char_list()
    }

    // One that's centered beyond an end is drawn at that end.
    between_panels = knots_in_wood(board)
      .map(knot => knot.z.clamp(0, 1799))
      .filter(z => not board.panels.any(panel => panel.along.from <= z <= panel.along.to))

    for column, glyph in glyphs {
      expect (glyph == '●') == between_panels.any(z => sketch_column(z) == column)
    }
  }
}

test "panels on neighboring boards have plain wood between them, in any colors" {
  palette = each(palettes)
  var player = Player(palette: palette)
  lines = player.press("sllllllll\rys").lines()
  expect any row in 1..24 { lines[row - 1].contains("━]") and lines[row].contains("━]") }

  cells = cells_of(player.frame(), palette).flat_map(row => row)
  bare = cells.first_where(cell => cell.glyph == '▁') else panic("there's no sketch")
  for cell in cells.filter(each => each.glyph is '[' | '━' | ']') {
    expect cell.quarters == bare.quarters and cell.quarters[0] - cell.ink >= 100
  }
}

test "a chalked branch turns with the log" (bearing: Bearing, angle: Angle) {
  var game = Game(1)
  bare = Screen(SawPage { angle }.picture(game, [], Frame((80, 21))), :true_color)
  game.chalk(:bark(Spot { z: 900, bearing }), 10)
  chalked = Screen(SawPage { angle }.picture(game, [], Frame((80, 21))), :true_color)

  in_log = game.outside.trunk.point_at(900, game.marks[0].spot.bearing, 0.4)
  place = vec2(in_log.dot(direction(angle)), in_log.dot(direction(angle + 90)))
  color = SawPage { angle }.color_at(game.outside, branch_tips(game), chalk_blue, place, 1)
  expect color.b.is_near(chalk_blue.b, 1e-4) and color.r.is_near(chalk_blue.r, 1e-4)
  expect chalked.cell_at(place) != bare.cell_at(place)
}

test "after the cut, the chart and the note tell what each angle would have given" {
  var player = Player()
  chart = player.press("s\rys").lines()[19]
  yields = copy player.app.sawn().yields
  expect chart.words().filter_map(word => word.to_int()) == yields
  expect player.press("llllllll").contains("At 40° this log gives 7 panels. You sawed it at 0°.")
}

test "↑ and ↓ turn the log by 5°, and Page Up and Page Down by 45°" {
  var player = Player()
  expect player.press("s{page_up}").contains("Saw at 45°")
  expect player.press(up).contains("Saw at 50°")
  expect player.press(page_down + page_down).contains("Saw at 140°")
  expect player.press(down).contains("Saw at 135°")
}

test "the saw's sketch follows the chalk as the log turns" {
  var player = Player()
  blank = player.press("s")
  expect not blank.contains("●") and not blank.contains("panel")

  along_cuts = player.press("b0s").lines().count(line => line.contains("●"))
  across_cuts = player.press(right.repeat(18)).lines().count(line => line.contains("●"))
  expect 1 <= along_cuts <= 3 and across_cuts >= 4
}
