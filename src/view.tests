import ./app { Page }
import ./clues { Spot }
import ./controls { Zoom }
import ./player {
  Player, down, escape, has_all, left, note_in, note_line, page_down, right, sawn_log, up,
}
import ./sawmill { Angle }
import ./screen { cells_of }

test "Tab and the pages' letters turn the pages, which keep their places" {
  var player = Player()
  expect player.press("l\t").contains("The butt, ")
  expect player.press(right.repeat(17)).contains("The top, ")
  expect player.press("b").contains("95 cm, 0°")
  expect player.press("e").contains("The top, ")
}

test "Tab goes around three pages before the cut, and five after it" {
  var player = Player()
  for page in [Page.ends, :saw, :bark] {
    _ = player.press("\t")
    expect player.app.page == page
  }

  _ = player.press("s\ry {page_down}")
  for page in [Page.growth, :bark, :ends, :saw, :boards] {
    _ = player.press("\t")
    expect player.app.page == page
  }
}

test "the boards unroll to the last one, and then the verdict comes" {
  var player = Player()
  first = player.press("s{right}\ry")
  expect first.contains("Board 1") and not first.contains("kitchen")
  last = player.wait(7s)
  expect last.contains("Board 8") and last.contains("5 of 6 doors")
  expect last.contains("curtains. A cut at 40° would have given 7.")
  expect player.press(up) != last
}

test "Page Down scrolls on by a board" {
  var player = Player()
  for (keys, titles) in [("s\ry ", [1, 2]), ("{page_down}", [2, 3])] {
    screen = player.press(keys)
    for title in 1..=8 { expect screen.contains("Board {title}") == titles.has(title) }
  }
}

// Each count of doors that's shown in turn, from the cut until the verdict.
fn counts_while_unrolling(size: (Int, Int), number: u32, angle: Angle) -> List<Text> {
  var player = Player(size, log: number), counts = List<Text>()
  player.app.saw.angle = angle
  var screen = player.press("s\ry")
  loop {
    tally = screen.lines().first_where(line => line.contains("of 6")) else panic("there's no count")
    counts.push(tally.replace("■", "").replace("□", "").trim())
    if screen.contains("kitchen") { break }
    screen = player.wait(50ms)
  }

  counts.dedup()
  counts
}

test "the doors are counted from board 1 down as the boards unroll" {
  expect counts_while_unrolling((80, 24), 1, 40)
    == ["0 of 6 doors", "3 of 6 doors", "5 of 6 doors", "6 of 6 doors, and 1 to spare"]
}

test "the count of doors is always that of the boards unrolled so far" (number: u32, angle: Angle) {
  var panels = 0, counts: List<Text> = ["0 of 6 doors"]
  for board in sawn_log(number, angle).boards.sorted_by(each => -each.through.to) {
    if board.panels.is_empty() { continue }
    panels += board.panels.size
    counts.push(
      if panels <= 6 { "{panels} of 6 doors" } else { "6 of 6 doors, and {panels - 6} to spare" }
    )
  }

  // Four rows leave no room for the picture, which is slow to paint.
  expect counts_while_unrolling((50, 4), number, angle) == counts
}

test "a good cut outlines six doors" {
  var player = Player((80, 100))
  screen = player.press("s{right.repeat(8)}\ry ")
  expect screen.contains("6 of 6 doors") and screen.contains("no sawyer could have done better")
  expect screen.count("┏") == 7 and screen.contains("and 1 to spare")
  for door in 1..=6 { expect screen.count(" door {door} ") == 1 }
  expect player.press("f").contains("Board 1, underside")
}

test "the boards, the replay and the next log have to wait for the cut" {
  var player = Player()
  before = player.press("5")
  expect player.press("ogn") == before
  expect player.press("s\ryn").contains("Log 2")
  expect player.app == App(2)
}

test "no line of the survey is cut short on 80 columns" (number: u32) {
  var player = Player((80, 3), log: number)
  steps = player.app.game.outside.clues.size
  for _ in 0..steps {
    screen = player.press("]4.")
    expect not screen.contains("…")
      and screen.contains("[ ] clues  1-9, 0 chalk  , . nudge  x rub out  u undo")
  }

  _ = player.press("xs\ryb")
  for _ in 0..steps {
    screen = player.press("]")
    expect not screen.contains("…")
      and screen.contains("[ ] clues")
      and not screen.contains("nudge")
      and not screen.contains("undo")
  }
}

test "q quits, even from the help" {
  var player = Player()
  _ = player.press(each("q", "?q"))
  expect player.session.has_quit()
}

test "every page can be drawn at any size" {
  var player = Player(each((0, 0), (1, 1), (1, 40), (200, 4), (3, 7), (35, 12), (130, 36)))
  for key in "5+++e+++s\ry +++fsg?\rb".chars { _ = player.press("{key}") }
  expect player.app.game.sawn is not none and player.app.page == :bark
}

test "any log can be played to the end" (number: u32) {
  var player = Player((24, 8), log: number)
  for keys in ["1", "e", "s", "\ry", " ", "s", "b", "g", "l".repeat(3), "n"] {
    _ = player.press(keys)
  }

  expect player.app.game.number == number +% 1
}

test "log 0 follows the last log" {
  var player = Player(log: 4294967295)
  expect has_all(player.press("s\ryn"), ["Log 0 ", " 0 of 18 chalked"])
}

test "a cut that just makes six doors wins, and is told of a better one" {
  var player = Player()
  screen = player.press("s{right.repeat(7)}\ry ")
  expect screen.contains("6 of 6 doors") and not screen.contains("to spare")
  expect screen.contains("The kitchen gets its doors. A cut at 40° would have given 7.")
}

test "rounding to the millimeter can win a cut, or lose one" {
  var lucky = Player(log: 6), unlucky = Player(log: 12)
  won = lucky.press("s{right.repeat(8)}\ry ")
  expect won.contains("6 of 6 doors") and not won.contains("to spare")
  expect won.contains("The kitchen gets its doors")
  lost = unlucky.press("s{right}\ry ")
  expect lost.contains("5 of 6 doors") and lost.contains("curtains")
}

test "with no colors, the boards' knots stand out from their grain" {
  var player = Player(palette: :no_color)
  screen = player.press("s\ry ")
  expect screen.count("●") == 4 and screen.count("#") <= 4 and screen.contains("4 of 6 doors")
}

// In plain characters, writing has the terminal's own colors.
test "every letter and digit on a picture stands out from what's behind it" (
  number: u32,
  angle: Angle,
  has_true_color: Bool,
) {
  set_time_limit(120s)
  var player = Player(log: number, palette: if has_true_color { :true_color } else { :ansi256 })
  player.app.game.chalk(:bark(Spot { z: 900, bearing: 0 }), 5)
  player.app.game.cut(angle)
  player.app.growth.year = player.app.sawn().tree.age() - 1
  for page in player.app.pages() {
    rows = if page is :boards { 102 } else { 24 }
    player.session.resize((80, rows))
    player.app.page = page

    // This leaves out the lines above and below the picture.
    below = match page {
      :saw => 5
      :boards => 3
      else => 2
    }

    for row in cells_of(player.frame(), player.easel.palette)[1..rows - below] {
      for cell in row {
        if cell.glyph is 'A'..='Z' | 'a'..='z' | '0'..='9' {
          expect (cell.ink - cell.quarters[0]).abs() >= 60
        }
      }
    }
  }
}

test "the pointer stays in sight however far it's moved, at any zoom and size" (
  is_bark: Bool,
  zoom: Zoom,
  extra: (u8, u8),
) {
  set_time_limit(120s)
  var player = Player((80 + extra.0 % 50, 24 + extra.1 % 16))
  _ = player.press(if is_bark { "b" } else { "e" })
  for key in ["l", "j", "h", "k"] {
    // It crosses the page in the longest steps, and then zooms in and pushes at the edge.
    screen = player.press("---{key.repeat(36)}{"+".repeat(zoom)}{key}")
    if is_bark {
      expect screen.contains("▶") and screen.contains("◀")
    } else {
      expect screen.count("+") == 2  // The other is in the list of keys.
    }
  }
}
