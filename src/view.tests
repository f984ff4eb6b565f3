import ./app { Page }
import ./clues { Spot }
import ./controls { Zoom }
import ./player { Player, page_down, right }
import ./sawmill { Angle }
import ./screen { cells_of }

test "Tab and the pages' letters turn the pages, which keep their places" {
  var player = Player()
  expect player.press("l\t").contains("The butt, ")
  expect player.press(right.repeat(17)).contains("The top, ")
  expect player.press("b").contains("95 cm, 0°")
  expect player.press("e").contains("The top, ")
}

test "Tab goes around three pages before the cut, and five after it" {
  var player = Player()
  for page in [Page.ends, :saw, :bark] {
    _ = player.press("\t")
    expect player.app.page == page
  }

  _ = player.press("s\ry {page_down}")
  for page in [Page.growth, :bark, :ends, :saw, :boards] {
    _ = player.press("\t")
    expect player.app.page == page
  }
}

test "no line of the survey is cut short on 80 columns" (number: u32) {
  var player = Player((80, 3), log: number)
  steps = player.app.game.outside.clues.size
  for _ in 0..steps {
    screen = player.press("]4.")
    expect not screen.contains("…")
      and screen.contains("[ ] clues  1-9, 0 chalk  , . nudge  x rub out  u undo")
  }

  _ = player.press("xs\ryb")
  for _ in 0..steps {
    screen = player.press("]")
    expect not screen.contains("…")
      and screen.contains("[ ] clues")
      and not screen.contains("nudge")
      and not screen.contains("undo")
  }
}

test "q quits, even from the help" {
  var player = Player()
  _ = player.press(each("q", "?q"))
  expect player.session.has_quit()
}

test "every page can be drawn at any size" {
  var player = Player(each((0, 0), (1, 1), (1, 40), (200, 4), (3, 7), (35, 12), (130, 36)))
  for key in "5+++e+++s\ry +++fsg?\rb".chars { _ = player.press("{key}") }
  expect player.app.game.sawn is not none and player.app.page == :bark
}

// In plain characters, writing has the terminal's own colors.
test "every letter and digit on a picture stands out from what's behind it" (
  number: u32,
  angle: Angle,
  has_true_color: Bool,
) {
  set_time_limit(120s)
  var player = Player(log: number, palette: if has_true_color { :true_color } else { :ansi256 })
  player.app.game.chalk(:bark(Spot { z: 900, bearing: 0 }), 5)
  player.app.game.cut(angle)
  player.app.growth.year = player.app.sawn().tree.age() - 1
  for page in player.app.pages() {
    rows = if page is :boards { 102 } else { 24 }
    player.session.resize((80, rows))
    player.app.page = page

    // This leaves out the lines above and below the picture.
    below = match page {
      :saw => 5
      :boards => 3
      else => 2
    }

    for row in cells_of(player.frame(), player.easel.palette)[1..rows - below] {
      for cell in row {
        if cell.glyph is 'A'..='Z' | 'a'..='z' | '0'..='9' {
          expect (cell.ink - cell.quarters[0]).abs() >= 60
        }
      }
    }
  }
}

test "the pointer stays in sight however far it's moved, at any zoom and size" (
  is_bark: Bool,
  zoom: Zoom,
  extra: (u8, u8),
) {
  set_time_limit(120s)
  var player = Player((80 + extra.0 % 50, 24 + extra.1 % 16))
  _ = player.press(if is_bark { "b" } else { "e" })
  for key in ["l", "j", "h", "k"] {
    // It crosses the page in the longest steps, and then zooms in and pushes at the edge.
    screen = player.press("---{key.repeat(36)}{"+".repeat(zoom)}{key}")
    if is_bark {
      expect screen.contains("▶") and screen.contains("◀")
    } else {
      expect screen.count("+") == 2  // The other is in the list of keys.
    }
  }
}
