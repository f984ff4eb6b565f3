import ./app { Page }
import ./clues { Spot }
import ./controls { Zoom }
import ./easel { paint_delay }
import ./player {
  Player, down, escape, has_all, left, note_in, note_line, page_down, right, sawn_log, up,
}
import ./sawmill { Angle }
import ./screen { cells_of }

test "the arrows go around the log for ever, and along it as far as its ends" {
  var player = Player()
  expect player.screen().contains("90 cm, 0°")
  expect player.press(right + down).contains("95 cm, 350°")
  expect player.press(left.repeat(30) + up + up).contains(" 0 cm, 10°")
}

test "zooming in makes the steps smaller" {
  var player = Player()
  expect player.press("+++++lk").contains("91 cm, 2°")
  expect player.press("-----lk").contains("96 cm, 12°")
}

test "Tab and the pages' letters turn the pages, which keep their places" {
  var player = Player()
  expect player.press("l\t").contains("The butt, ")
  expect player.press(right.repeat(17)).contains("The top, ")
  expect player.press("b").contains("95 cm, 0°")
  expect player.press("e").contains("The top, ")
}

test "Tab goes around three pages before the cut, and five after it" {
  var player = Player()
  for page in [Page.ends, :saw, :bark] {
    _ = player.press("\t")
    expect player.app.page == page
  }

  _ = player.press("s\ry {page_down}")
  for page in [Page.growth, :bark, :ends, :saw, :boards] {
    _ = player.press("\t")
    expect player.app.page == page
  }
}

test "the saw's sketch follows the chalk as the log turns" {
  var player = Player()
  blank = player.press("s")
  expect not blank.contains("●") and not blank.contains("panel")

  along_cuts = player.press("b0s").lines().count(line => line.contains("●"))
  across_cuts = player.press(right.repeat(18)).lines().count(line => line.contains("●"))
  expect 1 <= along_cuts <= 3 and across_cuts >= 4
}

test "Enter and y saw the log only at the saw, and only once" {
  var player = Player()
  _ = player.press("\rye\ry")
  expect player.app.game.sawn is none
  _ = player.press("s{left}\ry")
  expect player.press("s{left}\rys").contains("You sawed it at 175°")
}

fn question(angle: Angle) -> Text { "Saw at {angle}°? Press y to saw it, once and for all." }

test "an Enter that repeats as it closes the help only asks" {
  var player = Player()
  expect note_in(player.press("s?\r\r\r\r\r")) == question(0)
  expect player.app.game.sawn is none
  expect player.press("y ").contains("4 of 6 doors") and player.app.page == :boards
  expect player.press("u").contains("Nothing to undo.")
}

test "y saws only while the question is up, and any other key takes that away" {
  var player = Player()
  expect player.press("s") == player.press("y") and player.app == App { ..App(1), page: :saw }
  expect player.screen().contains("Enter, then y, saw it")
  expect player.press("{right.repeat(8)}\r").contains(question(40))
  turned = player.press(right)
  expect turned.contains("Saw at 45°") and not turned.contains("Press y")
  expect player.press("y") == turned and player.press("\rbsy") == turned
  expect player.app.game.sawn is none
  expect player.press("\ry ").contains("6 of 6 doors, and 1 to spare")
  expect player.app.sawn().angle == 45
}

test "asking isn't a step to undo" {
  var player = Player()
  expect player.press("[[[[5s\r").contains(question(0))
  bark = player.press("u")
  expect bark.contains("clue 6 of 19") and bark.contains(" 0 of 19 chalked")
  expect player.app.page == :bark and player.app.game.marks.is_empty()
  expect player.press("y") == bark and player.press("s") == player.press("y")
  expect player.app.game.sawn is none
}

test "Esc calls off the cut" {
  var player = Player()
  expect note_in(player.press("s\r{escape}")).starts_with("Saw at 0°. Chalk the scars")
  _ = player.press("y")
  expect player.app.game.sawn is none
}

test "the boards unroll to the last one, and then the verdict comes" {
  var player = Player()
  first = player.press("s{right}\ry")
  expect first.contains("Board 1") and not first.contains("kitchen")
  last = player.wait(7s)
  expect last.contains("Board 8") and last.contains("5 of 6 doors")
  expect last.contains("curtains. A cut at 40° would have given 7.")
  expect player.press(up) != last
}

test "Page Down scrolls on by a board" {
  var player = Player()
  for (keys, titles) in [("s\ry ", [1, 2]), ("{page_down}", [2, 3])] {
    screen = player.press(keys)
    for title in 1..=8 { expect screen.contains("Board {title}") == titles.has(title) }
  }
}

// Each count of doors that's shown in turn, from the cut until the verdict.
fn counts_while_unrolling(size: (Int, Int), number: u32, angle: Angle) -> List<Text> {
  var player = Player(size, log: number), counts = List<Text>()
  player.app.saw.angle = angle
  var screen = player.press("s\ry")
  loop {
    tally = screen.lines().first_where(line => line.contains("of 6")) else panic("there's no count")
    counts.push(tally.replace("■", "").replace("□", "").trim())
    if screen.contains("kitchen") { break }
    screen = player.wait(50ms)
  }

  counts.dedup()
  counts
}

test "the doors are counted from board 1 down as the boards unroll" {
  expect counts_while_unrolling((80, 24), 1, 40)
    == ["0 of 6 doors", "3 of 6 doors", "5 of 6 doors", "6 of 6 doors, and 1 to spare"]
}

test "the count of doors is always that of the boards unrolled so far" (number: u32, angle: Angle) {
  var panels = 0, counts: List<Text> = ["0 of 6 doors"]
  for board in sawn_log(number, angle).boards.sorted_by(each => -each.through.to) {
    if board.panels.is_empty() { continue }
    panels += board.panels.size
    counts.push(
      if panels <= 6 { "{panels} of 6 doors" } else { "6 of 6 doors, and {panels - 6} to spare" }
    )
  }

  // Four rows leave no room for the picture, which is slow to paint.
  expect counts_while_unrolling((50, 4), number, angle) == counts
}

test "a good cut outlines six doors" {
  var player = Player((80, 100))
  screen = player.press("s{right.repeat(8)}\ry ")
  expect screen.contains("6 of 6 doors") and screen.contains("no sawyer could have done better")
  expect screen.count("┏") == 7 and screen.contains("and 1 to spare")
  for door in 1..=6 { expect screen.count(" door {door} ") == 1 }
  expect player.press("f").contains("Board 1, underside")
}

test "the boards, the replay and the next log have to wait for the cut" {
  var player = Player()
  before = player.press("5")
  expect player.press("ogn") == before
  expect player.press("s\ryn").contains("Log 2")
  expect player.app == App(2)
}

test "the replay runs through the years, and an arrow stops it" {
  var player = Player()
  expect player.press("s\ryg").contains("Year 1 of")
    and player.screen().contains("0 dead, 0 buried")
  expect player.wait(400ms).contains("Year 3 of")
  expect player.press(left).contains("Year 2 of") and player.wait(400ms).contains("Year 2 of")

  age = player.app.game.outside.rings.size
  last = player.press(right.repeat(age))
  expect last.contains("Year {age} of {age}") and not last.contains(" 0 buried")
  expect player.press(" ").contains("Year 1 of")
}

test "a scar tells its true reach only after the cut" {
  var player = Player()
  before = player.press(right.repeat(2) + up.repeat(7) + "7")
  expect before.contains("a live branch") and not before.contains("had a reach")
  expect player.press("s\ryb3").contains("branch J had a reach of 10. You chalked 7.")
  expect player.press(right.repeat(3) + up.repeat(4)).contains("You didn't chalk it.")
}

test "the help fits a standard terminal, and takes every key until it's closed" {
  var player = Player()
  help_screen = player.press("s?")
  expect help_screen.contains("six door panels") and help_screen.contains("Press Enter")
  expect not player.press("l\r").contains("six door panels")
  expect player.app == App { ..App(1), page: :saw }
}

test "Esc closes the help" {
  var player = Player()
  expect not player.press("?{escape}").contains("six door panels")
  expect player.press("l").contains("95 cm, 0°")
}

test "the help explains the survey" {
  var player = Player()
  screen = player.press("?")
  for phrase in ["] and [ visit", "with , and .", "oval", "u undoes", "charts", "spoils four."] {
    expect screen.contains(phrase)
  }

  expect screen.contains("the middle of the widest run of underlined angles")
  expect screen.lines()[23].starts_with("╰") and not screen.contains("…")
}

test "no line of the survey is cut short on 80 columns" (number: u32) {
  var player = Player((80, 3), log: number)
  steps = player.app.game.outside.clues.size
  for _ in 0..steps {
    screen = player.press("]4.")
    expect not screen.contains("…")
      and screen.contains("[ ] clues  1-9, 0 chalk  , . nudge  x rub out  u undo")
  }

  _ = player.press("xs\ryb")
  for _ in 0..steps {
    screen = player.press("]")
    expect not screen.contains("…")
      and screen.contains("[ ] clues")
      and not screen.contains("nudge")
      and not screen.contains("undo")
  }
}

test "q quits, even from the help" {
  var player = Player()
  _ = player.press(each("q", "?q"))
  expect player.session.has_quit()
}

test "whatever keys are pressed, only y saws and only n undoes it" (
  choices: List<u8>,
  starts_sawn: Bool,
) {
  set_time_limit(120s)
  var player = Player((24, 8))
  _ = player.press(if starts_sawn { "s\ry" } else { "" })
  for choice in choices {
    events = player.session.active_events() + [:key(:char('y'), :plain)]
    event = events[choice % events.size]
    before = player.app.game.sawn?.angle
    player.session.send_event(event)
    _ = player.wait(50ms)
    after = player.app.game.sawn?.angle
    if after != before {
      expect event == :key(if before is none { :char('y') } else { :char('n') }, :plain)
    }

    if after is none { expect player.app.page is :bark | :ends | :saw }
  }
}

test "the log is sawn only by a y that answers the question on the screen, at its angle" (
  choices: List<u8>,
) {
  // This leaves little room for the slow picture.
  var player = Player((80, 7)), is_help_open = false
  keys = ["\r", "y", "l", "\r", "s", "?", "y", "b", "u", "5", "\t", "z", "Y", "\x19", " ", up]
  _ = player.press("s")
  var asked: Angle? = none
  for choice in choices {
    key = keys[choice % keys.size]
    can_ask = player.app.page == :saw and not is_help_open
    screen = player.press(key)
    expect player.app.game.sawn?.angle == if key == "y" { asked } else { none }
    if player.app.game.sawn is not none { return }

    asked = if key == "\r" and can_ask { player.app.saw.angle } else { none }
    is_help_open = if is_help_open { key is not "\r" | "?" | " " } else { key == "?" }
    if asked is some(angle) {
      expect screen.contains(question(angle)) and player.wait(200ms) == screen
    } else {
      expect not screen.contains("Press y")
    }
  }
}

test "every page can be drawn at any size" {
  var player = Player(each((0, 0), (1, 1), (1, 40), (200, 4), (3, 7), (35, 12), (130, 36)))
  for key in "5+++e+++s\ry +++fsg?\rb".chars { _ = player.press("{key}") }
  expect player.app.game.sawn is not none and player.app.page == :bark
}

test "any log can be played to the end" (number: u32) {
  var player = Player((24, 8), log: number)
  for keys in ["1", "e", "s", "\ry", " ", "s", "b", "g", "l".repeat(3), "n"] {
    _ = player.press(keys)
  }

  expect player.app.game.number == number +% 1
}

test "log 0 follows the last log" {
  var player = Player(log: 4294967295)
  expect has_all(player.press("s\ryn"), ["Log 0 ", " 0 of 18 chalked"])
}

test "the picture catches up with a burst of keys in one step" {
  var hurried = Player(), patient = Player()
  before = hurried.screen().lines()
  hurried.session.send_keys("kkk")
  during = hurried.screen()
  expect during.lines()[..note_line] == before[..note_line] and note_in(during).contains("30°")

  hurried.session.advance(paint_delay)
  for _ in 0..3 { _ = patient.press("k") }
  expect hurried.screen() == patient.screen() and hurried.screen() != during
}

test "the keys reach every angle that the yard tried, and the saw cuts at the one that's shown" {
  var player = Player((24, 8))
  _ = player.press("s")
  for step in 1..=36 {
    expect player.press(right).contains("Saw at {5 * step % 180}°")
  }

  _ = player.press("{right.repeat(7)}\ry")
  expect player.app.sawn().angle == 35
}

test "a cut that just makes six doors wins, and is told of a better one" {
  var player = Player()
  screen = player.press("s{right.repeat(7)}\ry ")
  expect screen.contains("6 of 6 doors") and not screen.contains("to spare")
  expect screen.contains("The kitchen gets its doors. A cut at 40° would have given 7.")
}

test "rounding to the millimeter can win a cut, or lose one" {
  var lucky = Player(log: 6), unlucky = Player(log: 12)
  won = lucky.press("s{right.repeat(8)}\ry ")
  expect won.contains("6 of 6 doors") and not won.contains("to spare")
  expect won.contains("The kitchen gets its doors")
  lost = unlucky.press("s{right}\ry ")
  expect lost.contains("5 of 6 doors") and lost.contains("curtains")
}

test "with no colors, the bark is drawn flat, so that its scars stand out" {
  var player = Player(palette: :no_color)
  expect player.screen().count(".") > 400
}

test "with no colors, the boards' knots stand out from their grain" {
  var player = Player(palette: :no_color)
  screen = player.press("s\ry ")
  expect screen.count("●") == 4 and screen.count("#") <= 4 and screen.contains("4 of 6 doors")
}

// In plain characters, writing has the terminal's own colors.
test "every letter and digit on a picture stands out from what's behind it" (
  number: u32,
  angle: Angle,
  has_true_color: Bool,
) {
  set_time_limit(120s)
  var player = Player(log: number, palette: if has_true_color { :true_color } else { :ansi256 })
  player.app.game.chalk(:bark(Spot { z: 900, bearing: 0 }), 5)
  player.app.game.cut(angle)
  player.app.growth.year = player.app.sawn().tree.age() - 1
  for page in player.app.pages() {
    rows = if page is :boards { 102 } else { 24 }
    player.session.resize((80, rows))
    player.app.page = page

    // This leaves out the lines above and below the picture.
    below = match page {
      :saw => 5
      :boards => 3
      else => 2
    }

    for row in cells_of(player.frame(), player.easel.palette)[1..rows - below] {
      for cell in row {
        if cell.glyph is 'A'..='Z' | 'a'..='z' | '0'..='9' {
          expect (cell.ink - cell.quarters[0]).abs() >= 60
        }
      }
    }
  }
}

test "the pointer stays in sight however far it's moved, at any zoom and size" (
  is_bark: Bool,
  zoom: Zoom,
  extra: (u8, u8),
) {
  set_time_limit(120s)
  var player = Player((80 + extra.0 % 50, 24 + extra.1 % 16))
  _ = player.press(if is_bark { "b" } else { "e" })
  for key in ["l", "j", "h", "k"] {
    // It crosses the page in the longest steps, and then zooms in and pushes at the edge.
    screen = player.press("---{key.repeat(36)}{"+".repeat(zoom)}{key}")
    if is_bark {
      expect screen.contains("▶") and screen.contains("◀")
    } else {
      expect screen.count("+") == 2  // The other is in the list of keys.
    }
  }
}
