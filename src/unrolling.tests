// The boards as they unroll after the cut, the count of doors and the verdict.
import ./player { Player, page_down, right, up }
import ./sawmill { Angle }
import ./sawn_logs { sawn_log }

test "the boards unroll to the last one, and then the verdict comes" {
  var player = Player()
  first = player.press("s{right}\ry")
  expect first.contains("Board 1") and not first.contains("kitchen")
  last = player.wait(7s)
  expect last.contains("Board 8") and last.contains("5 of 6 doors")
  expect last.contains("curtains. A cut at 40° would have given 7.")
  expect player.press(up) != last
}

test "Page Down scrolls on by a board" {
  var player = Player()
  for (keys, titles) in [("s\ry ", [1, 2]), ("{page_down}", [2, 3])] {
    screen = player.press(keys)
    for title in 1..=8 { expect screen.contains("Board {title}") == titles.has(title) }
  }
}

// Each count of doors that's shown in turn, from the cut until the verdict.
fn counts_while_unrolling(size: (Int, Int), number: u32, angle: Angle) -> List<Text> {
  var player = Player(size, log: number), counts = List<Text>()
  player.app.saw.angle = angle
  var screen = player.press("s\ry")
  loop {
    tally = screen.lines().first_where(line => line.contains("of 6")) else panic("there's no count")
    counts.push(tally.replace("■", "").replace("□", "").trim())
    if screen.contains("kitchen") { break }
    screen = player.wait(50ms)
  }

  counts.dedup()
  counts
}

test "the doors are counted from board 1 down as the boards unroll" {
  expect counts_while_unrolling((80, 24), 1, 40)
    == ["0 of 6 doors", "3 of 6 doors", "5 of 6 doors", "6 of 6 doors, and 1 to spare"]
}

test "the count of doors is always that of the boards unrolled so far" (number: u32, angle: Angle) {
  var panels = 0, counts: List<Text> = ["0 of 6 doors"]
  for board in sawn_log(number, angle).boards.sorted_by(each => -each.through.to) {
    if board.panels.is_empty() { continue }
    panels += board.panels.size
    counts.push(
      if panels <= 6 { "{panels} of 6 doors" } else { "6 of 6 doors, and {panels - 6} to spare" }
    )
  }

  // Four rows leave no room for the picture, which is slow to paint.
  expect counts_while_unrolling((50, 4), number, angle) == counts
}

test "a good cut outlines six doors" {
  var player = Player((80, 100))
  screen = player.press("s{right.repeat(8)}\ry ")
  expect screen.contains("6 of 6 doors") and screen.contains("no sawyer could have done better")
  expect screen.count("┏") == 7 and screen.contains("and 1 to spare")
  for door in 1..=6 { expect screen.count(" door {door} ") == 1 }
  expect player.press("f").contains("Board 1, underside")
}

test "a cut that just makes six doors wins, and is told of a better one" {
  var player = Player()
  screen = player.press("s{right.repeat(7)}\ry ")
  expect screen.contains("6 of 6 doors") and not screen.contains("to spare")
  expect screen.contains("The kitchen gets its doors. A cut at 40° would have given 7.")
}

test "rounding to the millimeter can win a cut, or lose one" {
  var lucky = Player(log: 6), unlucky = Player(log: 12)
  won = lucky.press("s{right.repeat(8)}\ry ")
  expect won.contains("6 of 6 doors") and not won.contains("to spare")
  expect won.contains("The kitchen gets its doors")
  lost = unlucky.press("s{right}\ry ")
  expect lost.contains("5 of 6 doors") and lost.contains("curtains")
}
