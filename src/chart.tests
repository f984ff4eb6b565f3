import colors { ColorSupport }
import extra/tui { Pane }
import ./player { Player, counts_in, survey_of_log_1 }
import ./screen { palettes }

test "a forecast of one panel is in the singular" {
  var player = Player(log: 3)
  expect player.press("]0".repeat(16) + "s").contains("Saw at 0°: about 1 panel. Even true chalk")
}

test "with no chalk there's no chart, and after the cut its row says so" {
  var player = Player()
  expect not player.press("s").contains("150°")
  expect player.press("b5s").contains("150°")
  expect not player.press("bxs").contains("150°")
  expect player.press("us").contains("150°")
  expect not player.press("us").contains("150°")
  expect player.press("\rys").contains(" chalk none")
}

test "each number is the sketch's count at that angle, however large" {
  var player = Player()
  counts =
    counts_in(player.press(each("5", "]0]5]7]2]4[[[[[[[[[0", survey_of_log_1) + "s"), "chalk")
  expect counts.size == 36
  for at, count in counts {
    screen = player.press(if at == 0 { "" } else { "l" })
    expect screen.count("━panel━") == count
      and screen.contains("Saw at {5 * at}°: about {count} panel")
  }
}

test "the chart follows every change to the chalk" (number: u32, changes: [u8; 5], turns: u8) {
  var player = Player((80, 7), log: number)  // This leaves little room for the slow picture.
  at = Int(turns % 36)
  player.app.saw.angle = 5 * at
  _ = player.press("]0]5s")
  for change in changes {
    keys = ["b]0", "b2", "b.........", "b,,,,,,,,,", "bx", "e[9", "bll8", "u"][change % 8]
    screen = player.press(keys + "s")
    if player.app.game.marks.is_empty() {
      expect not screen.contains("150°") and screen.contains("Chalk the scars on the bark")
      continue
    }

    counts = counts_in(screen, "chalk")
    expect counts == angles.map(angle => sawmill.panel_count(player.app.game.forecast(angle)))
    expect screen.contains("Saw at {5 * at}°: about {counts[at]} panel")
  }
}

// The style of each count, once it's been through a terminal.
fn styles_of(counts: [Int], current: Angle, palette: ColorSupport) -> List<Style> {
  var frame = Frame((80, 3)), terminal = Pane.new(80, 1, 0)
  draw(edit frame, [Row { name: "chalk", counts }], current)
  _ = terminal.push(tui.format_runs(frame.runs()[0], palette))
  terminal.row(0).flat_map(run => List.filled(run.text.bytes.count(b => b.is_digit()), run.style))
}

test "the current angle and the winning ones stand out in any colors" {
  counts = List.filled_by(36, at => Int(at % 10))
  current = each(25, 30)
  styles = styles_of(counts, current, each(palettes))
  for at, count in counts {
    expect styles[at].underline == (count >= 6) and styles[at].bold == (count >= 6)
    expect styles[at].reverse == (5 * at == current)
  }
}
