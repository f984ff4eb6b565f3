import colors { ColorSupport }
import extra/tui { Pane }
import ./player { Player }
import ./screen { palettes }

// The numbers of a row, from left to right, on a standard terminal.
fn counts_in(screen: Str, name: Str) -> List<Int> {
  lines = screen.lines()
  at = lines.find_where(line => line.starts_with(" {name} ")) else panic("there's no such row")
  first = lines[at].words().filter_map(word => word.to_int())
  if first.size != 18 { return first }
  second = lines[at + 1].words().filter_map(word => word.to_int())
  List.filled_by(36, step => if step % 2 == 0 { first[step / 2] } else { second[step / 2] })
}

// Visits log 1's clues in order, and chalks 2.6, 3.6, 10 and so on.
const survey_of_log_1 = "e]3,,]4,,]0]2..]0]5,,]1.]1..]4]0]5]7,]2]4.]3..]2..]4..]3]2"

test "a survey of log 1 points to its best cuts, and is charted above the truth afterward" {
  var player = Player()
  before = player.press(survey_of_log_1 + "s")
  promised = counts_in(before, "chalk")
  expect before.contains("19 of 19 chalked") and not before.contains("\n true ")
  expect promised.size == 36 and promised[0] < 6
  for step, count in promised { expect count != promised.max() or 35 <= 5 * step <= 65 }

  after = player.press("llllllll\rys")
  expect after.contains("At 40° this log gives 7 panels") and counts_in(after, "chalk") == promised
  expect after.contains(
    " true  4 5 4 4 5 4 5 6 7 7 6 6 6 6 5 4 3 3 3 2 2 2 3 3 3 3 3 4 4 4 4 4 4 4 4 4"
  )

  expect player.press("e]]]]]]").contains("branch F had a reach of 4.6. You chalked 4.6.")
}

test "a true survey of log 495 is out by three at 90°, and the saw says that it can be" {
  var player = Player(log: 495)
  survey = "e]7,]4]0]2]4,]0]4,,]3..]4,]2,,]0]2..]4,,]9..]0]3.."
  screen = player.press(survey + "s" + "l".repeat(18))
  expect screen.contains("16 of 16 chalked")
  expect screen.contains("Saw at 90°: about 7 panels. Even true chalk can be out. You need six.")

  // The widest run that's underlined is from 5° to 25°.
  underlined = counts_in(screen, "chalk").map(count => if count >= 6 { "_" } else { "." }).join("")
  expect underlined.starts_with("._____.") and not underlined[6..].contains("_____")
  expect player.press("h".repeat(15) + "\rys").contains("At 15° this log gives 6 panels.")
  expect player.press("l".repeat(15)).contains("At 90° this log gives 4 panels.")
}

test "a forecast of one panel is in the singular" {
  var player = Player(log: 3)
  expect player.press("]0".repeat(16) + "s").contains("Saw at 0°: about 1 panel. Even true chalk")
}

test "u brings back the chart, and leaves the saw at its angle" {
  var player = Player()
  whole = player.press(survey_of_log_1 + "sllllllll")
  without = counts_in(player.press("e[[[[[[[[[xs"), "chalk")
  expect without[0] == 6 and without[8] == 8

  bark = player.press("u")
  expect bark.contains("clue 10 of 19") and bark.contains("19 of 19 chalked")
  expect player.app.page == :bark
    and player.app.game.mark_at(:bark(player.app.bark.spot))?.tenths == 10

  saw = player.press("s")
  counts = counts_in(saw, "chalk")
  expect saw.contains("Saw at 40°") and counts[0] == 4 and counts[8] == 7 and saw == whole
}

test "with no chalk there's no chart, and after the cut its row says so" {
  var player = Player()
  expect not player.press("s").contains("150°")
  expect player.press("b5s").contains("150°")
  expect not player.press("bxs").contains("150°")
  expect player.press("us").contains("150°")
  expect not player.press("us").contains("150°")
  expect player.press("\rys").contains(" chalk none")
}

test "each number is the sketch's count at that angle, however large" {
  var player = Player()
  counts =
    counts_in(player.press(each("5", "]0]5]7]2]4[[[[[[[[[0", survey_of_log_1) + "s"), "chalk")
  expect counts.size == 36
  for step, count in counts {
    screen = player.press(if step == 0 { "" } else { "l" })
    expect screen.count("━panel━") == count
      and screen.contains("Saw at {5 * step}°: about {count} panel")
  }
}

test "the chart follows every change to the chalk" (number: u32, changes: [u8; 5], turns: u8) {
  var player = Player((80, 7), log: number)  // This leaves little room for the slow picture.
  step = Int(turns % 36)
  player.app.saw.angle = 5 * step
  _ = player.press("]0]5s")
  for change in changes {
    keys = ["b]0", "b2", "b.........", "b,,,,,,,,,", "bx", "e[9", "bll8", "u"][change % 8]
    screen = player.press(keys + "s")
    if player.app.game.marks.is_empty() {
      expect not screen.contains("150°") and screen.contains("Chalk the scars on the bark")
      continue
    }

    counts = counts_in(screen, "chalk")
    expect counts == angles.map(angle => sawmill.panel_count(player.app.game.forecast(angle)))
    expect screen.contains("Saw at {5 * step}°: about {counts[step]} panel")
  }
}

// The style of each count, once it's been through a terminal.
fn styles_of(counts: [Int], current: Angle, palette: ColorSupport) -> List<Style> {
  var frame = Frame((80, 3)), terminal = Pane.new(80, 1, 0)
  draw(edit frame, [Row { name: "chalk", counts }], current)
  _ = terminal.push(tui.format_runs(frame.runs()[0], palette))
  terminal.row(0).flat_map(run => List.filled(run.text.bytes.count(b => b.is_digit()), run.style))
}

test "the current angle and the winning ones stand out in any colors" {
  counts = List.filled_by(36, step => Int(step % 10))
  current = each(25, 30)
  styles = styles_of(counts, current, each(palettes))
  for step, count in counts {
    expect styles[step].underline == (count >= 6) and styles[step].bold == (count >= 6)
    expect styles[step].reverse == (5 * step == current)
  }
}
