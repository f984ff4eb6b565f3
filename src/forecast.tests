// How near the forecast comes to the real cut, and what the saw says about that.
import ./chalk { Mark, forecast, whole }
import ./clues
import ./player { Player, counts_in, note_in, survey_of_log_1 }
import ./sawmill { Angle, angles, panel_count, saw }
import ./tree { Tree }
import ./trunk { nearest }
import ./yard

fn true_marks(log: Tree) -> List<Mark> {
  scars = log.branches.filter_map(branch => clues.scar_of(log.trunk, log.age(), branch))
  scars.map(scar => Mark { spot: scar.spot, tenths: whole(max(nearest(scar.reach * 10), 1)) })
}

// Saws where the forecast is best, counting the angles on each side too, as a careful player would.
fn wins_with(log: Tree, marks: [Mark]) -> Bool {
  hopes = angles.map(angle => panel_count(forecast(log.trunk, marks, angle)))
  scores = List.filled_by(36, at => hopes[(at + 35) % 36] + 2 * hopes[at] + hopes[(at + 1) % 36])
  best = scores.find_max_by(score => score) else panic("there are no angles")
  panel_count(saw(log.trunk, log.segments(), angles[best])) >= 6
}

test "reading every scar usually wins, and reading only the plain stubs often doesn't" {
  var careful = 0, hasty = 0
  for number in 0..40 {
    log = yard.buy(u32(number))
    marks = true_marks(log)
    if wins_with(log, marks) { careful += 1 }
    if wins_with(log, marks.filter(mark => mark.tenths == 10)) { hasty += 1 }
  }

  expect careful >= 36
  expect hasty <= 24
}

test "a survey of log 1 points to its best cuts, and is charted above the truth afterward" {
  var player = Player()
  before = player.press(survey_of_log_1 + "s")
  charted = counts_in(before, "chalk")
  expect before.contains("19 of 19 chalked") and not before.contains("\n true ")
  expect charted.size == 36 and charted[0] < 6
  for at, count in charted { expect count != charted.max() or 35 <= 5 * at <= 65 }

  after = player.press("llllllll\rys")
  expect after.contains("At 40° this log gives 7 panels") and counts_in(after, "chalk") == charted
  expect after.contains(
    " true  4 5 4 4 5 4 5 6 7 7 6 6 6 6 5 4 3 3 3 2 2 2 3 3 3 3 3 4 4 4 4 4 4 4 4 4"
  )

  expect player.press("e]]]]]]").contains("branch F had a reach of 4.6. You chalked 4.6.")
}

test "a true survey of log 495 is out by three at 90°, and the saw says that it can be" {
  var player = Player(log: 495)
  survey = "e]7,]4]0]2]4,]0]4,,]3..]4,]2,,]0]2..]4,,]9..]0]3.."
  screen = player.press(survey + "s" + "l".repeat(18))
  expect screen.contains("16 of 16 chalked")
  expect screen.contains("Saw at 90°: about 7 panels. Even true chalk can be out. You need six.")

  // The widest run that's underlined is from 5° to 25°.
  underlined = counts_in(screen, "chalk").map(count => if count >= 6 { "_" } else { "." }).join("")
  expect underlined.starts_with("._____.") and not underlined[6..].contains("_____")
  expect player.press("h".repeat(15) + "\rys").contains("At 15° this log gives 6 panels.")
  expect player.press("l".repeat(15)).contains("At 90° this log gives 4 panels.")
}

// Chalks every scar with its true reach, and each end's clue with the reach that the end tells.
fn surveyed(number: u32) -> Player {
  var player = Player((80, 3), log: number)
  outside = copy player.app.game.outside
  for scar in outside.scars {
    player.app.game.chalk(:bark(scar.spot), chalk.nearest_tenths(scar.reach))
  }

  for at, clue in outside.clues {
    if clue.middle is :bark(_) { continue }
    player.app.visit_clue(at)
    told = player.screen().cut(':').0.words().last() else panic("the end tells no reach")
    _ = player.press(told.last_bytes(1))
  }

  expect player.app.game.clues_chalked() == outside.clues.size
  player
}

test "the saw never gives its forecast as exact, even after a perfect survey" (
  number: u32,
  angle: Angle,
) {
  var player = surveyed(number)
  player.app.saw.angle = angle
  player.session.resize((80, 24))
  count = panel_count(player.app.game.forecast(angle))
  panels = if count == 1 { "1 panel" } else { "{count} panels" }
  expect note_in(player.press("s"))
    == "Saw at {angle}°: about {panels}. Even true chalk can be out. You need six."
}

// The position of the highest count. A tie goes to the better neighbors, and then to the first.
fn highest_in(chart: [Int]) -> Size {
  scores = List.filled_by(36, at => (chart[at], chart[(at + 35) % 36] + chart[(at + 1) % 36], -at))
  scores.find_max_by(score => score) else panic("there's no chart")
}

// The position in the middle of the widest run of underlined counts. The last is next to the first.
fn advised_in(chart: [Int]) -> Int {
  widths =
    List.filled_by(36, from => (chart[from..] + chart).find_where(count => count < 6) else 36)
  from = widths.find_max_by(width => width) else panic("there's no chart")
  (from + widths[from] / 2) % 36
}

// A full survey's chart, the panels that each angle really gives, and how a cut at the chart's
// highest count turned out.
data Outcome { chart: List<Int>, truth: List<Int>, highest_wins: Bool }

fn outcome_of(number: u32) -> Outcome {
  var game = surveyed(number).app.game
  chart = game.forecast_counts()
  game.cut(angles[highest_in(chart)])
  sawn = game.sawn else panic("it wasn't sawn")
  Outcome { chart, truth: sawn.yields, highest_wins: sawn.is_won() }
}

test "on true chalk, some underlined angles lose, but the best and the advised ones seldom do" {
  set_time_limit(120s)
  outcomes = List.filled_by(200, number => outcome_of(u32(number)))
  expect outcomes.count(outcome => outcome.highest_wins) >= 190

  var underlined = 0, losing = 0
  for outcome in outcomes {
    for at, count in outcome.chart {
      expect (count - outcome.truth[at]).abs() <= 3
      if count >= 6 { underlined += 1 }
      if count >= 6 and outcome.truth[at] < 6 { losing += 1 }
    }
  }

  expect 10 <= underlined / losing <= 14

  with_advice = outcomes.filter(outcome => outcome.chart.any(count => count >= 6))
  expect 1 <= outcomes.size - with_advice.size <= 3
  expect with_advice.count(outcome => outcome.truth[advised_in(outcome.chart)] >= 6) >= 195
}
