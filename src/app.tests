import ./chalk { Mark }
import ./clues { Spot }
import ./player { Player, has_all, note_in }
import ./sawmill { Angle, angles, panel_count }

test "from bare bark, the brackets go to the clues on each side" {
  var forward = Player(), back = Player()
  expect forward.screen().contains("90 cm, 0°") and not forward.screen().contains("clue ")
  expect has_all(forward.press("]"), ["clue 10 of 19", "98 cm, 66°"])
  expect has_all(back.press("["), ["clue 9 of 19", "80 cm, 323°"])
}

test "the brackets open a clue's page at the zoom that it had, and wrap around" {
  var player = Player()
  _ = player.press(each("", "s\ry"))
  expect has_all(player.press("e+b+++" + "]".repeat(9)), ["clue 18 of 19", "165 cm, 4°"])
  expect has_all(player.press("]"), ["clue 19 of 19", "The top, 126°", "a knot"])
  expect player.app.page == :ends and player.app.ends.zoom == 1
  expect has_all(player.press("]"), ["clue 1 of 19", " 2 cm, 47°"])
  expect player.app.page == :bark and player.app.bark.zoom == 3
  expect player.press("[").contains("clue 19 of 19")
}

test "the brackets count from a clue when the pointer is off its middle" {
  var player = Player()
  expect player.press("]" + each("+h", "+l", "j", "k")).contains("clue 10 of 19")
  (key, next) = each(("]", 11), ("[", 9))
  expect player.press(key).contains("clue {next} of 19")
}

test "clues that are as far from the butt are each visited" {
  var player = Player(log: 20)
  player.app.bark.spot = Spot { z: 1295, bearing: 180 }
  expect has_all(player.press("["), ["clue 14 of", "129 cm, 46°"])
  expect has_all(player.press("]"), ["clue 15 of", "129 cm, 302°"])
}

test "from an end's rings, the brackets count from that end and the pointer's bearing" {
  var player = Player()
  expect player.press("e]").contains("clue 1 of 19")
  expect player.press("e[").contains("clue 19 of 19")
  (bearing, key, next) = each(
    (100, "[", 18),
    (100, "]", 19),
    (126, "[", 19),
    (126, "]", 19),
    (150, "[", 19),
    (150, "]", 1),
  )
  player.app.ends.point_at(:top, player.app.game.outside.trunk.point_at(1800, bearing, 0.8))
  expect player.press(key).contains("clue {next} of 19")
}

test "the brackets do nothing at the saw" {
  var player = Player()
  _ = player.press("s]][")
  expect player.app == App { ..App(1), page: :saw }
}

test "a bracket visits every clue once before it repeats" (
  number: u32,
  start: Spot,
  is_back: Bool,
) {
  var player = Player((80, 4), log: number)  // One row of picture is quick to paint.
  player.app.bark.spot = start
  clues = copy player.app.game.outside.clues
  visited = List.filled_by(clues.size + 1, _ => {
    name = player.press(if is_back { "[" } else { "]" }).cut_text(" clue ").1 else panic("no clue")
    at = (name.cut(' ').0.to_int() else panic("it has no number")) - 1
    expect player.app.pointer()?.spot(player.app.game.outside.trunk) == clues[at].spot
    at
  })

  expect Set.of(visited[1..]).size == clues.size and visited.first() == visited.last()
}

test "until the cut, every page counts the clues that have chalk" {
  var player = Player()
  expect player.screen().contains(" 0 of 19 chalked")
  expect player.press("5").contains(" 0 of 19 chalked")
  for keys in ["]5", "6", "e", "s"] { expect player.press(keys).contains(" 1 of 19 chalked") }
  for keys in ["\ry", "b", "e", "s", "g"] { expect not player.press(keys).contains("19 chalked") }
}

test "an end's clue takes chalk, which can be nudged and rubbed out" {
  var player = Player()
  expect has_all(player.press("e[2"), ["clue 19 of 19", " 1 of 19 chalked", "x rub out"])
  expect has_all(player.press("."), ["2.2", " 1 of 19 chalked"])
  expect player.press("x").contains(" 0 of 19 chalked")
}

test "two clues in one end each take their own mark" {
  var player = Player(log: 76)
  expect has_all(player.press("e[1"), ["clue 18 of 18", "The top, 259°, reach under 1: a knot"])
  expect has_all(player.press("[7"), ["clue 17 of 18", "The top, 144°", " 2 of 18 chalked"])
}

test "a clue at the very edge of an end can be visited and chalked" {
  var player = Player(log: 9984)
  expect has_all(player.press("e[0"), [" clue ", "reach 10: a knot", " 1 of "])
}

test "the rest of an end takes no chalk, and a knot there points to its scar" {
  var player = Player(log: 3)
  _ = player.press("e5")
  player.app.ends.point_at(:butt, player.app.game.outside.trunk.point_at(0, 69, 0.55))
  screen = player.press("5")
  expect has_all(screen, ["a knot. Its branch's scar is at 4 cm, 69°.", " 0 of 16 chalked"])
  expect player.app.game.marks.is_empty() and not screen.contains("clue ")

  // Nor can the scar's mark be rubbed out from its knot.
  expect player.press("]5ex").contains(" 1 of 16 chalked")
}

// The digits between the bark's pointers.
fn mark_shown(screen: Str) -> Text {
  after = screen.cut_text("▶").1 else panic("there's no pointer")
  between = after.cut_text("◀").0.char_list()
  between.filter(glyph => glyph is '0'..='9' | '.').map(glyph => "{glyph}").join("")
}

test "a mark is nudged by 0.2, from 0.6 to 10" {
  var player = Player()
  expect has_all(player.press("[[[[.,"), ["clue 6 of 19", "55 cm, 341°", " 0 of 19 chalked"])
  expect player.app.game.marks.is_empty()
  for (keys, mark) in [("5,,", "4.6"), ("..", "5"), ("0.", "10"), (",", "9.8"), ("1,,,", "0.6")] {
    expect mark_shown(player.press(keys)) == mark
  }
}

test "a mark on bare bark is nudged where it is" {
  var player = Player()
  _ = player.press("5+++l.")
  expect player.app.game.marks is [mark] and mark.spot.z == 900 and mark.tenths == 5.2
}

test "after the cut, a scar's note has both reaches, and no key changes the chalk" {
  var player = Player()
  expect player.press("e[2b[[[[5,s\ryb").contains("branch F had a reach of 4.6. You chalked 4.8.")
  marks = copy player.app.game.marks
  for key in "3x,.e3x,.".chars {
    _ = player.press("{key}")
    expect player.app.game.marks == marks and marks.size == 2
  }
}

test "each clue keeps its own mark, and the count follows them" (number: u32, choices: List<u8>) {
  var player = Player((80, 3), log: number)
  clues = copy player.app.game.outside.clues

  // It starts at the last clue, which is the likeliest to be on an end.
  var at = clues.size - 1, guesses: List<Int?> = List.filled(clues.size, none)
  player.app.visit_clue(at)
  for choice in choices {
    key = "[]017x,.".char_list()[choice % 8]
    match key {
      '[' => at = (at + clues.size - 1) % clues.size
      ']' => at = (at + 1) % clues.size
      '0' => guesses[at] = 100
      '1' => guesses[at] = 10
      '7' => guesses[at] = 70
      ',' => guesses[at] = guesses[at].map(guess => max(guess - 2, 6))
      '.' => guesses[at] = guesses[at].map(guess => min(guess + 2, 100))
      else => guesses[at] = none
    }

    chalked = guesses.count(guess => guess is not none)
    expect player.press("{key}").contains(" {chalked} of {clues.size} chalked")
    expect clues.map(clue => player.app.game.mark_at(clue.middle)?.tenths.units) == guesses
  }

  expect player.press("5]".repeat(clues.size)).contains(" {clues.size} of {clues.size} chalked")
}

const nothing_to_undo = "Nothing to undo."

test "on a fresh log, u says that there's nothing to undo" {
  var player = Player()
  expect note_in(player.press("u")) == nothing_to_undo
  expect player.app.pointer() == :bark(Spot { z: 900, bearing: 0 })
  expect note_in(player.press("]")).starts_with("98 cm, 66°: a live branch")
}

test "every page says so in place of its note until the next key, even one that does nothing" {
  var player = Player()
  before = player.press(each("b", "e", "s", "s\ry ", "s\rygl"))
  during = player.press("u")
  expect note_in(during) == nothing_to_undo
  for at, line in before.lines() { expect at == 22 or during.lines()[at] == line }
  expect player.wait(200ms) == during and player.press("u") == during
  expect player.press("z") == before
}

test "after the cut there's nothing to undo, on any page" {
  var player = Player()
  _ = player.press("e[2b[[[[5,s\ry " + each("b", "e", "s", "o", "gl"))
  before = copy player.app
  expect note_in(player.press("u")) == nothing_to_undo
  expect player.app == App { ..before, notice: :nothing_to_undo }
}

test "the boards go on unrolling behind the message" {
  var player = Player()
  _ = player.press("5s\ryu")
  screen = player.wait(7s)
  expect screen.contains("Board 8") and note_in(screen) == nothing_to_undo
}

test "the next log starts with nothing to undo, and has steps of its own" {
  var player = Player()
  screen = player.press("5s\rynu")
  expect screen.contains("Log 2") and note_in(screen) == nothing_to_undo
  expect note_in(player.press("5u")) != nothing_to_undo and player.app == App(2)
}

test "u takes back a stray digit, and then each key that fitted the mark" {
  var player = Player()
  expect mark_shown(player.press("[[[[5,,")) == "4.6" and mark_shown(player.press("9")) == "9"
  for mark in ["4.6", "4.8", "5", ""] { expect mark_shown(player.press("u")) == mark }
  expect has_all(player.screen(), ["clue 6 of 19", " 0 of 19 chalked"])
  expect note_in(player.screen()) != nothing_to_undo
    and note_in(player.press("u")) == nothing_to_undo
}

test "u passes over looking around, and keys that changed nothing" {
  var player = Player()
  expect mark_shown(player.press("[[[[5]]]]0.0")) == "10"
  expect player.press("]x,").contains("clue 11 of 19")
  screen = player.press("u")
  expect has_all(screen, ["clue 10 of 19", " 1 of 19 chalked"]) and mark_shown(screen) == ""
  expect mark_shown(player.press("[[[[")) == "5" and player.screen().contains("clue 6 of 19")
}

test "u opens the page where the step was taken, and leaves the zooms" {
  var player = Player()
  expect player.press("e[2.\x7fb++").contains(" 0 of 19 chalked")
  expect has_all(player.press("u"), ["clue 19 of 19", "The top", "2.2", " 1 of 19 chalked"])
  expect player.app.page == :ends and player.app.ends.zoom == 0
  expect player.press("b").contains("90 cm, 0°") and player.app.bark.zoom == 2
}

test "u brings back a mark on bare bark that another replaced" {
  var player = Player()
  _ = player.press("5+++l7]")
  expect player.app.game.marks is [moved] and moved.spot.z == 910 and moved.tenths == 7
  expect player.press("u").contains("91 cm, 0°")
  expect player.app.game.marks is [mark] and mark.spot.z == 900 and mark.tenths == 5
  expect player.press("u").contains("90 cm, 0°") and player.app.game.marks.is_empty()
}

test "a step that was taken back never returns" {
  var player = Player()
  expect mark_shown(player.press("[[[[5,,u")) == "4.8" and mark_shown(player.press("3")) == "3"
  for mark in ["4.8", "5", "", ""] { expect mark_shown(player.press("u")) == mark }
}

test "u does nothing while the help is open" {
  var player = Player()
  expect player.press("[[[[5?") == player.press("u")
  expect mark_shown(player.press("\r")) == "5" and mark_shown(player.press("u")) == ""
}

// What a player would have to remember of a step, in order to take it back by hand.
data Recalled { page: Page, pointer: Place?, marks: List<Mark> }

fn in_order(marks: [Mark]) -> List<Mark> {
  marks.sorted_by(mark => (mark.spot, mark.clue is none, mark.clue else 0))
}

test "u takes back each key that changed a mark, latest first, and nothing else" (
  number: u32,
  choices: List<u8>,
) {
  var player = Player((80, 3), log: number), steps = List<Recalled>()
  keys = "u0[5.]e,xl+b\x7f1hk-s\tu".char_list()
  played = "5l5e[0" + choices.map(choice => "{keys[choice % keys.size]}").join("")
  for key in (played + "u".repeat(played.size)).chars {
    before = copy player.app
    _ = player.press("{key}")
    after = copy player.app
    if key != 'u' {
      if in_order(after.game.marks) != in_order(before.game.marks) {
        steps.push(Recalled {
          page: before.page,
          pointer: before.pointer(),
          marks: before.game.marks,
        })
      }
    } else if steps.pop() is some(step) {
      expect Recalled { page: after.page, pointer: after.pointer(), marks: after.game.marks }
        == step
      expect (after.bark.zoom, after.ends.zoom) == (before.bark.zoom, before.ends.zoom)
      expect after.saw == before.saw
      expect if step.page is :bark { after.ends == before.ends } else { after.bark == before.bark }
    } else {
      expect after == App { ..before, notice: :nothing_to_undo }
    }
  }

  expect steps.is_empty() and player.app.game.marks.is_empty()
}

// Chalks every scar with its true reach, and each end's clue with the reach that the end tells.
fn surveyed(number: u32) -> Player {
  var player = Player((80, 3), log: number)
  outside = copy player.app.game.outside
  for scar in outside.scars {
    player.app.game.chalk(:bark(scar.spot), chalk.nearest_tenths(scar.reach))
  }

  for at, clue in outside.clues {
    if clue.middle is :bark(_) { continue }
    player.app.visit_clue(at)
    told = player.screen().cut(':').0.words().last() else panic("the end tells no reach")
    _ = player.press(told.last_bytes(1))
  }

  expect player.app.game.clues_chalked() == outside.clues.size
  player
}

test "a careful survey wins at least 190 of the first 200 logs" {
  set_time_limit(120s)
  var wins = 0
  for number in 0..200 {
    var player = surveyed(u32(number))
    chart = player.app.game.promised_yields()
    scores =
      List.filled_by(36, at => (chart[at], chart[(at + 35) % 36] + chart[(at + 1) % 36], -at))
    player.app.game.cut(angles[scores.find_max_by(score => score) else panic("there's no chart")])
    if player.app.sawn().is_won() { wins += 1 }
  }

  expect wins >= 190
}

test "the saw never gives its forecast as exact, even after a perfect survey" (
  number: u32,
  angle: Angle,
) {
  var player = surveyed(number)
  player.app.saw.angle = angle
  player.session.resize((80, 24))
  count = panel_count(player.app.game.forecast(angle))
  panels = if count == 1 { "1 panel" } else { "{count} panels" }
  expect note_in(player.press("s"))
    == "Saw at {angle}°: about {panels}. Even true chalk can be out. You need six."
}

// The step in the middle of the widest run of underlined counts. The last is next to the first.
fn advised_step(chart: [Int]) -> Int {
  widths =
    List.filled_by(36, from => (chart[from..] + chart).find_where(count => count < 6) else 36)
  from = widths.find_max_by(width => width) else panic("there's no chart")
  (from + widths[from] / 2) % 36
}

test "on true chalk, one underlined angle in twelve or so loses, but the advice seldom does" {
  set_time_limit(120s)
  var underlined = 0, losing = 0, logs_with_none = 0, advised_wins = 0
  for number in 0..200 {
    var game = surveyed(u32(number)).app.game
    chart = game.promised_yields()
    game.cut(0)
    truth = game.sawn?.yields else panic("it wasn't sawn")
    for step, count in chart {
      expect (count - truth[step]).abs() <= 3
      if count >= 6 { underlined += 1 }
      if count >= 6 and truth[step] < 6 { losing += 1 }
    }

    if chart.all(count => count < 6) {
      logs_with_none += 1
    } else if truth[advised_step(chart)] >= 6 {
      advised_wins += 1
    }
  }

  expect 10 <= underlined / losing <= 14 and 1 <= logs_with_none <= 3 and advised_wins >= 195
}

test "Ctrl-H rubs out on the ends and on the bark, and doesn't move the pointer" {
  var on_end = Player(), on_bark = Player()
  expect on_end.press("e[2").contains(" 1 of 19 chalked")
  expect on_end.press("\x08").contains(" 0 of 19 chalked")
  expect on_end.press("u").contains(" 1 of 19 chalked") and on_end.app.game.marks[0].tenths == 2

  expect on_bark.press("5\x08").contains("90 cm, 0°") and on_bark.app.game.marks.is_empty()
  expect on_bark.press("5h").contains("85 cm, 0°") and on_bark.app.game.marks.size == 1
}

// A key, and then each other way that terminals send it or the key that stands for it.
const spellings: List<List<Text>> = [
  ["x", "\x7f", "\x08"],
  ["h", "\x1b[D", "\x1bOD"],
  ["l", "\x1b[C", "\x1bOC"],
  ["k", "\x1b[A", "\x1bOA"],
  ["j", "\x1b[B", "\x1bOB"],
  ["\x1b[H", "\x1bOH", "\x1b[1~", "\x1b[7~"],
  ["\x1b[F", "\x1bOF", "\x1b[4~", "\x1b[8~"],
]

test "a key does the same however the terminal sends it" (number: u32, choices: List<u8>) {
  keys = "5[]e0bs\ru?".char_list()
  played = "5" + choices.map(choice => "{keys[choice % keys.size]}").join("")
  var player = Player((80, 3), log: number)
  _ = player.press(played)
  before = copy player.app
  for ways in spellings {
    results = ways.map(way => {
      player.app = before
      _ = player.press(way)
      copy player.app
    })

    expect results.all(result => result == results[0])
  }
}
