import random
import vectors { vec2 }
import ./branch { Branch }
import ./cells { Cell }
import ./outside { Outside }
import ./player { Player, end_key, home_key, page_down, page_up }
import ./screen { Screen, cells_of, palettes }
import ./trunk { Point, Trunk, direction, nearest }

fn BarkPage.scene(self, outside: Outside, frame: Frame) -> BarkScene {
  BarkScene(outside, @spot, @zoom, frame)
}

test "the longest steps can land on every scar" (number: u32) {
  outside = Game(number).outside
  (stride, roll) = steps(0)
  for scar in outside.scars {
    spot = Spot {
      z: (scar.spot.z + stride / 2) / stride * stride,
      bearing: (scar.spot.bearing + roll / 2) / roll * roll % 360,
    }

    expect outside.scar_at(spot) == scar
  }
}

test "Page Up and Page Down roll the log a quarter turn, and Home and End go to its ends" {
  var player = Player()
  expect player.press(page_up).contains("90 cm, 90°")
  expect player.press(page_down + page_down).contains("90 cm, 270°")
  expect player.press(home_key).contains(" 0 cm, 270°")
  expect player.press(end_key).contains("180 cm, 270°")
}

test "the far end of a wide scar isn't called smooth bark" {
  game = Game(1)
  scar = game.outside.scars.max_by(each => each.half_width()) else panic("there are no scars")
  turn = nearest((0.95 * scar.half_width() / 210).to_degrees())
  page = BarkPage { spot: Spot { ..scar.spot, bearing: (scar.spot.bearing + turn) % 360 } }
  expect scar.half_width() > 55 and page.note(game).contains("scar")
}

fn BarkPage.seen(self, game: Game, palette: ColorSupport) -> Screen {
  Screen(@picture(game, Frame((80, 21)), palette), palette)
}

test "a scar's chalk and its branch's letter stay on it as the log rolls" (
  number: u32,
  pick: u8,
  palette: ColorSupport,
) {
  var game = Game(number)
  scar = game.outside.scars[pick % game.outside.scars.size]
  page = BarkPage { spot: Spot { ..scar.spot, bearing: (scar.spot.bearing + 20) % 360 }, zoom: 2 }
  place = vec2(F64(scar.spot.z), game.outside.trunk.radius_at(F64(scar.spot.z)) * direction(-20).y)

  game.chalk(:bark(scar.spot), 7)
  expect page.seen(game, palette).cell_at(place)?.glyph == '7'

  game.cut(0)
  expect page.seen(game, palette).cell_at(place)?.glyph == Char('A' + u8(scar.branch))
}

fn extent(values: [F64]) -> F64 {
  (values.max() else panic("there are no dots")) - (values.min() else panic("there are no dots"))
}

test "a chalk oval is as wide as its scar, and as tall as the guess makes it" {
  var game = Game(1)
  page = BarkPage { spot: game.outside.clues[5].spot, zoom: each(2, 3) }
  (tenths, height) = each((3, 120.0), (5, 72.0), (10, 36.0))
  game.chalk(:bark(page.spot), chalk.whole(tenths))
  seen = page.seen(game, each(palettes))

  // Dots are half a column apart, and the log curves away from the eye.
  radius = game.outside.trunk.radius_at(F64(page.spot.z))
  in_view = 2 * radius * (height / 2 / radius).sin()
  expect (extent(seen.dots().map(dot => dot.x)) - 36).abs() <= seen.view.scale / 2
  expect (extent(seen.dots().map(dot => dot.y)) - in_view).abs() <= seen.view.scale / 2
}

test "only a chalked scar has an oval, and only at the two closest zooms" {
  var game = Game(1)
  page = BarkPage { spot: game.outside.clues[5].spot, zoom: each(0..4) }
  game.chalk(:bark(Spot { ..page.spot, z: page.spot.z + 60 }), 5)
  expect page.seen(game, :true_color).dots().is_empty()
  game.chalk(:bark(page.spot), 5)
  expect page.seen(game, :true_color).dots().is_empty() == (page.zoom < 2)
}

test "the right guess lies on the rim and stands out from it, however the log is rolled" {
  var game = Game(1)
  scar = game.outside.scar_at(game.outside.clues[5].spot) else panic("it isn't a scar")
  spot = Spot { ..scar.spot, bearing: scar.spot.bearing - each(0, 14) }
  (page, palette) = (BarkPage { spot, zoom: each(2, 3) }, each(palettes))
  expect page.seen(game, palette).dots().is_empty()
  game.chalk(:bark(scar.spot), 4.6)
  seen = page.seen(game, palette)
  expect seen.dots().size >= 50
  for dot in seen.dots() {
    trunk = game.outside.trunk
    bearing = F64(spot.bearing) + (dot.y / trunk.radius_at(dot.x)).asin().to_degrees()
    expect scar.covers(trunk, dot.x, bearing, margin: seen.view.scale / 2)
    expect not scar.covers(trunk, dot.x, bearing, margin: -seen.view.scale / 2)
    expect seen.cell_at(dot) is some(cell) and (cell.ink - cell.quarters[0]).abs() >= 60
  }
}

test "a thin scar shows through an oval that covers it, in any colors" {
  var game = Game(1)
  (page, palette) = (BarkPage { spot: game.outside.clues[6].spot, zoom: 2 }, each(palettes))
  game.chalk(:bark(page.spot), 0.8)
  seen = page.seen(game, palette)
  on_scar = seen.cell_at(vec2(F64(page.spot.z) + 8, 15.0)) else panic("it's off the screen")
  beyond = seen.cell_at(vec2(F64(page.spot.z) + 3, 100.0)) else panic("it's off the screen")
  expect on_scar.glyph is '⠁'..='⣿' and beyond.glyph is '⠁'..='⣿'
  expect (on_scar.quarters[0] - beyond.quarters[0]).abs() >= 12
}

test "an oval on the far side of the log doesn't show through it" {
  var game = Game(1)
  spot = game.outside.clues[5].spot
  game.chalk(:bark(spot), 3)
  page = BarkPage { spot: Spot { ..spot, bearing: spot.bearing - 180 }, zoom: 2 }
  expect page.seen(game, :true_color).dots().is_empty()
}

// The words that are written on the log at the first zoom, on a standard terminal.
fn words_on_log(edit player: Player) -> List<Text> {
  rows = cells_of(player.frame(), player.easel.palette)[2..21].map(row => {
    row[4..].map(cell => if cell.is_text { "{cell.glyph}" } else { " " }).join("")
  })

  rows.join(" ").replace("▶", " ▶ ").replace("◀", " ◀ ").words().map(word => "{word}").sorted()
}

test "marks on bare bark hide neither arrow, and don't run into each other" {
  var player = Player(palette: each(palettes))
  (keys, mark, count) = each(("h5ll5h", "5", 2), ("5,l5,l5,", "4.8", 3), ("[[[[5,,l", "4.6", 1))
  _ = player.press(keys)
  expect words_on_log(edit player) == List.filled(count, "{mark}") + ["▶", "◀"]
}

test "a clue's mark stays between the arrows, and makes way when one passes over it" {
  var player = Player()
  expect player.press("[[[[5,,").contains("▶4.6◀")
  expect player.press("l").contains("60 cm, 341°")
  expect words_on_log(edit player) == ["4.6", "▶", "◀"]
  expect player.press("h").contains("▶4.6◀")
  expect player.press("s\ryb").contains("▶ F ◀")
  _ = player.press("l")
  words = words_on_log(edit player)
  expect words.has("F") and words.has("▶") and words.has("◀") and not words.has("4.6")
}

// The text on paper of this color, in alphabetical order.
fn written_on(frame: Frame, paper: tui.Color) -> Text {
  runs = frame.runs().flat_map(row => row.filter(run => run.style.background == paper))
  runs.map(run => "{run.text.trim()}").sorted().join("")
}

test "after the cut, a scar's letter is on blue if it was chalked, and on red if it wasn't" {
  var player = Player()
  _ = player.press("[[[[5s\ryb")
  expect written_on(player.frame(), :rgb(0x1f, 0x5f, 0xd0)) == "F"
  expect written_on(player.frame(), :rgb(0xb3, 0x26, 0x1e)) == "ACILOR"
}

// A mark or a letter, by its first cell in the picture.
data Written { text: Text, left: Int, row: Int }

fn Written.end(self) -> Int { @left + @text.size }

// Whatever is on blue or red paper. Two that run together are read as one.
fn marks_in(frame: Frame) -> List<Written> {
  var found = List<Written>()
  for row, runs in frame.runs()[1..frame.rows - 2] {
    var left = 0
    for run in runs {
      if run.style.background is :rgb(0x1f, 0x5f, 0xd0) | :rgb(0xb3, 0x26, 0x1e) {
        found.push(Written { text: run.text, left, row })
      }

      left += run.text.char_count()
    }
  }

  found
}

// Where each mark or letter in view would be if it were alone, and whether it has to be shown.
fn marks_due(page: BarkPage, game: Game, scene: BarkScene) -> List<(Written, Bool)> {
  view = scene.view
  var texts = List<(Text, Spot, Bool)>()
  for mark in game.marks {
    if mark.clue is none {
      texts.push((chalk.written(mark.tenths), mark.spot, mark == game.mark_at(:bark(page.spot))))
    }
  }

  for scar in game.outside.scars {
    if game.sawn is not none {
      texts.push((" {letter(scar.branch)} ", scar.spot, true))
    } else if game.mark_at(:bark(scar.spot)) is some(mark) {
      texts.push((chalk.written(mark.tenths), scar.spot, true))
    }
  }

  texts.filter_map(((text, spot, is_needed)) => {
    Cell { column, row } = try scene.cell_of(spot)
    left = (column - text.size / 2).clamp(0, view.columns - text.size)
    if view.has_cell(Cell(column, row)) { (Written { text, left, row }, is_needed) } else { none }
  })
}

// Reads the screen, and holds it against the chalk.
fn expect_marks_to_be_legible(edit player: Player) {
  frame = player.frame()
  (page, game) = (player.app.bark, player.app.game)
  scene = page.scene(game.outside, Frame((frame.columns, frame.rows - 3)))
  view = scene.view
  cells = cells_of(frame, :true_color)[1..]
  (shown, due) = (marks_in(frame), marks_due(page, game, scene))
  expect frame.text().count("▶") == 1 and frame.text().count("◀") == 1

  // Each is whole, is within two rows of its place, and runs into no other writing.
  for seen in shown {
    expect due.any(((home, _)) => is_near(seen, home))
    for column in [seen.left - 1, seen.end()] {
      beside = cells[seen.row].get(column) else continue
      expect not beside.is_text or beside.glyph is '▶' | '◀' | '°' | ' ' | '⠁'..='⣿'
    }
  }

  // Other marks need a gap. The arrows, the clue's name and the scar at the pointer don't.
  var taken = shown.map(seen => Written { ..seen, text: " {seen.text} ", left: seen.left - 1 })
  for row in 0..view.rows {
    for column, cell in cells[row] {
      if cell.glyph is '▶' | '◀' { taken.push(Written { text: " ", left: column, row }) }
    }
  }

  if game.outside.scar_at(page.spot) is some(scar) {
    name = " clue {scar_number(game, scar)} of {game.outside.clues.size} "
    taken.push(Written { text: name, left: view.columns - name.size, row: 0 })
    Cell { column, row } = scene.drawn_middle(scar) else panic("it's out of sight")
    if game.sawn is none and game.mark_at(:bark(page.spot)) is none {
      middle = Written { text: " ", left: column, row }
      expect not shown.any(seen => overlap(seen, middle))
      taken.push(middle)
    }
  }

  // One moves only if it has to, and is left out only if it's on bare bark and has nowhere to go.
  for (home, is_needed) in due {
    if shown.has(home) { continue }
    expect taken.any(other => overlap(home, other))
    if shown.any(seen => is_near(seen, home)) { continue }
    expect not is_needed
    for row in max(home.row - 2, 0)..min(home.row + 3, view.rows) {
      expect taken.any(other => overlap(Written { ..home, row }, other))
    }
  }
}

fn scar_number(game: Game, scar: Scar) -> Int {
  1 + (game.outside.clue_at(:bark(scar.spot)) else panic("it isn't a clue"))
}

fn is_near(seen: Written, home: Written) -> Bool {
  seen.text == home.text and seen.left == home.left and (seen.row - home.row).abs() <= 2
}

fn overlap(one: Written, other: Written) -> Bool {
  one.row == other.row and one.left < other.end() and other.left < one.end()
}

test "however the bark is chalked, both arrows show, and each mark reads as it was chalked" (
  number: u32,
  seed: u32,
  extra: (u8, u8),
) {
  set_time_limit(120s)
  var player = Player((80 + extra.0 % 30, 24 + extra.1 % 6), log: number), rng = random.new(seed)
  clues = copy player.app.game.outside.clues
  for _ in 0..[10, 60, 300, 1000][rng.below(4)] {
    spot = Spot { z: rng.below(1801), bearing: rng.below(360) }
    player.app.game.chalk(:bark(spot), chalk.nudged(0.6, rng.below(48)))
  }

  for clue in clues {
    if rng.chance(0.7) {
      player.app.game.chalk(clue.middle, chalk.nudged(0.6, rng.below(48)))
    } else {
      player.app.game.rub_out(clue.middle)
    }
  }

  // It looks from on or near a clue at each zoom, before the cut and after it.
  for look in 0..8 {
    if look == 4 { player.app.game.cut(0) }
    player.app.bark = BarkPage { spot: clues[rng.below(clues.size)].spot, zoom: look % 4 }
    _ = player.press(["", "", "h", "l", "k", "lj", "hhh", home_key, end_key][rng.below(9)])
    expect_marks_to_be_legible(edit player)
  }
}
