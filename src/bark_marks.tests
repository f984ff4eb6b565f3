import random
import extra/tui { Color, Frame }
import ./bark_page { BarkPage }
import ./clues { Spot }
import ./player { Player, end_key, home_key }
import ./screen { SeenCell, cells_of, palettes }

// The words that are written on the log at the first zoom, on a standard terminal.
fn words_on_log(edit player: Player) -> List<Text> {
  rows = cells_of(player.frame(), player.easel.palette)[2..21].map(row => {
    row[4..].map(cell => if cell.is_text { "{cell.glyph}" } else { " " }).join("")
  })

  rows.join(" ").replace("▶", " ▶ ").replace("◀", " ◀ ").words().map(word => "{word}").sorted()
}

test "marks on bare bark hide neither arrow, and don't run into each other" {
  var player = Player(palette: each(palettes))
  (keys, mark, count) = each(("h5ll5h", "5", 2), ("5,l5,l5,", "4.8", 3), ("[[[[5,,l", "4.6", 1))
  _ = player.press(keys)
  expect words_on_log(edit player) == List.filled(count, "{mark}") + ["▶", "◀"]
}

test "a clue's mark stays between the arrows, and makes way when one passes over it" {
  var player = Player()
  expect player.press("[[[[5,,").contains("▶4.6◀")
  expect player.press("l").contains("60 cm, 341°")
  expect words_on_log(edit player) == ["4.6", "▶", "◀"]
  expect player.press("h").contains("▶4.6◀")
  expect player.press("s\ryb").contains("▶ F ◀")
  _ = player.press("l")
  words = words_on_log(edit player)
  expect words.has("F") and words.has("▶") and words.has("◀") and not words.has("4.6")
}

// The text on paper of this color, in alphabetical order.
fn written_on(frame: Frame, paper: Color) -> Text {
  runs = frame.runs().flat_map(row => row.filter(run => run.style.background == paper))
  runs.map(run => "{run.text.trim()}").sorted().join("")
}

test "after the cut, a scar's letter is on blue if it was chalked, and on red if it wasn't" {
  var player = Player()
  _ = player.press("[[[[5s\ryb")
  expect written_on(player.frame(), :rgb(0x1f, 0x5f, 0xd0)) == "F"
  expect written_on(player.frame(), :rgb(0xb3, 0x26, 0x1e)) == "ACILOR"
}

// A mark or a letter, by its first cell in the picture.
data Written { text: Text, left: Int, row: Int }

fn Written.end(self) -> Int { @left + @text.size }

fn is_near(seen: Written, home: Written) -> Bool {
  seen.text == home.text and seen.left == home.left and (seen.row - home.row).abs() <= 2
}

fn overlap(one: Written, other: Written) -> Bool {
  one.row == other.row and one.left < other.end() and other.left < one.end()
}

// Whatever is on blue or red paper. Two that run together are read as one.
fn marks_in(frame: Frame) -> List<Written> {
  var found = List<Written>()
  for row, runs in frame.runs()[1..frame.rows - 2] {
    var left = 0
    for run in runs {
      if run.style.background is :rgb(0x1f, 0x5f, 0xd0) | :rgb(0xb3, 0x26, 0x1e) {
        found.push(Written { text: run.text, left, row })
      }

      left += run.text.char_count()
    }
  }

  found
}

// Where each mark or letter in view would be if it were alone, and whether it has to be shown.
fn marks_due(game: Game, scene: BarkScene) -> List<(Written, Bool)> {
  view = scene.view
  var texts = List<(Text, Spot, Bool)>()
  for mark in game.marks {
    if mark.clue is none {
      texts.push(
        (chalk.written(mark.tenths), mark.spot, mark == game.mark_at(:bark(scene.pointer)))
      )
    }
  }

  for scar in game.outside.scars {
    if game.sawn is not none {
      texts.push((" {letter(scar.branch)} ", scar.spot, true))
    } else if game.mark_at(:bark(scar.spot)) is some(mark) {
      texts.push((chalk.written(mark.tenths), scar.spot, true))
    }
  }

  texts.filter_map(((text, spot, is_needed)) => {
    Cell { column, row } = try scene.cell_of(spot)
    left = (column - text.size / 2).clamp(0, view.columns - text.size)
    if view.has_cell(Cell(column, row)) { (Written { text, left, row }, is_needed) } else { none }
  })
}

// What's on the picture, and what the chalk says should be there.
data Reading {
  game: Game,
  scene: BarkScene,
  cells: List<List<SeenCell>>,
  shown: List<Written>,
  due: List<(Written, Bool)>,
}

fn Reading.new(edit player: Player) -> Reading {
  frame = player.frame()
  (page, game) = (player.app.bark, player.app.game)
  scene = BarkScene(game.outside, page.spot, page.zoom, Frame((frame.columns, frame.rows - 3)))
  cells = copy cells_of(frame, :true_color)[1..frame.rows - 2]
  Reading { game, scene, cells, shown: marks_in(frame), due: marks_due(game, scene) }
}

fn Reading.places_of(self, glyph: Char) -> List<Written> {
  var places = List<Written>()
  for row, cells in @cells {
    for column, cell in cells {
      if cell.glyph == glyph { places.push(Written { text: " ", left: column, row }) }
    }
  }

  places
}

fn Reading.clue_name(self) -> Written? {
  at = try @game.outside.clue_at(:bark(@scene.pointer))
  name = " clue {at + 1} of {@game.outside.clues.size} "
  Written { text: name, left: @scene.view.columns - name.size, row: 0 }
}

// The middle of the scar at the pointer, if that has neither a mark nor a letter.
fn Reading.unchalked_middle(self) -> Written? {
  scar = try @game.outside.scar_at(@scene.pointer)
  Cell { column, row } = @scene.drawn_middle(scar) else panic("it's out of sight")
  if @game.sawn is not none or @game.mark_at(:bark(@scene.pointer)) is not none { return none }
  Written { text: " ", left: column, row }
}

// Other marks need a gap. The arrows, the clue's name and the scar at the pointer don't.
fn Reading.taken(self) -> List<Written> {
  @shown.map(seen => Written { ..seen, text: " {seen.text} ", left: seen.left - 1 })
    + @places_of('▶')
    + @places_of('◀')
    + [@clue_name(), @unchalked_middle()].filter_map(place => place)
}

fn Reading.expect_both_arrows(self) {
  expect @places_of('▶').size == 1 and @places_of('◀').size == 1
}

fn Reading.expect_marks_whole_and_near_their_places(self) {
  for seen in @shown { expect @due.any(((home, _)) => is_near(seen, home)) }
}

fn Reading.expect_no_mark_to_touch_other_writing(self) {
  for seen in @shown {
    for column in [seen.left - 1, seen.end()] {
      beside = @cells[seen.row].get(column) else continue
      expect not beside.is_text or beside.glyph is '▶' | '◀' | '°' | ' ' | '⠁'..='⣿'
    }
  }
}

fn Reading.expect_no_mark_on_the_unchalked_scar(self) {
  middle = @unchalked_middle() else return
  expect not @shown.any(seen => overlap(seen, middle))
}

fn Reading.expect_marks_to_move_only_if_they_must(self) {
  taken = @taken()
  for (home, _) in @due {
    expect @shown.has(home) or taken.any(other => overlap(home, other))
  }
}

// A mark is left out only if it's on bare bark, away from the pointer, and has nowhere to go.
fn Reading.expect_no_needless_omission(self) {
  taken = @taken()
  for (home, is_needed) in @due {
    if @shown.any(seen => is_near(seen, home)) { continue }
    expect not is_needed
    for row in max(home.row - 2, 0)..min(home.row + 3, @scene.view.rows) {
      expect taken.any(other => overlap(Written { ..home, row }, other))
    }
  }
}

fn expect_marks_to_be_legible(edit player: Player) {
  reading = Reading(edit player)
  reading.expect_both_arrows()
  reading.expect_marks_whole_and_near_their_places()
  reading.expect_no_mark_to_touch_other_writing()
  reading.expect_no_mark_on_the_unchalked_scar()
  reading.expect_marks_to_move_only_if_they_must()
  reading.expect_no_needless_omission()
}

test "however the bark is chalked, both arrows show, and each mark reads as it was chalked" (
  number: u32,
  seed: u32,
  extra: (u8, u8),
) {
  set_time_limit(120s)
  var player = Player((80 + extra.0 % 30, 24 + extra.1 % 6), log: number), rng = random.new(seed)
  clues = copy player.app.game.outside.clues
  for _ in 0..[10, 60, 300, 1000][rng.below(4)] {
    spot = Spot { z: rng.below(1801), bearing: rng.below(360) }
    player.app.game.chalk(:bark(spot), chalk.nudged(0.6, rng.below(48)))
  }

  for clue in clues {
    if rng.chance(0.7) {
      player.app.game.chalk(clue.middle, chalk.nudged(0.6, rng.below(48)))
    } else {
      player.app.game.rub_out(clue.middle)
    }
  }

  // It looks from on or near a clue at each zoom, before the cut and after it.
  for look in 0..8 {
    if look == 4 { player.app.game.cut(0) }
    player.app.bark = BarkPage { spot: clues[rng.below(clues.size)].spot, zoom: look % 4 }
    _ = player.press(["", "", "h", "l", "k", "lj", "hhh", home_key, end_key][rng.below(9)])
    expect_marks_to_be_legible(edit player)
  }
}
