import ./player { Player, left, right }
import ./sawmill { Angle }
import ./sawn_logs { knots_in_wood, sawn_log }
import ./screen { Screen, palettes }
import ./yard

test "a branch ends with its own letter at its tip" (number: u32, bearing: Bearing, pick: u8) {
  grown = yard.buy(number)
  index = pick % grown.branches.size
  chosen = grown.branches[index]
  page = GrowthPage { year: grown.age() - 1, bearing }
  seen = Screen(page.picture(Tree { ..grown, branches: [chosen] }, Frame((80, 21))), :true_color)

  expect seen.cell_at(tip_seen_from(bearing, chosen))?.glyph == Char('A' + u8(index))
}

test "two branches that end in the same cell both keep their letters" {
  grown = yard.buy(219)
  page = GrowthPage { year: grown.age() - 1 }
  seen = Screen(page.picture(grown, Frame((80, 21))), :true_color)
  letters = seen.rows.sum(row => row.count(cell => cell.is_text))
  expect letters == grown.branches.size
}

fn tip_seen_from(bearing: Int, branch: Branch) -> Point {
  vec2(F64(branch.tip().z), branch.tip().center().dot(direction(bearing + 90)))
}

// The side from which two of these branches seem to end closest together.
fn most_crowded_side(branches: [Branch]) -> Bearing {
  sides = List.filled_by(36, step => step * 10)
  sides.min_by(side => {
    tips = branches.map(branch => tip_seen_from(side, branch))
    List.filled_by(tips.size - 1, at => (tips[at + 1] - tips[at]).length()).min() else 0
  }) else panic("there are no sides")
}

test "every buried branch is lettered by its tip, even from the most crowded side" (number: u32) {
  grown = yard.buy(number)
  buried = grown.branches.filter(branch => branch.end_year() < grown.age())
  page = GrowthPage { year: grown.age() - 1, bearing: most_crowded_side(buried) }
  seen = Screen(page.picture(grown, Frame((80, 21))), :true_color)
  for branch in buried { seen.expect_letter_by(branch.tip(), page.bearing) }
}

// All the writing on the picture, in alphabetical order.
fn letters_on(page: GrowthPage, grown: Tree) -> Text {
  seen = Screen(page.picture(grown, Frame((80, 21))), :true_color)
  written = seen.rows.flat_map(row => row.filter(cell => cell.is_text))
  written.map(cell => "{cell.glyph}").sorted().join("")
}

test "log 1's replay letters C, E and J from their first years, and G once it's buried" {
  (year, letters) = each((1, "CE"), (2, "CEJ"), (6, "CEJ"), (7, "CEGJ"))
  expect letters_on(GrowthPage { year: year - 1 }, yard.buy(1)) == letters
}

test "log 1's last year has each letter once, from every side" {
  grown = yard.buy(1)
  for bearing in 0..360 by 10 {
    expect letters_on(GrowthPage { year: 50, bearing }, grown) == "ABCDEFGHIJKLMNOPQRS"
  }
}

// A branch's letter is there once, in the row of this piece of it and within two columns.
fn Screen.expect_letter_by(self, piece: Segment, bearing: Bearing) {
  places = @places_of(Char('A' + u8(piece.branch)))
  expect places.size == 1
  offset = places[0] - vec2(F64(piece.z), piece.center().dot(direction(bearing + 90)))
  expect offset.x.abs() <= 2.51 * @view.scale and offset.y.abs() <= 1.01 * @view.scale
}

test "every letter on the boards is on the same branch in the replay's last year" (
  number: u32,
  angle: Angle,
  side: Bearing,
  pick: u8,
) {
  sawn = sawn_log(number, angle)
  on_boards = Set.of(sawn.boards.flat_map(knots_in_wood).map(knot => knot.branch))
  for bearing in [side, most_crowded_side(sawn.tree.branches)] {
    page = GrowthPage { year: sawn.tree.age() - 1, bearing }
    seen = Screen(page.picture(sawn.tree, Frame((80, 21))), palettes[pick % 4])
    for index in on_boards {
      seen.expect_letter_by(sawn.tree.branches[index].tip(), bearing)
    }
  }
}

test "in any year, the letters are on the branches that are buried and those that never will be" (
  number: u32,
  bearing: Bearing,
  pick: u8,
  extra: (u8, u8),
) {
  grown = yard.buy(number)
  year = pick % grown.age()
  frame = Frame((80 + extra.0 % 50, 21 + extra.1 % 20))
  seen = Screen(GrowthPage { year, bearing }.picture(grown, frame), :true_color)
  for index, branch in grown.branches {
    years_grown = year + 1 - branch.first_year
    reaches_bark = branch.first_year + branch.segments.size == grown.age()
    if years_grown > branch.segments.size {
      seen.expect_letter_by(branch.tip(), bearing)
    } else if reaches_bark and years_grown > 0 {
      seen.expect_letter_by(branch.segments[years_grown - 1], bearing)
    } else {
      expect seen.places_of(Char('A' + u8(index))).is_empty()
    }
  }
}

test "the replay runs through the years, and an arrow stops it" {
  var player = Player()
  expect player.press("s\ryg").contains("Year 1 of")
    and player.screen().contains("0 dead, 0 buried")
  expect player.wait(400ms).contains("Year 3 of")
  expect player.press(left).contains("Year 2 of") and player.wait(400ms).contains("Year 2 of")

  age = player.app.game.outside.rings.size
  last = player.press(right.repeat(age))
  expect last.contains("Year {age} of {age}") and not last.contains(" 0 buried")
  expect player.press(" ").contains("Year 1 of")
}
