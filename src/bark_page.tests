import vectors { vec2 }
import ./player { Player, down, end_key, home_key, left, page_down, page_up, right, up }
import ./screen { Screen, palettes }
import ./trunk { direction, nearest }

test "the arrows go around the log for ever, and along it as far as its ends" {
  var player = Player()
  expect player.screen().contains("90 cm, 0°")
  expect player.press(right + down).contains("95 cm, 350°")
  expect player.press(left.repeat(30) + up + up).contains(" 0 cm, 10°")
}

test "zooming in makes the steps smaller" {
  var player = Player()
  expect player.press("+++++lk").contains("91 cm, 2°")
  expect player.press("-----lk").contains("96 cm, 12°")
}

test "the longest steps can land on every scar" (number: u32) {
  outside = Game(number).outside
  (stride, roll) = strides(0)
  for scar in outside.scars {
    spot = Spot {
      z: (scar.spot.z + stride / 2) / stride * stride,
      bearing: (scar.spot.bearing + roll / 2) / roll * roll % 360,
    }

    expect outside.scar_at(spot) == scar
  }
}

test "Page Up and Page Down roll the log a quarter turn, and Home and End go to its ends" {
  var player = Player()
  expect player.press(page_up).contains("90 cm, 90°")
  expect player.press(page_down + page_down).contains("90 cm, 270°")
  expect player.press(home_key).contains(" 0 cm, 270°")
  expect player.press(end_key).contains("180 cm, 270°")
}

test "the far end of a wide scar isn't called smooth bark" {
  game = Game(1)
  scar = game.outside.scars.max_by(each => each.half_width()) else panic("there are no scars")
  turn = nearest((0.95 * scar.half_width() / 210).to_degrees())
  page = BarkPage { spot: Spot { ..scar.spot, bearing: (scar.spot.bearing + turn) % 360 } }
  expect scar.half_width() > 55 and page.note(game).contains("scar")
}

test "a scar tells its true reach only after the cut" {
  var player = Player()
  before = player.press(right.repeat(2) + up.repeat(7) + "7")
  expect before.contains("a live branch") and not before.contains("had a reach")
  expect player.press("s\ryb3").contains("branch J had a reach of 10. You chalked 7.")
  expect player.press(right.repeat(3) + up.repeat(4)).contains("You didn't chalk it.")
}

test "with no colors, the bark is drawn flat, so that its scars stand out" {
  var player = Player(palette: :no_color)
  expect player.screen().count(".") > 400
}

fn BarkPage.seen(self, game: Game, palette: ColorSupport) -> Screen {
  Screen(@picture(game, Frame((80, 21)), palette), palette)
}

test "a scar's chalk and its branch's letter stay on it as the log rolls" (
  number: u32,
  pick: u8,
  palette: ColorSupport,
) {
  var game = Game(number)
  scar = game.outside.scars[pick % game.outside.scars.size]
  page = BarkPage { spot: Spot { ..scar.spot, bearing: (scar.spot.bearing + 20) % 360 }, zoom: 2 }
  place = vec2(F64(scar.spot.z), game.outside.trunk.radius_at(F64(scar.spot.z)) * direction(-20).y)

  game.chalk(:bark(scar.spot), 7)
  expect page.seen(game, palette).cell_at(place)?.glyph == '7'

  game.cut(0)
  expect page.seen(game, palette).cell_at(place)?.glyph == Char('A' + u8(scar.branch))
}

fn extent(values: [F64]) -> F64 {
  (values.max() else panic("there are no dots")) - (values.min() else panic("there are no dots"))
}

test "a chalk oval is as wide as its scar, and as tall as the guess makes it" {
  var game = Game(1)
  page = BarkPage { spot: game.outside.clues[5].spot, zoom: each(2, 3) }
  (tenths, height) = each((3, 120.0), (5, 72.0), (10, 36.0))
  game.chalk(:bark(page.spot), chalk.whole(tenths))
  seen = page.seen(game, each(palettes))

  // Dots are half a column apart, and the log curves away from the eye.
  radius = game.outside.trunk.radius_at(F64(page.spot.z))
  in_view = 2 * radius * (height / 2 / radius).sin()
  expect (extent(seen.dots().map(dot => dot.x)) - 36).abs() <= seen.view.scale / 2
  expect (extent(seen.dots().map(dot => dot.y)) - in_view).abs() <= seen.view.scale / 2
}

test "only a chalked scar has an oval, and only at the two closest zooms" {
  var game = Game(1)
  page = BarkPage { spot: game.outside.clues[5].spot, zoom: each(0..4) }
  game.chalk(:bark(Spot { ..page.spot, z: page.spot.z + 60 }), 5)
  expect page.seen(game, :true_color).dots().is_empty()
  game.chalk(:bark(page.spot), 5)
  expect page.seen(game, :true_color).dots().is_empty() == (page.zoom < 2)
}

test "the right guess lies on the rim and stands out from it, however the log is rolled" {
  var game = Game(1)
  scar = game.outside.scar_at(game.outside.clues[5].spot) else panic("it isn't a scar")
  spot = Spot { ..scar.spot, bearing: scar.spot.bearing - each(0, 14) }
  (page, palette) = (BarkPage { spot, zoom: each(2, 3) }, each(palettes))
  expect page.seen(game, palette).dots().is_empty()
  game.chalk(:bark(scar.spot), 4.6)
  seen = page.seen(game, palette)
  expect seen.dots().size >= 50
  for dot in seen.dots() {
    trunk = game.outside.trunk
    bearing = F64(spot.bearing) + (dot.y / trunk.radius_at(dot.x)).asin().to_degrees()
    expect scar.covers(trunk, dot.x, bearing, margin: seen.view.scale / 2)
    expect not scar.covers(trunk, dot.x, bearing, margin: -seen.view.scale / 2)
    expect seen.cell_at(dot) is some(cell) and (cell.ink - cell.quarters[0]).abs() >= 60
  }
}

test "a thin scar shows through an oval that covers it, in any colors" {
  var game = Game(1)
  (page, palette) = (BarkPage { spot: game.outside.clues[6].spot, zoom: 2 }, each(palettes))
  game.chalk(:bark(page.spot), 0.8)
  seen = page.seen(game, palette)
  on_scar = seen.cell_at(vec2(F64(page.spot.z) + 8, 15.0)) else panic("it's off the screen")
  beyond = seen.cell_at(vec2(F64(page.spot.z) + 3, 100.0)) else panic("it's off the screen")
  expect on_scar.glyph is '⠁'..='⣿' and beyond.glyph is '⠁'..='⣿'
  expect (on_scar.quarters[0] - beyond.quarters[0]).abs() >= 12
}

test "an oval on the far side of the log doesn't show through it" {
  var game = Game(1)
  spot = game.outside.clues[5].spot
  game.chalk(:bark(spot), 3)
  page = BarkPage { spot: Spot { ..spot, bearing: spot.bearing - 180 }, zoom: 2 }
  expect page.seen(game, :true_color).dots().is_empty()
}
