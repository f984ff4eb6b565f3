import ./clues { Scar, Spot }
import ./player { Player }

fn bare_spot(game: Game) -> Spot {
  spots = List.filled_by(36, step => Spot { z: step * 50, bearing: step * 10 })
  spots.first_where(spot => game.outside.scar_at(spot) is none) else panic("it's all scars")
}

test "chalk near a scar goes on the scar, and replaces an earlier guess" {
  var game = Game(1)
  spot = game.outside.scars[3].spot
  beside = Spot { ..spot, z: spot.z + 20 }
  game.chalk(:bark(spot), 3)
  game.chalk(:bark(beside), 7)
  expect game.marks == [Mark { spot, tenths: 7, clue: 3, radius: 9 }]

  game.rub_out(:bark(beside))
  expect game.marks.is_empty()
}

test "bare bark can be chalked too" {
  var game = Game(1)
  spot = bare_spot(game)
  game.chalk(:bark(spot), 3)
  game.chalk(:bark(spot), 4)
  expect game.marks == [Mark { spot, tenths: 4 }] and game.mark_at(:bark(spot))?.tenths == 4
}

test "each scar keeps its own mark" (number: u32) {
  var game = Game(number)
  spots = game.outside.scars.map(scar => scar.spot)
  for spot in spots { game.chalk(:bark(spot), 5) }
  expect game.marks.map(mark => mark.spot) == spots
}

test "chalk doesn't change what the saw finds" {
  var plain = Game(1), chalked = Game(1)
  chalked.chalk(:bark(bare_spot(chalked)), 10)
  plain.cut(40)
  chalked.cut(40)
  expect plain.sawn == chalked.sawn
}

test "it takes six panels to win" {
  var game = Game(1)
  at = each(0..36)
  game.cut(at * 5)
  sawn = game.sawn else panic("it wasn't sawn")
  expect sawn.is_won() == (sawn.yields[at] >= 6)
}

test "until the cut, a log looks the same as one with no branches under its bark" (number: u32) {
  set_time_limit(120s)
  var real = Player((80, 20), log: number), hollow = Player((80, 20), log: number)
  hollow.app.game.tree.branches.clear()
  for keys in ["", "5kkk+", "]+4.", "e", "+l", "[3,", "s", "lllll", "ogn", "\t", "\t", "\t"] {
    _ = real.press(keys)
    _ = hollow.press(keys)
    expect real.frame().runs() == hollow.frame().runs()
  }

  expect real.press("\ry ") != hollow.press("\ry ")
}

test "chalk goes on a scar from 45 mm away, and no farther" {
  var game = Game(1)
  scar = game.outside.scars.min_by(each => each.half_length) else panic("there are no scars")
  (near, far) =
    (Spot { ..scar.spot, z: scar.spot.z + 45 }, Spot { ..scar.spot, z: scar.spot.z + 46 })
  game.chalk(:bark(near), 3)
  game.chalk(:bark(far), 4)
  expect game.marks.map(mark => (mark.spot, mark.tenths)) == [(scar.spot, 3), (far, 4)]
}

test "an end's mark is forecast like one on the bark beside it, but the two are separate" {
  var on_end = Game(1), on_bark = Game(1)
  knot = on_end.outside.clues[18].middle
  beside = Place.bark(Spot { z: 1800, bearing: 126 })
  on_end.chalk(knot, 9)
  on_bark.chalk(beside, 9)
  expect on_end.forecast(30) == on_bark.forecast(30)
  expect on_end.mark_at(beside) is none and on_bark.mark_at(knot) is none

  on_end.chalk(beside, 4)
  on_bark.chalk(knot, 4)
  expect on_end.mark_at(knot)?.tenths == 9 and on_bark.mark_at(beside)?.tenths == 9
}

test "the forecast gives a chalked scar its own branch's thickness" (number: u32, pick: u8) {
  var game = Game(number)
  scar = game.outside.scars[pick % game.outside.scars.size]
  game.chalk(:bark(scar.spot), 4)
  radii = game.forecast(0).flat_map(board => board.knots.map(knot => knot.radius))
  expect radii.max() == game.tree.branches[scar.branch].tip().radius
}

test "the forecast ignores the scars' true reaches, and the clues with no chalk" (
  number: u32,
  angle: Angle,
) {
  var real = Game(number), altered = Game(number)
  chalked = copy real.outside.scars[..5]
  altered.outside.scars = chalked.map(scar => Scar { ..scar, reach: 0.5, kind: :healed })
  altered.outside.clues.retain(clue => chalked.any(scar => scar.branch == clue.branch))
  for scar in chalked {
    real.chalk(:bark(scar.spot), 6)
    altered.chalk(:bark(scar.spot), 6)
  }

  expect real.forecast(angle) == altered.forecast(angle)
}

test "steps come back latest first, each with the place where it was taken" {
  var game = Game(1)
  spot = game.outside.scars[3].spot
  (beside, knot) = (Place.bark(Spot { ..spot, z: spot.z + 20 }), game.outside.clues[18].middle)
  game.chalk(:bark(spot), 3)
  first = copy game.marks
  game.chalk(knot, 7)
  second = copy game.marks
  game.nudge(beside, 1)
  third = copy game.marks
  game.rub_out(:bark(spot))

  expect game.undo() == :bark(spot) and game.marks == third
  expect game.undo() == beside and game.marks == second
  expect game.undo() == knot and game.marks == first
  expect game.undo() == :bark(spot) and game == Game(1)
  expect game.undo() is none and game == Game(1)
}

test "what leaves every mark as it was isn't a step" {
  var game = Game(1)
  (scar, bare) = (game.outside.clues[3].middle, Place.bark(bare_spot(game)))
  knot = game.outside.clues[18].middle
  game.chalk(scar, 10)
  game.chalk(bare, 0.6)

  game.chalk(scar, 10)
  game.chalk(bare, 0.6)
  game.nudge(scar, 1)
  game.nudge(bare, -1)
  game.nudge(knot, 1)
  game.rub_out(knot)
  game.chalk(:end(:butt, game.outside.trunk.pith), 5)
  expect game.undo() == bare and game.undo() == scar and game.undo() is none
}

test "the same digit from beside a mark on bare bark moves it, which is a step" {
  var game = Game(1)
  (spot, beside) = (Spot { z: 900, bearing: 0 }, Spot { z: 910, bearing: 0 })
  game.chalk(:bark(spot), 5)
  game.chalk(:bark(beside), 5)
  expect game.undo() == :bark(beside) and game.marks == [Mark { spot, tenths: 5 }]
}

test "neither the cut nor the chalk before it can be undone" {
  var game = Game(1)
  game.chalk(game.outside.clues[3].middle, 5)
  game.cut(40)
  sawn = copy game
  expect game.undo() is none and game == sawn
}
