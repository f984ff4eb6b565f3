// The green of each cell's darker half, on a standard terminal.
fn shades(page: BarkPage, outside: Outside) -> List<Int> {
  var frame = Frame((80, 21))
  page.picture(outside, frame, :true_color).draw(edit frame, :true_color)
  frame.runs().flat_map(row => row.flat_map(run => {
    :rgb(_, green, _) = run.style.background else panic("a cell has no color")
    List.filled(run.text.char_count(), Int(green))
  }))
}

test "every scar visibly darkens the bark, at every zoom" (number: u32, pick: u8, zoom: Zoom) {
  outside = Game(number).outside
  faintest = outside.scars.min_by(scar => scar.reach) else panic("there are no scars")
  for scar in [faintest, outside.scars[pick % outside.scars.size]] {
    page = BarkPage { spot: scar.spot, zoom }
    scarred = shades(page, outside)
    smooth =
      shades(page, Outside { ..outside, scars: outside.scars.filter(other => other != scar) })
    expect List.filled_by(smooth.size, at => smooth[at] - scarred[at]).any(darker => darker >= 12)
  }
}

test "the longest steps can land on every scar" (number: u32) {
  outside = Game(number).outside
  (stride, roll) = steps(0)
  for scar in outside.scars {
    spot = Spot {
      z: (scar.spot.z + stride / 2) / stride * stride,
      bearing: (scar.spot.bearing + roll / 2) / roll * roll % 360,
    }

    expect outside.scar_at(spot) == scar
  }
}

test "every scar shows on a terminal with no colors" (number: u32, pick: u8) {
  outside = Game(number).outside
  scar = outside.scars[pick % outside.scars.size]
  others = outside.scars.filter(other => other != scar)
  screens = [outside, Outside { ..outside, scars: others }].map(log => {
    var frame = Frame((80, 21))
    BarkPage { spot: scar.spot }.picture(log, frame, :no_color).draw(edit frame, :no_color)
    frame.text()
  })

  expect screens[0] != screens[1]
}

test "the far end of a wide scar isn't called smooth bark" {
  game = Game(1)
  scar = game.outside.scars.max_by(each => each.half_width()) else panic("there are no scars")
  turn = nearest((0.95 * scar.half_width() / 210).to_degrees())
  page = BarkPage { spot: Spot { ..scar.spot, bearing: (scar.spot.bearing + turn) % 360 } }
  expect scar.half_width() > 55 and page.note(game).contains("scar")
}
