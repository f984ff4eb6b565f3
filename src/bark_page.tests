// The green of each cell's darker half, on a standard terminal.
fn shades(page: BarkPage, outside: Outside) -> List<Int> {
  var frame = Frame((80, 21))
  page.picture(outside, frame).draw(edit frame, :true_color)
  frame.runs().flat_map(row => row.flat_map(run => {
    :rgb(_, green, _) = run.style.background else panic("a cell has no color")
    List.filled(run.text.char_count(), Int(green))
  }))
}

test "every scar visibly darkens the bark, at every zoom" (number: u32, pick: u8, zoom: Zoom) {
  outside = Game(number).outside
  faintest = outside.scars.min_by(scar => scar.reach) else panic("there are no scars")
  for scar in [faintest, outside.scars[pick % outside.scars.size]] {
    page = BarkPage { spot: scar.spot, zoom }
    scarred = shades(page, outside)
    smooth =
      shades(page, Outside { ..outside, scars: outside.scars.filter(other => other != scar) })
    expect List.filled_by(smooth.size, at => smooth[at] - scarred[at]).any(darker => darker >= 12)
  }
}

test "the longest steps can land on every scar" (number: u32) {
  outside = Game(number).outside
  (stride, roll) = steps(0)
  for scar in outside.scars {
    spot = Spot {
      z: (scar.spot.z + stride / 2) / stride * stride,
      bearing: (scar.spot.bearing + roll / 2) / roll * roll % 360,
    }

    expect outside.scar_at(spot) == scar
  }
}
