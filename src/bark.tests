import vectors { vec2 }
import ./clues { ScarKind, Spot }
import ./trunk { Bearing, direction }

// Its radius is 200 mm at the scar.
const plain_trunk = Trunk { butt_radius: 210, pith: vec2(0.0, 0.0) }

// The share of the bark's light that's left, this far along and around from a scar's middle.
fn light_at(scar: Scar, along: F64, around: F64) -> F32 {
  (z, bearing) = (1000 + along, F64(scar.spot.bearing) + (around / 200).to_degrees())
  with_scar = color_at(plain_trunk, [scar], z, bearing, tilt: 0, blur: 1, palette: :true_color)
  without = color_at(plain_trunk, [], z, bearing, tilt: 0, blur: 1, palette: :true_color)
  with_scar.g / without.g
}

test "a scar's dark rim is an oval whose length over its width is its reach" (
  bearing: Bearing,
  kind: ScarKind,
) {
  for tenths in 2..=10 {
    reach = F64(tenths) / 10
    scar = Scar { branch: 0, spot: Spot { z: 1000, bearing }, half_length: 30, reach, kind }
    for degrees in 0..360 by 15 {
      rim = direction(degrees) * (0.86 * 30)
      expect light_at(scar, rim.x, rim.y / reach) < 0.6
    }

    // The side toward the butt has no ridge, so there the bark is untouched just outside the rim.
    for degrees in 135..=225 by 15 {
      beyond = direction(degrees) * (1.15 * 30)
      expect light_at(scar, beyond.x, beyond.y / reach) == 1
    }
  }
}
