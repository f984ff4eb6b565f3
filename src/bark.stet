// The look of beech bark, which is smooth and gray, with patches of lichen among its scars.
import colors { ColorSupport }
import shading { Rgb, srgb }
import ./clues { Scar }
import ./paint { blend, ease, lit, noise }
import ./picture { has_shades }
import ./trunk { Trunk, turn_between }

const bark_gray = srgb(0x9c9485)
const lichen_green = srgb(0x939f74)
const scar_dark = srgb(0x2a2622)
const cut_wood = srgb(0xdcb584)
const rotten_wood = srgb(0x4a2f1c)

// With no shades, these are drawn as the thinnest character and the densest.
const plain_bark = srgb(0x4b3826)
const plain_scar = srgb(0xf6f6f0)

// `tilt` is how far the bark faces above the eye, in radians. `blur` is the size of a pixel. Lines
// are drawn at least that thick, so that none falls between pixels, and finer texture is left out.
pub fn color_at(
  trunk: Trunk,
  scars: [Scar],
  z: F64,
  bearing: F64,
  tilt: F64,
  blur: F64,
  palette: ColorSupport,
) -> Rgb {
  // A handful of characters can't tell a faint scar from lichen, so they only show the scars.
  if not has_shades(palette) {
    is_scar = scars.any(scar => scar.covers(trunk, z, bearing, blur / 2))
    return if is_scar { plain_scar } else { plain_bark }
  }

  light = 0.22 + 0.9 * (tilt - 0.25).cos().powi(2)
  lit(unlit_color(trunk, scars, z, bearing, blur, palette), light)
}

fn unlit_color(
  trunk: Trunk,
  scars: [Scar],
  z: F64,
  bearing: F64,
  blur: F64,
  palette: ColorSupport,
) -> Rgb {
  // No two logs have the same pith, so no two have the same bark.
  var color = smooth_bark(z + 997 * trunk.pith.x, bearing, blur)
  for scar in scars {
    along = z - F64(scar.spot.z)
    if along.abs() > 3 * scar.half_length + 2 * blur { continue }
    around = turn_between(F64(scar.spot.bearing), bearing).to_radians() * trunk.radius_at(z)
    if around.abs() < 2.5 * scar.half_width() {
      color = scarred(color, scar, along, around, blur, palette)
    }
  }

  color
}

fn smooth_bark(z: F64, bearing: F64, blur: F64) -> Rgb {
  mottle = 0.12 * wrapped_noise(z / 90, bearing, 9) + 0.13 * wrapped_noise(z / 22, bearing, 26)
  wrinkles = 0.13 * wrapped_noise(z / 6, bearing, 90) * ease(12, 3, blur)
  lichen = wrapped_noise(z / 130 + 50, bearing, 11) + 0.35 * wrapped_noise(z / 19, bearing, 70)
  lit(blend(bark_gray, lichen_green, 0.8 * ease(0.5, 0.7, lichen)), 1 + mottle + wrinkles)
}

// Noise with about this many bumps around the trunk, and no seam at bearing 0.
fn wrapped_noise(x: F64, bearing: F64, bumps: F64) -> F64 {
  y = bearing.floor_mod(360) / 360 * bumps
  if y < bumps - 1 { return noise(x, y) }
  noise(x, y) * (bumps - y) + noise(x, y - bumps) * (y - bumps + 1)
}

// A scar is an oval seal, under a ridge whose ends droop toward the butt like a moustache.
fn scarred(
  bark: Rgb,
  scar: Scar,
  along: F64,
  around: F64,
  blur: F64,
  palette: ColorSupport,
) -> Rgb {
  sideways = around / scar.half_width()
  rough_along = along + 1.5 * noise(around / 9, F64(scar.spot.z))
  strength = darkness(scar, palette)
  line = max(2 + 3 * scar.reach, 0.7 * blur)

  ridge_z = scar.half_length * (1.6 - 1.1 * sideways.abs().pow(1.6))
  slant = (1.76 * scar.reach * sideways.abs().pow(0.6)).hypot(1)
  ridge = ease(1.4 * line, 0.5 * line, (rough_along - ridge_z).abs() / slant)
    * ease(1.4 + 0.9 * scar.reach, 0.8 + scar.reach, sideways.abs())
  ridged = blend(bark, scar_dark, ridge * strength)

  // This is 0 at the middle of the seal, and 1 on its rim.
  outward = sideways.hypot(rough_along / max(scar.half_length, 0.7 * blur))
  rings = (outward * 17).sin() * ease(scar.half_length / 4, scar.half_length / 8, blur)
  middle = match scar.kind {
    :healed => blend(bark, scar_dark, 0.7 * strength)
    :dead_stub => rotten_wood
    :live_stub => cut_wood
  }

  rim = blend(bark, scar_dark, strength)
  seal = blend(lit(middle, 1 + 0.15 * rings), rim, ease(0.62, 0.78, outward))
  blend(ridged, seal, ease(1.08, 0.95, outward))
}

// With 256 colors a faint scar has to be darker, or it could be rounded to the color of the bark.
fn darkness(scar: Scar, palette: ColorSupport) -> F64 {
  if palette is :ansi256 { 0.65 + 0.35 * scar.reach } else { 0.36 + 0.64 * scar.reach }
}
