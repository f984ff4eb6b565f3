// The colors and blends that the pictures share.
import shading { Rgb, srgb }

pub const backdrop = srgb(0x161514)
pub const chalk_white = srgb(0xf6f6f0)
pub const chalk_blue = srgb(0x1f5fd0)
pub const pencil = srgb(0x2e1a0e)
pub const caption = srgb(0x9a948a)
pub const panel_green = srgb(0x0c6b3d)
pub const highlight = srgb(0xffd24a)

pub fn blend(from: Rgb, to: Rgb, amount: F64) -> Rgb { from.mix(to, F32(amount.clamp(0, 1))) }
pub fn lit(color: Rgb, light: F64) -> Rgb { color * F32(light) }

// Eases from 0 to 1 as `at` goes from `from` to `to`, which may be the smaller.
pub fn ease(from: F64, to: F64, at: F64) -> F64 { shading.smoothstep(F32(from), F32(to), F32(at)) }

// Smooth noise from -1 to 1, whose bumps are about 1 apart.
pub fn noise(x: F64, y: F64) -> F64 { 2 * shading.noise(shading.vec2(F32(x), F32(y))) - 1 }
