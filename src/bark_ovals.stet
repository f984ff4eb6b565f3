// The dotted oval on each chalked scar: the rim that it would have if the guess were right.
import math { tau }
import vectors { vec2 }
import ./bark_scene { BarkScene }
import ./clues { Scar }
import ./game { Game }
import ./picture { Picture }
import ./trunk { log_length, nearest }

pub fn draw(edit picture: Picture, scene: BarkScene, game: Game) {
  for scar in game.outside.scars {
    mark = game.mark_at(:bark(scar.spot)) else continue
    dot_rim(edit picture, scene, Scar { ..scar, reach: mark.reach() })
  }
}

fn dot_rim(edit picture: Picture, scene: BarkScene, scar: Scar) {
  half_width = scar.half_width()
  turn = F64(scar.spot.bearing - scene.pointer.bearing).to_radians()

  // Dots are half a column apart, so this leaves no gaps.
  count = nearest(tau * half_width / (0.4 * scene.view.scale))
  for index in 0..count {
    angle = tau * F64(index) / F64(count)
    z = F64(scar.spot.z) + scar.half_length * angle.cos()
    tilt = turn + half_width * angle.sin() / scene.trunk.radius_at(z)
    if 0 <= z <= F64(log_length) and tilt.cos() > 0 {
      picture.dot(vec2(z, scene.trunk.radius_at(z) * tilt.sin()))
    }
  }
}
