// The bark's page. The player moves along the log, rolls it and chalks its scars.
import colors { ColorSupport }
import extra/term_ui as ui
import extra/tui { Frame }
import ./bark_marks
import ./bark_ovals
import ./bark_rulers
import ./bark_scene { BarkScene }
import ./branch { letter }
import ./chalk
import ./clues { Scar, Spot }
import ./controls { Footer, Zoom }
import ./easel { Easel }
import ./game { Game }
import ./picture { Picture }
import ./trunk { log_length }

// From this zoom in, a chalked scar shows the oval that its guess would make.
const oval_zoom = 2

pub data BarkPage { spot: Spot = Spot { z: log_length / 2, bearing: 0 }, zoom: Zoom = 0 }

// How far a key moves along the log, and by how many degrees it rolls it.
table strides(zoom: Zoom) -> (Int, Int) {
  0 => (50, 10)
  1 => (40, 10)
  2 => (20, 5)
  3 => (10, 2)
}

pub fn BarkPage.show(edit self, edit game: Game, edit easel: Easel) -> Footer {
  @handle_keys(edit game)
  palette = easel.palette
  easel.show(frame => @picture(game, frame, palette))

  // On 80 columns, the chalk's keys leave no room to name the two directions.
  keys = if game.sawn is none {
    "←→↑↓ move  +- zoom  [ ] clues  {controls.chalk_keys}"
  } else {
    "←→ along  ↑↓ around  +- zoom  [ ] clues"
  }

  Footer { note: @note(game), keys }
}

fn BarkPage.handle_keys(edit self, edit game: Game) {
  (stride, roll) = strides(@zoom)
  @spot = Spot {
    z: (@spot.z + stride * controls.sideways()).clamp(0, log_length),
    bearing: (@spot.bearing + roll * controls.upward() + 90 * controls.pages_upward()).floor_mod(
      360
    ),
  }

  if ui.is_pressed(:home) { @spot.z = 0 }
  if ui.is_pressed(:end) { @spot.z = log_length }
  controls.handle_zoom(edit @zoom)
  controls.handle_chalk(edit game, :bark(@spot))
}

fn BarkPage.picture(self, game: Game, frame: Frame, palette: ColorSupport) -> Picture {
  scene = BarkScene(game.outside, @spot, @zoom, frame)
  marks = bark_marks.lay_out(scene, game)
  var picture = scene.picture(palette)
  bark_rulers.write(edit picture, scene, marks)
  marks.write(edit picture)
  if @zoom >= oval_zoom { bark_ovals.draw(edit picture, scene, game) }
  picture
}

fn BarkPage.note(self, game: Game) -> Text {
  place = "{@spot.z / 10} cm, {@spot.bearing}°"
  scar = game.outside.scar_at(@spot) else return "{place}: smooth bark."
  if game.sawn is none { return "{place}: {description(scar)}" }
  guess = if game.mark_at(:bark(@spot)) is some(mark) {
    "chalked {chalk.written(mark.tenths)}"
  } else {
    "didn't chalk it"
  }

  truth = chalk.written(chalk.nearest_tenths(scar.reach))
  "{place}: branch {letter(scar.branch)} had a reach of {truth}. You {guess}."
}

fn description(scar: Scar) -> Str {
  match scar.kind {
    :live_stub => "a live branch, lopped at the felling. It reaches the bark."
    :dead_stub => "a dead stub that never healed. It reaches the bark."
    :healed if scar.reach > 0.65 => "a dark, rounded scar. Its branch is close under the bark."
    :healed if scar.reach > 0.35 => "an oval scar, stretched by many years of growth."
    :healed => "a faint, thin scar. Its branch was buried long ago."
  }
}
