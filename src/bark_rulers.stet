// The bearings beside the log on its trestles, and the distances below it.
import ./bark_scene { BarkScene }
import ./cells { Cell, Strip }
import ./clues { Spot }
import ./labels { Layout }
import ./paint { backdrop, caption }
import ./picture { Picture }
import ./trunk { log_length }

// A number is left out if a mark would cover part of it, or run into its digits.
pub fn write(edit picture: Picture, scene: BarkScene, marks: Layout) {
  for bearing in 0..360 by 30 {
    at_butt = scene.cell_of(Spot { z: 0, bearing }) else continue
    strip = Strip { left: 0, row: at_butt.row, width: 4 }
    if marks.has_placed_on(strip) { continue }
    picture.write(strip.first(), "{bearing}°".pad_start(strip.width), caption, backdrop)
  }

  spacing = if scene.view.scale > 10 { 300 } else { 100 }
  for z in 0..=log_length by spacing {
    text = if z == 0 { "butt" } else if z == log_length { "top" } else { "{z / 10} cm" }
    strip = Strip.centered(Cell(scene.cell_along(z).column, scene.view.rows - 1), text)
    if marks.has_placed_on(strip.with_gaps()) { continue }
    picture.write(strip.first(), text, caption, backdrop)
  }
}
