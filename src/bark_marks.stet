// Lays out the writing on the bark: the arrows, the clue's name, the marks and the scars' letters.
import shading { srgb }
import ./bark_scene { BarkScene }
import ./branch { letter }
import ./cells { Cell, Strip }
import ./chalk { Mark }
import ./clues { Scar }
import ./controls
import ./game { Game }
import ./labels { Label, Layout }
import ./paint { chalk_blue, highlight }
import ./trunk { nearest }

const missed_red = srgb(0xb3261e)

// The labels that are in view, in the order in which they choose their places.
data Turns { at_pointer: Label?, on_other_scars: List<Label>, on_bare_bark: List<Label> }

pub fn lay_out(scene: BarkScene, game: Game) -> Layout {
  var layout = Layout(scene.view)
  between_arrows = pin_arrows(edit layout, scene)
  controls.name_clue(edit layout, game.outside, :bark(scene.pointer))
  pointed_scar = game.outside.scar_at(scene.pointer)
  Turns { at_pointer, on_other_scars, on_bare_bark } = turns(scene, game, pointed_scar)

  // No other mark may hide a scar at the pointer that has none of its own.
  if at_pointer is none and pointed_scar is some(scar) and scene.drawn_middle(scar) is some(cell) {
    layout.keep_clear(Strip.of(cell))
  }

  // The marks on bare bark go last, so that only they can run out of room, but the others leave
  // them theirs if they can. One that moved between the arrows would pass for the pointer's.
  needed = if at_pointer is some(label) { [label] + on_other_scars } else { on_other_scars }
  left_for_bare_bark = on_bare_bark.map(label => label.strip.with_gaps())
  layout.place(needed, avoided: left_for_bare_bark + [between_arrows])
  layout.place(on_bare_bark, avoided: [between_arrows])
  layout
}

// Returns the cells from the left arrow up to the right one.
fn pin_arrows(edit layout: Layout, scene: BarkScene) -> Strip {
  Cell { column, row } = scene.cell_along(scene.pointer.z)
  gap = max(nearest(45 / scene.view.scale), 2)
  layout.pin(Label { text: "▶", strip: Strip.of(Cell(column - gap, row)), ink: highlight })
  layout.pin(Label { text: "◀", strip: Strip.of(Cell(column + gap, row)), ink: highlight })
  Strip { left: column - gap, row, width: 2 * gap }
}

fn turns(scene: BarkScene, game: Game, pointed_scar: Scar?) -> Turns {
  pointed_mark = game.mark_at(:bark(scene.pointer))
  other_scars = game.outside.scars.filter(scar => scar != pointed_scar)
  other_marks = game.marks.filter(mark => mark.clue is none and mark != pointed_mark)
  Turns {
    at_pointer: match (pointed_scar, pointed_mark) {
      (some(scar), _) => scar_label(scene, game, scar)
      (none, some(mark)) => mark_label(scene, mark)
      (none, none) => none
    },
    on_other_scars: other_scars.filter_map(scar => scar_label(scene, game, scar)),
    on_bare_bark: other_marks.filter_map(mark => mark_label(scene, mark)),
  }
}

fn mark_label(scene: BarkScene, mark: Mark) -> Label? {
  Label.chalked(scene.view, try scene.cell_of(mark.spot), chalk.written(mark.tenths))
}

// After the cut, a scar has its knots' letter in place of its mark, in red if the player missed it.
fn scar_label(scene: BarkScene, game: Game, scar: Scar) -> Label? {
  cell = try scene.cell_of(scar.spot)
  mark = game.mark_at(:bark(scar.spot))
  if game.sawn is none {
    return Label.chalked(scene.view, cell, chalk.written(try mark?.tenths))
  }

  paper = if mark is none { missed_red } else { chalk_blue }
  Label.chalked(scene.view, cell, " {letter(scar.branch)} ", paper)
}
