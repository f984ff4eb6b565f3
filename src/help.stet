// The carpenter's order, and how to read a log.
import extra/term_ui as ui
import extra/tui { Style }

const order = "The carpenter needs six door panels, each 60 by 30 cm and free of knots, "
  + "and can afford this one beech log. You choose how it's sawn."

const scars = "Every branch began at the pith. Its scar healed round, and has been stretched "
  + "around the trunk ever since. So a scar's shape tells its reach: how many tenths of the way "
  + "to the bark its knot runs."

const scale = [
  "   ▄██▄  round: 10     ▟▙  twice as tall     ▐  five times",
  "   ▀██▀  (press 0)     ▜▛  as it's wide: 5   ▐  as tall: 2",
]

const advice = "Roll the log, zoom in on each scar and chalk its reach with a digit. Check the "
  + "ends for knots and bulging rings. Then go to the saw. A branch that lies along the cuts "
  + "spoils a board or two, and one that crosses them spoils four."

// Returns true when the player closes it.
pub fn show() -> Bool {
  var is_closed = false
  ui.dialog(
    "help",
    "Reading the Log",
    width: :fixed(80),
    () => ui.column(gap: 1, padding: (2, 1), () => {
      ui.text(order)
      ui.text(scars)
      ui.column(() => {
        for line in scale { ui.label(line) }
      })

      ui.text(advice)
      ui.label("Press Enter to look at the log.", style: Style { bold: true })
      is_closed = ui.is_pressed(:enter)
        or ui.is_pressed(:escape)
        or ui.is_pressed(:char(' '))
        or ui.is_pressed(:char('?'))
      if ui.is_pressed(:char('q')) { ui.quit() }
    }),
  )
  is_closed
}
