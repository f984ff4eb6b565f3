// The carpenter's order, and how to read a log.
import extra/term_ui as ui
import extra/tui { Style }

const order = "The carpenter needs six door panels, each 60 by 30 cm and free of knots, "
  + "and can afford this one beech log. You choose how it's sawn."

const scars = "Every branch began at the pith. Its scar healed round, and has been stretched "
  + "around the trunk ever since. So a scar's shape tells its reach: how many tenths of the way "
  + "to the bark its knot runs."

const scale = [
  "   ▄██▄  round: 10     ▟▙  twice as tall     ▐  five times",
  "   ▀██▀  (press 0)     ▜▛  as it's wide: 5   ▐  as tall: 2",
]

const survey = "] and [ visit each clue. Chalk its reach with a digit, zoom in twice with +, and "
  + "nudge with , and . until the chalk oval lies on the scar's rim. An end tells its knot's "
  + "reach. The top line counts your progress. Until the cut, u undoes your changes to the "
  + "chalk, one for each press."

const advice = "The saw, on s, charts your forecast at every angle. A branch along the cuts "
  + "spoils a board or two, and one that crosses them spoils four.\n"
  + "It's safest to saw in the middle of the widest run of underlined angles."

// Returns true when the player closes it.
pub fn show() -> Bool {
  var is_closed = false
  ui.dialog(
    "help",
    "Reading the Log",
    width: :fixed(80),
    () => ui.column(gap: 1, padding: (2, 1), () => {
      ui.text(order)
      ui.text(scars)
      ui.column(() => {
        for line in scale { ui.label(line) }
      })

      ui.text(survey)
      ui.text(advice)
      ui.label("Press Enter to look at the log.", style: Style { bold: true })
      is_closed = ui.is_pressed(:enter)
        or ui.is_pressed(:escape)
        or ui.is_pressed(:char(' '))
        or ui.is_pressed(:char('?'))
      if ui.is_pressed(:char('q')) { ui.quit() }
    }),
  )
  is_closed
}
