// The number of panels at every angle of the saw, in named rows.
import extra/term_ui as ui
import extra/tui { Frame, Style }
import ./sawmill { Angle, angle_step, angles }
import ./yard { doors_needed }

// A row that has no counts says "none".
pub data Row { name: Text, counts: List<Int> }

fn Row.has_two_digits(self) -> Bool { @counts.any(count => count > 9) }

// This leaves two columns for each angle, on a standard terminal.
const first_column = 7

pub fn show(rows: [Row], current: Angle) {
  height = rows.size + rows.count(row => row.has_two_digits()) + 2
  ui.canvas(height: :fixed(height), (edit frame) => draw(edit frame, rows, current))
}

fn draw(edit frame: Frame, rows: [Row], current: Angle) {
  spacing = max((frame.columns - first_column - 1) / angles.size, 1)
  var line = 0
  for row in rows {
    frame.put(1, line, row.name, Style {})
    if row.counts.is_empty() { frame.put(first_column, line, "none", Style { dim: true }) }

    // Numbers that would touch take two lines by turns.
    lines = if row.has_two_digits() and spacing < 3 { 2 } else { 1 }
    for at, count in row.counts {
      style = count_style(count, is_current: angles[at] == current)
      frame.put(first_column + at * spacing, line + at % lines, "{count}", style)
    }

    line += lines
  }

  for angle in 0..180 by 30 {
    frame.put(first_column + angle / angle_step * spacing, line, "{angle}°", Style { dim: true })
  }
}

// Bold alone is hard to see on a terminal with no colors.
fn count_style(count: Int, is_current: Bool) -> Style {
  is_win = count >= doors_needed
  Style {
    color: if is_win { :green } else { :usual },
    bold: is_win,
    underline: is_win,
    reverse: is_current,
  }
}
