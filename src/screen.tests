// What a player sees of a picture, once a terminal has reduced it to the colors that it has.
import colors { ColorSupport }
import extra/tui { Color, Frame, Pane }
import ./picture { Picture }
import ./trunk { Point }
import ./viewport { Viewport }

pub const palettes: List<ColorSupport> = [:true_color, :ansi256, :ansi16, :no_color]

// `ink` and `quarters`, which start at the top left, are lightnesses from 0 to 255.
pub data SeenCell {
  glyph: Char,
  ink: Int,
  quarters: [Int; 4],
  is_text: Bool,
  has_dark_brown: Bool = false,
  paper_green: Int = 0,
}

pub data Screen { view: Viewport, rows: List<List<SeenCell>> }

pub fn Screen.new(picture: Picture, palette: ColorSupport) -> Screen {
  var frame = Frame((picture.view.columns, picture.view.rows))
  picture.draw(edit frame, palette)
  Screen { view: picture.view, rows: cells_of(frame, palette) }
}

pub fn cells_of(frame: Frame, palette: ColorSupport) -> List<List<SeenCell>> {
  frame.runs().map(row => {
    // A terminal for each row is much quicker than one for them all.
    var terminal = Pane.new(frame.columns, 1, 0)
    _ = terminal.push(tui.format_runs(row, palette))
    runs = terminal.row(0)
    var cells = runs.flat_map(run => run.text.char_list().map(glyph => cell_for(glyph, run.style)))
    cells.retain(cell => cell.glyph != '\n')
    cells.grow_to(frame.columns, cell_for(' ', tui.Style {}))  // A row's last blanks have no run.
    cells
  })
}

pub fn Screen.cell_at(self, point: Point) -> SeenCell? {
  cell = @view.cell_of(point)
  (try @rows.get(cell.row)).get(cell.column)
}

const blocks = " ▘▝▀▖▌▞▛▗▚▐▜▄▙▟█".char_list()
const by_density = " .:-=+*#%@".char_list()

fn cell_for(glyph: Char, style: tui.Style) -> SeenCell {
  is_text = style.bold or style.reverse
  if style.background is :usual {
    shade = if style.reverse { 255 } else { (by_density.find(glyph) else 0) * 255 / 9 }
    return SeenCell {
      glyph,
      ink: if style.reverse { 0 } else { 255 },
      quarters: [shade; 4],
      is_text,
    }
  }

  mask = blocks.find(glyph) else 0
  (ink, paper) = (lightness(style.color), lightness(style.background))
  var quarters = [paper; 4]
  for at in 0..4 {
    if ((mask >> at) & 1) == 1 { quarters[at] = ink }
  }

  has_dark_brown = is_dark_brown(style.background) or (mask > 0 and is_dark_brown(style.color))
  (_, paper_green, _) = channels(style.background)
  SeenCell { glyph, ink, quarters, is_text, has_dark_brown, paper_green }
}

fn lightness(color: Color) -> Int {
  (red, green, blue) = channels(color)
  (21 * red + 72 * green + 7 * blue) / 100
}

// Bark is as dark as this, but grayer.
fn is_dark_brown(color: Color) -> Bool {
  (red, _, blue) = channels(color)
  lightness(color) <= 110 and red - blue >= 55
}

fn channels(color: Color) -> (Int, Int, Int) {
  levels = [0, 95, 135, 175, 215, 255]
  match color {
    :rgb(red, green, blue) => (Int(red), Int(green), Int(blue))
    :numbered(gray) if gray >= 232 => {
      level = 8 + 10 * (Int(gray) - 232)
      (level, level, level)
    }
    :numbered(number) if number >= 16 => {
      cube = number - 16
      (levels[cube / 36], levels[cube / 6 % 6], levels[cube % 6])
    }
    else => panic("a picture used a color that depends on the terminal's theme")
  }
}

// The point of the scene that's in the middle of each quarter that's darker here than in `other`.
pub fn Screen.darker_than(self, other: Screen, by_at_least: Int) -> List<Point> {
  var points = List<Point>()
  for row, cells in @rows {
    for column, cell in cells {
      for at, quarter in cell.quarters {
        if other.rows[row][column].quarters[at] - quarter < by_at_least { continue }
        (x, y) = (F64(column) + F64(at % 2) / 2 + 0.25, F64(row) + F64(at / 2) / 2 + 0.25)
        points.push(@view.point_at(x, y))
      }
    }
  }

  points
}

// The middle of each cell that has this glyph.
pub fn Screen.places_of(self, glyph: Char) -> List<Point> {
  var places = List<Point>()
  for row, cells in @rows {
    for column, cell in cells {
      if cell.glyph == glyph {
        places.push(@view.point_at(F64(column) + 0.5, F64(row) + 0.5))
      }
    }
  }

  places
}

// The middle of each Braille dot. Its bits go down the left, down the right, and along the bottom.
pub fn Screen.dots(self) -> List<Point> {
  var points = List<Point>()
  for row, cells in @rows {
    for column, cell in cells {
      bits = u8.of(Int(cell.glyph) - 0x2800) else continue
      for bit, (x, y) in [(0, 0), (0, 1), (0, 2), (1, 0), (1, 1), (1, 2), (0, 3), (1, 3)] {
        if ((bits >> bit) & 1) == 0 { continue }
        points.push(@view.point_at(F64(column) + F64(x) / 2 + 0.25, F64(row) + F64(y) / 4 + 0.125))
      }
    }
  }

  points
}
