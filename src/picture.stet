// Draws a scene in character cells. Each cell shows four pixels, in two colors, by a block glyph.
import colors { ColorSupport }
import shading { Rgb, black }
import extra/tui { Color, Frame, Style }
import ./cells { Cell, Strip }
import ./paint { chalk_white, pencil }
import ./trunk { Point }
import ./viewport { Viewport }

// A glyph's position has a bit for each quarter that it covers, from the top left.
const blocks = " ▘▝▀▖▌▞▛▗▚▐▜▄▙▟█".char_list()

// For terminals with too few colors, from dark to light.
const ramp = "  .:-=+*#%@".char_list()

// The bit for each dot of a Braille glyph, by its row and column.
const braille_dots: [[u8; 2]; 4] = [[1, 8], [2, 16], [4, 32], [64, 128]]

// What one cell shows.
data Tile { glyph: Char, ink: Rgb, paper: Rgb, average: Rgb, is_text: Bool = false, dots: u8 = 0 }

pub type Picture { pub readonly view: Viewport, tiles: List<Tile> }

pub fn Picture.new(view: Viewport, color_at: fn(Point) -> Rgb) -> Picture {
  // A quarter is tall, so it takes two samples, unless the screen is fine enough not to need them.
  is_fine = view.columns > 120 and view.rows > 30
  tiles = List.filled_by(view.columns * view.rows, index => {
    (column, row) = (index % view.columns, index / view.columns)
    var quarters = [black; 4]
    for at in 0..4 {
      (x, y) = (F64(column) + F64(at % 2) / 2 + 0.25, F64(row) + F64(at / 2) / 2 + 0.25)
      quarters[at] = if is_fine {
        color_at(view.point_at(x, y))
      } else {
        color_at(view.point_at(x, y - 0.125)).mix(color_at(view.point_at(x, y + 0.125)), 0.5)
      }
    }

    tile_for(quarters)
  })

  Picture { view, tiles }
}

// The lighter quarters get the ink, and the darker ones the paper.
fn tile_for(quarters: [Rgb; 4]) -> Tile {
  average = (quarters[0] + quarters[1] + quarters[2] + quarters[3]) * 0.25
  var mask = 0, inked = 0, ink = average, paper = average
  for at, color in quarters {
    if brightness(color) > brightness(average) {
      mask += 1 << at
      inked += 1
      ink = ink.mix(color, 1 / F32(inked))
    } else {
      paper = paper.mix(color, 1 / F32(at + 1 - inked))
    }
  }

  Tile { glyph: blocks[mask], ink, paper, average }
}

fn brightness(color: Rgb) -> F32 { 0.21 * color.r + 0.72 * color.g + 0.07 * color.b }

fn Picture.index_of(self, cell: Cell) -> Int { cell.row * @view.columns + cell.column }

// Writes over the scene, on `paper` if that's given. With no `ink`, it picks one that shows there.
// What falls outside the picture is left out.
pub fn Picture.write(edit self, first: Cell, text: Str, ink: Rgb?, paper: Rgb? = none) {
  for offset, glyph in text.char_list() {
    cell = Cell(first.column + offset, first.row)
    if @view.has_cell(cell) {
      edit tile = @tiles[@index_of(cell)]
      behind = paper else tile.average
      tile = Tile { ..tile, glyph, ink: ink else ink_for(behind), paper: behind, is_text: true }
    }
  }
}

fn ink_for(paper: Rgb) -> Rgb {
  if brightness(paper.to_srgb()) > 0.5 { pencil } else { chalk_white }
}

pub fn Picture.write_centered(edit self, point: Point, text: Str, ink: Rgb, paper: Rgb? = none) {
  @write(Strip.centered(@view.cell_of(point), text).first(), text, ink, paper)
}

// Puts a dot of chalk at a point of the scene. A cell has room for eight, and writing hides them.
pub fn Picture.dot(edit self, point: Point) {
  cell = @view.cell_of(point)
  if not @view.has_cell(cell) { return }
  inside = (point - @view.point_at(F64(cell.column), F64(cell.row))) * (2 / @view.scale)
  dot = braille_dots[(-inside.y).to_int_clamped(0, 3)][inside.x.to_int_clamped(0, 1)]
  @tiles[@index_of(cell)].dots |= dot
}

pub fn Picture.text_at(self, cell: Cell) -> Char? {
  if not @view.has_cell(cell) { return none }
  tile = @tiles[@index_of(cell)]
  if tile.is_text { tile.glyph } else { none }
}

// How many of a cell's upper and lower halves show nothing but a shape, which takes all of their
// samples. Writing hides both.
pub fn Picture.filled_halves(self, cell: Cell, is_in_shape: fn(Point) -> Bool) -> Size {
  if @text_at(cell) is not none { return 0 }
  (column, row) = (F64(cell.column), F64(cell.row))
  samples = [(0.25, 0.125), (0.75, 0.125), (0.25, 0.375), (0.75, 0.375)]
  [0.0, 0.5].count(top => {
    samples.all(((x, y)) => is_in_shape(@view.point_at(column + x, row + top + y)))
  })
}

pub fn has_shades(palette: ColorSupport) -> Bool { palette is :true_color | :ansi256 }

pub fn Picture.draw(self, edit frame: Frame, palette: ColorSupport) {
  for row in 0..@view.rows {
    for column in 0..@view.columns {
      tile = @tiles[@index_of(Cell(column, row))]
      if tile.dots > 0 and not tile.is_text {
        glyph = Char.of(0x2800 + u32(tile.dots)) else panic("Braille has every set of dots")
        frame.put(column, row, "{glyph}", dots_style(tile.average, palette))
      } else if has_shades(palette) {
        style = Style {
          color: terminal_color(tile.ink, palette),
          background: terminal_color(tile.paper, palette),
          bold: tile.is_text,
        }

        frame.put(column, row, "{tile.glyph}", style)
      } else if tile.is_text {
        frame.put(column, row, "{tile.glyph}", Style { reverse: true })
      } else {
        level = F64(brightness(tile.average.to_srgb())) * F64(ramp.size)
        frame.put(column, row, "{ramp[level.to_int_clamped(0, ramp.size - 1)]}", Style {})
      }
    }
  }
}

// What's behind the dots still shows between them, if only as light or dark.
fn dots_style(behind: Rgb, palette: ColorSupport) -> Style {
  if not has_shades(palette) { return Style { reverse: brightness(behind) > 0.4 } }
  Style {
    color: terminal_color(chalk_white, palette),
    background: terminal_color(behind, palette),
    bold: true,
  }
}

// Of the 256 colors, the nearest to a shade of wood is often a pink or a green.
table nearest_brown(green: u8) -> u8 {
  0..=112   => 94
  113..=163 => 137
  164..=188 => 180
  else      => 223
}

fn terminal_color(color: Rgb, palette: ColorSupport) -> Color {
  [red, green, blue, _] = color.opaque().to_packed().le_bytes()
  is_brown = red > green > blue and 40 < Int(red) - blue < 130
  if palette is :ansi256 and is_brown {
    :numbered(nearest_brown(green))
  } else {
    :rgb(red, green, blue)
  }
}
