import shading { white }
import vectors { vec2 }

// A white rectangle on black, whose edges pass through the middles of cells.
fn rectangle() -> Picture {
  view = Viewport { columns: 4, rows: 2, center: vec2(0.0, 0.0), scale: 1 }
  Picture(view, point => if point.x.abs() < 1.5 and point.y.abs() < 1 { white } else { black })
}

fn drawn(picture: Picture, palette: ColorSupport) -> Frame {
  var frame = Frame((4, 2))
  picture.draw(edit frame, palette)
  frame
}

test "an edge inside a cell is drawn by a block, in the colors on each side" {
  frame = drawn(rectangle(), :true_color)
  expect frame.text().lines() == ["▗▄▄▖", "▝▀▀▘"]
  expect frame.runs()[0][0].style == Style { color: :rgb(255, 255, 255), background: :rgb(0, 0, 0) }
}

test "with few colors, lighter cells get denser characters" {
  expect drawn(rectangle(), each(:no_color, :ansi16)).text().lines() == ["=##=", "=##="]
}

test "text is clipped at the picture's edges" {
  var picture = rectangle()
  picture.write(Cell(-1, 0), "ab", white)
  picture.write(Cell(3, 0), "cd", white)
  picture.write(Cell(0, 2), "ef", white)
  expect drawn(picture, :true_color).text().lines() == ["b▄▄c", "▝▀▀▘"]
}

test "with 256 colors, wood stays brown and other colors are left alone" {
  expect terminal_color(shading.srgb(0xe0c590), :ansi256) == :numbered(223)
  expect terminal_color(shading.srgb(0xe0c590), :true_color) == :rgb(0xe0, 0xc5, 0x90)
  expect terminal_color(shading.srgb(0x9c9485), :ansi256) == :rgb(0x9c, 0x94, 0x85)
}
