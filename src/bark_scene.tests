import ./bark_marks
import ./branch { Branch }
import ./game { Game }
import ./picture { has_shades }
import ./player { Player, end_key }
import ./screen { Screen, palettes }
import ./yard

// Where the player is looking, and the size of the picture.
data Look { pointer: Spot, zoom: Zoom, size: (Int, Int) = (80, 21) }

// The bark with no writing, as it would be if it had just these scars.
fn Look.screen(self, outside: Outside, scars: [Scar], palette: ColorSupport) -> Screen {
  scene = BarkScene(Outside { ..outside, scars }, @pointer, @zoom, Frame(@size))
  Screen(scene.picture(palette), palette)
}

// The cells of the left arrow and the right one, as they're read from the screen.
fn Look.arrows(self, game: Game) -> (Cell, Cell) {
  scene = BarkScene(game.outside, @pointer, @zoom, Frame(@size))
  var picture = Picture(scene.view, _ => backdrop)
  bark_marks.lay_out(scene, game).write(edit picture)
  seen = Screen(picture, :no_color)
  (scene.view.cell_of(seen.places_of('▶')[0]), scene.view.cell_of(seen.places_of('◀')[0]))
}

fn Screen.between(self, left: Cell, right: Cell) -> Screen {
  Screen { ..self, rows: [copy @rows[left.row][left.column + 1..right.column]] }
}

// The green of each cell's darker half.
fn Screen.greens(self) -> List<Int> { @rows.flat_map(row => row.map(cell => cell.paper_green)) }

// Points at one of these scars, and compares the bark with how it would look without that one.
fn expect_scar_to_show(
  game: Game,
  scar: Scar,
  among: [Scar],
  zoom: Zoom,
  size: (Int, Int) = (80, 21),
) {
  look = Look { pointer: scar.spot, zoom, size }
  (left, right) = look.arrows(game)
  for palette in palettes {
    scarred = look.screen(game.outside, among, palette)
    smooth = look.screen(game.outside, among.filter(other => other != scar), palette)

    // In plain characters a scar is lighter than the bark.
    (dark, light) = if has_shades(palette) { (scarred, smooth) } else { (smooth, scarred) }

    // A live stub's sawn face can be as light as the bark, so its rim counts too.
    darkened = if scar.kind is :live_stub {
      dark.darker_than(light, by_at_least: 12)
    } else {
      dark.between(left, right).darker_than(light.between(left, right), by_at_least: 12)
    }

    expect darkened.size >= 2

    // It's darker than the bark's own mottle, and doesn't just move that around in a cell.
    if palette is :true_color {
      (darker, lighter) = (dark.greens(), light.greens())
      expect any at in 0..darker.size { lighter[at] - darker[at] >= 12 }
    }
  }
}

test "the faintest scar, and any other, shows among its neighbors at any zoom" (
  number: u32,
  pick: u8,
  zoom: Zoom,
) {
  set_time_limit(120s)
  game = Game(number)
  scars = game.outside.scars
  faintest = scars.min_by(scar => scar.reach) else panic("there are no scars")
  picked = scars[pick % scars.size]
  expect_scar_to_show(game, faintest, among: scars, zoom: zoom)
  expect_scar_to_show(game, picked, among: scars, zoom: zoom)
  if zoom != 0 { expect_scar_to_show(game, picked, among: scars, zoom: 0) }
}

test "a faint scar at the very top shows between the arrows" {
  (number, key, clue, place) = each(
    (1797, "[", 17, "179 cm, 185°"),
    (150, "]", 17, "180 cm, 304°"),
    (1340, "[", 19, "179 cm, 166°"),
  )
  var player = Player(log: u32(number))
  text = player.press("{end_key}{key}")
  expect text.contains("clue {clue} of") and text.contains(place)

  game = player.app.game
  scar = game.outside.scar_at(player.app.bark.spot) else panic("it isn't a scar")
  expect_scar_to_show(game, scar, among: game.outside.scars, zoom: 0)
}

test "a faint scar shows in 256 colors, where the nearest color to it is close to the bark's" {
  (number, z, zoom) = each((54, 909, 0), (6318, 1650, 0), (7888, 713, 1), (1558, 1800, 1))
  game = Game(u32(number))
  scar = game.outside.scars.first_where(each => each.spot.z == z) else panic("there's no such scar")
  expect_scar_to_show(game, scar, among: [scar], zoom: zoom)
}

test "any scar shows between the arrows at every zoom, however near it is to either end" (
  number: u32,
  pick: u8,
  from_end: u8,
  extra: (u8, u8),
) {
  set_time_limit(120s)
  game = Game(number)
  scars = game.outside.scars.sorted_by(scar => scar.reach)
  scar = scars[pick % scars.size]
  size = (80 + Int(extra.0 % 30), 21 + Int(extra.1 % 6))
  for z in [Int(from_end % 30), scar.spot.z, 1800 - Int(from_end % 30)] {
    moved = Scar { ..scar, spot: Spot { ..scar.spot, z } }
    for zoom in 0..4 {
      expect_scar_to_show(game, moved, among: [moved], zoom: zoom, size: size)
    }
  }
}

// How far a branch got from the pith to the bark, by a ruler.
fn measured_reach(trunk: Trunk, grown: Branch) -> F64 {
  tip = grown.tip()
  on_bark = direction(grown.bud.bearing) * (F64(trunk.butt_radius) - F64(tip.z) / 100)
  (tip.center() - trunk.pith).length() / (on_bark - trunk.pith).length()
}

fn centroid(points: [Point]) -> Point {
  vec2(points.sum(point => point.x), points.sum(point => point.y)) * (1 / F64(points.size))
}

// An oval's width over its height, from how its points spread.
fn proportions(points: [Point]) -> F64 {
  middle = centroid(points)
  offsets = points.map(point => point - middle)
  (offsets.sum(offset => offset.x.powi(2)) / offsets.sum(offset => offset.y.powi(2))).sqrt()
}

// The points of a scar's oval on the screen. In color it runs into its ridge, so this finds just
// its middle, which is all that differs between a dead stub and a live one.
fn oval_of(look: Look, outside: Outside, scar: Scar, palette: ColorSupport) -> List<Point> {
  unlit: List<Scar> = if has_shades(palette) { [Scar { ..scar, kind: :dead_stub }] } else { [] }
  light = look.screen(outside, [Scar { ..scar, kind: :live_stub }], palette)
  look.screen(outside, unlit, palette)
    .darker_than(light, by_at_least: if has_shades(palette) { 40 } else { 110 })
}

// One that hasn't lost a part to an end of the log.
fn whole_scar(outside: Outside, pick: u8) -> Scar {
  whole =
    outside.scars.filter(scar => scar.half_length < F64(scar.spot.z) < 1800 - scar.half_length)
  whole[pick % whole.size]
}

test "a scar's shape on the screen gives its branch's reach, to within a tenth" (
  number: u32,
  pick: u8,
  palette: ColorSupport,
) {
  grown = yard.buy(number)
  outside = Outside.of(grown)
  scar = whole_scar(outside, pick)
  oval = oval_of(Look { pointer: scar.spot, zoom: 3, size: (80, 45) }, outside, scar, palette)
  expect (proportions(oval) - measured_reach(grown.trunk, grown.branches[scar.branch])).abs() < 0.1
}

test "a scar rolls with the log" (number: u32, pick: u8, palette: ColorSupport) {
  outside = Game(number).outside
  scar = whole_scar(outside, pick)
  pointer = Spot { ..scar.spot, bearing: (scar.spot.bearing + 20) % 360 }
  oval = oval_of(Look { pointer, zoom: 2, size: (80, 45) }, outside, scar, palette)
  place = vec2(F64(scar.spot.z), outside.trunk.radius_at(F64(scar.spot.z)) * direction(-20).y)

  // A cell is 6 by 13 mm here.
  expect (centroid(oval) - place).length() < 13
}
