// A replay of the tree's life, with the trunk drawn as if it were glass.
import shading { Rgb, srgb }
import vectors { vec2 }
import extra/term_ui as ui
import extra/tui { Frame }
import ./branch { Branch, Segment, letter }
import ./cells { Cell, Strip }
import ./controls { Footer }
import ./easel { Easel }
import ./paint { backdrop, blend, lit, noise }
import ./picture { Picture }
import ./tree { Tree }
import ./trunk { Bearing, Point, direction, distance_to_line, log_length, taper }
import ./viewport { Area, Viewport, scale_to_fit }
import ./wood

const scene = Area { low: vec2(-60.0, -440.0), high: vec2(F64(log_length) + 160, 440.0) }
const year_period = 180ms
const leaf_green = srgb(0x5fa044)
const limb_brown = srgb(0x8a6a48)
const stub_gray = srgb(0x77726c)

// `year` counts from 0, and `bearing` is the side that faces the player.
pub data GrowthPage { year: Size = 0, bearing: Bearing = 0, is_playing: Bool = true }

// `sticks_out` is how much of a branch is drawn outside the trunk.
table Stage | sticks_out: F64 {
  alive     | 150
  dead      | 60
  buried    | 0
}

fn stage_in(year: Size, branch: Branch) -> Stage? {
  if year < branch.first_year { return none }
  segment = branch.segments.get(year - branch.first_year) else return :buried
  if segment.is_dead { :dead } else { :alive }
}

pub fn GrowthPage.show(edit self, tree: Tree, edit easel: Easel) -> Footer {
  last_year = tree.age() - 1
  if @is_playing and @year < last_year and ui.every("year", year_period) { @year += 1 }
  @handle_keys(last_year)
  easel.show(frame => @picture(tree, frame))
  counts = Stage.all.map(stage => {
    "{tree.branches.count(branch => stage_in(@year, branch) == stage)} {stage.name}"
  })

  Footer {
    note: "Year {@year + 1} of {tree.age()}. Branches: {counts.join(", ")}.",
    keys: "←→ year  ↑↓ around  Space replay  n next log",
  }
}

fn GrowthPage.handle_keys(edit self, last_year: Int) {
  if ui.is_pressed(:char(' ')) { (@year, @is_playing) = (0, true) }
  years = controls.sideways()
  if years != 0 {
    (@year, @is_playing) = ((@year + years).clamp(0, last_year), false)
  }

  @bearing = (@bearing + 10 * controls.upward()).floor_mod(360)
}

// A branch as it's seen in one year. It's in the trunk from `root` to `tip`, and in the air from
// there to `end`.
data Limb { branch: Size, stage: Stage, root: Point, tip: Point, end: Point, radius: F64 }

fn GrowthPage.limb(self, branch: Branch) -> Limb? {
  stage = try stage_in(@year, branch)
  tip = if stage is :buried { branch.tip() } else { branch.segments[@year - branch.first_year] }
  heading = vec2(branch.bud.rise, direction(branch.bud.bearing - @bearing).y)
  Limb {
    branch: tip.branch,
    stage,
    root: @project(branch.segments[0]),
    tip: @project(tip),
    end: @project(tip) + heading * stage.sticks_out,
    radius: F64(tip.radius),
  }
}

fn GrowthPage.project(self, segment: Segment) -> Point {
  vec2(F64(segment.z), segment.center().dot(direction(@bearing + 90)))
}

fn GrowthPage.picture(self, tree: Tree, frame: Frame) -> Picture {
  view = Viewport(frame, scene, vec2(0.0, 0.0), scale_to_fit(scene, frame))
  limbs = tree.branches.filter_map(branch => @limb(branch))
  pith = tree.trunk.pith.dot(direction(@bearing + 90))
  var picture = Picture(view, point => {
    radius = tree.rings[@year] - point.x / F64(taper)
    from_middle = (point.y - pith * (1 - radius / tree.trunk.radius_at(point.x))).abs()
    is_wood =
      0 <= point.x <= F64(log_length) and radius > 0 and from_middle < max(radius, view.scale / 2)
    var color = backdrop
    if is_wood {
      color = blend(wood.early_wood, wood.inner_bark, (from_middle / radius).powi(3))
    }

    for limb in limbs { color = limb.over(color, point, view.scale) }
    color
  })

  // Until a branch is buried, its tip is where it leaves the trunk.
  for branch in tree.branches {
    limb = @limb(branch) else continue
    is_never_buried = branch.end_year() == tree.age()
    if limb.stage is :buried or is_never_buried { add_letter(edit picture, limb) }
  }

  picture
}

// A letter goes on its branch's tip, or up to two columns aside if that keeps it off the others.
fn add_letter(edit picture: Picture, limb: Limb) {
  text = letter(limb.branch)
  on_tip = Strip.centered(picture.view.cell_of(limb.tip), text)
  nearby = [0, -1, 1, -2, 2].map(shift => Strip { ..on_tip, left: on_tip.left + shift })
  free = nearby.first_where(strip => {
    every column in strip.left..=strip.right() { picture.text_at(Cell(column, strip.row)) is none }
  })

  picture.write((free else on_tip).first(), text, ink: none, paper: wood.dead_knot)
}

fn Limb.over(self, behind: Rgb, point: Point, blur: F64) -> Rgb {
  if not @root.x - 70 < point.x < @end.x + 70 { return behind }
  if @stage is :alive and (point - @end).length() < 62 {
    rustle = noise(point.x / 17, point.y / 17)
    if (point - @end).length() < 42 + 20 * rustle { return lit(leaf_green, 1 + 0.5 * rustle) }
  }

  outward = (point - @root).length() / ((@tip - @root).length() + 1)
  thickness = max(@radius * min(0.3 + 0.7 * outward, 1), 0.4 * blur)
  if distance_to_line(point, @root, @tip) < thickness { return wood.live_knot }
  if distance_to_line(point, @tip, @end) >= thickness { return behind }
  if @stage is :alive { limb_brown } else { stub_gray }
}
