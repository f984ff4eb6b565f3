import random
import extra/tui
import ./clues
import ./game { Game }
import ./tree

fn drawn(page: EndsPage, outside: Outside) -> List<List<tui.Run>> {
  var frame = Frame((80, 21))
  page.picture(outside, frame).draw(edit frame, :true_color)
  frame.runs()
}

test "a branch with no scar can be seen on an end" (seed: u32) {
  var rng = random.new(seed)
  grown = tree.grow(edit rng)
  outside = Outside.of(grown)
  for index, branch in grown.branches {
    if outside.scars.any(scar => scar.branch == index) { continue }
    end: End = if branch.tip().z < 0 { :butt } else { :top }

    // In the stump.
    if branch.segments.all(segment => segment.z + segment.radius <= 0) { continue }
    knots = clues.knots_on(end, branch)
    knot = knots.min_by(each => (each.z - end.z).abs()) else panic("it left no clue")

    var without = copy grown
    _ = without.branches.remove(index)
    page = EndsPage { focus: center_of(end) + knot.center(), zoom: 3 }
    expect drawn(page, outside) != drawn(page, Outside.of(without))
  }
}

test "the rings count the years from the pith to the bark" {
  outside = Game(1).outside
  note_at = List.filled_by(2, reach => {
    point = outside.trunk.point_at(0, 200, F64(reach) * 0.9999)
    EndsPage { focus: center_of(:butt) + point }.note(outside)
  })

  expect note_at[0] == "The pith, where every branch begins."
  expect note_at[1].starts_with("The butt, 200°, reach 10: year {outside.rings.size},")
}
