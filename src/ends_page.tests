import extra/tui
import ./clues
import ./game { Game }
import ./yard

fn drawn(page: EndsPage, outside: Outside) -> List<List<tui.Run>> {
  var frame = Frame((80, 21))
  page.picture(outside, frame).draw(edit frame, :true_color)
  frame.runs()
}

test "a branch with no scar can be seen on the top" (number: u32) {
  grown = yard.buy(number)
  outside = Outside.of(grown)
  for index, branch in grown.branches {
    if outside.scars.any(scar => scar.branch == index) { continue }
    knots = clues.knots_on(:top, branch)
    knot = knots.min_by(each => (each.z - End.top.z).abs()) else panic("it left no clue")

    var without = copy grown
    _ = without.branches.remove(index)
    page = EndsPage { focus: center_of(:top) + knot.center(), zoom: 3 }
    expect drawn(page, outside) != drawn(page, Outside.of(without))
  }
}

test "the rings count the years from the pith to the bark" {
  outside = Game(1).outside
  note_at = List.filled_by(2, reach => {
    point = outside.trunk.point_at(1800, 200, F64(reach) * 0.9999)
    EndsPage { focus: center_of(:top) + point }.note(outside)
  })

  expect note_at[0] == "The pith, where every branch begins."
  expect note_at[1].starts_with("The top, 200°, reach 10: year {outside.rings.size},")
}
