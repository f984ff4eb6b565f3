import ./screen { Screen }
import ./yard

test "a buried branch has its own letter at its tip" (number: u32, bearing: Bearing, pick: u8) {
  grown = yard.buy(number)
  index = pick % grown.branches.size
  chosen = grown.branches[index]
  page = GrowthPage { year: grown.age() - 1, bearing }
  seen = Screen(page.picture(Tree { ..grown, branches: [chosen] }, Frame((80, 21))), :true_color)

  tip = vec2(F64(chosen.tip().z), chosen.tip().center().dot(direction(bearing + 90)))
  is_buried = chosen.first_year + chosen.segments.size < grown.age()
  expect (seen.cell_at(tip)?.glyph == Char('A' + u8(index))) == is_buried
}

test "two branches that end in the same cell both keep their letters" {
  grown = yard.buy(219)
  page = GrowthPage { year: grown.age() - 1 }
  seen = Screen(page.picture(grown, Frame((80, 21))), :true_color)
  letters = seen.rows.sum(row => row.count(cell => cell.is_text))
  expect letters == grown.branches.count(branch => branch.end_year() < grown.age())
}
