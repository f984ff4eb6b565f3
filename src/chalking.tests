// Chalking, nudging and rubbing out at the keys, and the count of chalked clues.
import ./chalk { Mark }
import ./clues { Spot }
import ./player { Player, has_all, mark_shown }

test "a digit chalks the spot, 0 stands for ten, and x rubs it out" {
  var player = Player()
  _ = player.press("40")
  expect player.app.game.marks == [Mark { spot: Spot { z: 900, bearing: 0 }, tenths: 10 }]
  _ = player.press("x")
  expect player.app.game.marks.is_empty()
}

test "until the cut, every page counts the clues that have chalk" {
  var player = Player()
  expect player.screen().contains(" 0 of 19 chalked")
  expect player.press("5").contains(" 0 of 19 chalked")
  for keys in ["]5", "6", "e", "s"] { expect player.press(keys).contains(" 1 of 19 chalked") }
  for keys in ["\ry", "b", "e", "s", "g"] { expect not player.press(keys).contains("19 chalked") }
}

test "an end's clue takes chalk, which can be nudged and rubbed out" {
  var player = Player()
  expect has_all(player.press("e[2"), ["clue 19 of 19", " 1 of 19 chalked", "x rub out"])
  expect has_all(player.press("."), ["2.2", " 1 of 19 chalked"])
  expect player.press("x").contains(" 0 of 19 chalked")
}

test "two clues in one end each take their own mark" {
  var player = Player(log: 76)
  expect has_all(player.press("e[1"), ["clue 18 of 18", "The top, 259°, reach under 1: a knot"])
  expect has_all(player.press("[7"), ["clue 17 of 18", "The top, 144°", " 2 of 18 chalked"])
}

test "a clue at the very edge of an end can be visited and chalked" {
  var player = Player(log: 9984)
  expect has_all(player.press("e[0"), [" clue ", "reach 10: a knot", " 1 of "])
}

test "the rest of an end takes no chalk, and a knot there points to its scar" {
  var player = Player(log: 3)
  _ = player.press("e5")
  player.app.ends.point_at(:butt, player.app.game.outside.trunk.point_at(0, 69, 0.55))
  screen = player.press("5")
  expect has_all(screen, ["a knot. Its branch's scar is at 4 cm, 69°.", " 0 of 16 chalked"])
  expect player.app.game.marks.is_empty() and not screen.contains("clue ")

  // Nor can the scar's mark be rubbed out from its knot.
  expect player.press("]5ex").contains(" 1 of 16 chalked")
}

test "a mark is nudged by 0.2, from 0.6 to 10" {
  var player = Player()
  expect has_all(player.press("[[[[.,"), ["clue 6 of 19", "55 cm, 341°", " 0 of 19 chalked"])
  expect player.app.game.marks.is_empty()
  for (keys, mark) in [("5,,", "4.6"), ("..", "5"), ("0.", "10"), (",", "9.8"), ("1,,,", "0.6")] {
    expect mark_shown(player.press(keys)) == mark
  }
}

test "a mark on bare bark is nudged where it is" {
  var player = Player()
  _ = player.press("5+++l.")
  expect player.app.game.marks is [mark] and mark.spot.z == 900 and mark.tenths == 5.2
}

test "after the cut, a scar's note has both reaches, and no key changes the chalk" {
  var player = Player()
  expect player.press("e[2b[[[[5,s\ryb").contains("branch F had a reach of 4.6. You chalked 4.8.")
  marks = copy player.app.game.marks
  for key in "3x,.e3x,.".chars {
    _ = player.press("{key}")
    expect player.app.game.marks == marks and marks.size == 2
  }
}

test "each clue keeps its own mark, and the count follows them" (number: u32, choices: List<u8>) {
  var player = Player((80, 3), log: number)
  clues = copy player.app.game.outside.clues

  // It starts at the last clue, which is the likeliest to be on an end.
  var at = clues.size - 1, guesses: List<Int?> = List.filled(clues.size, none)
  player.app.visit_clue(at)
  for choice in choices {
    key = "[]017x,.".char_list()[choice % 8]
    match key {
      '[' => at = (at + clues.size - 1) % clues.size
      ']' => at = (at + 1) % clues.size
      '0' => guesses[at] = 100
      '1' => guesses[at] = 10
      '7' => guesses[at] = 70
      ',' => guesses[at] = guesses[at].map(guess => max(guess - 2, 6))
      '.' => guesses[at] = guesses[at].map(guess => min(guess + 2, 100))
      else => guesses[at] = none
    }

    chalked = guesses.count(guess => guess is not none)
    expect player.press("{key}").contains(" {chalked} of {clues.size} chalked")
    expect clues.map(clue => player.app.game.mark_at(clue.middle)?.tenths.units) == guesses
  }

  expect player.press("5]".repeat(clues.size)).contains(" {clues.size} of {clues.size} chalked")
}
