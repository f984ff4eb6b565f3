import ./player { Player, counts_in, has_all, note_in }

test "the boards, the replay and the next log have to wait for the cut" {
  var player = Player()
  before = player.press("5")
  expect player.press("ogn") == before
  expect player.press("s\ryn").contains("Log 2")
  expect player.app == App(2)
}

test "any log can be played to the end" (number: u32) {
  var player = Player((24, 8), log: number)
  for keys in ["1", "e", "s", "\ry", " ", "s", "b", "g", "l".repeat(3), "n"] {
    _ = player.press(keys)
  }

  expect player.app.game.number == number +% 1
}

test "log 0 follows the last log" {
  var player = Player(log: 4294967295)
  expect has_all(player.press("s\ryn"), ["Log 0 ", " 0 of 18 chalked"])
}

// Each row's keys, and then the line above the list of keys.
const readme_round: List<(Text, Text)> = [
  ("\r", "90 cm, 0°: smooth bark."),
  ("[[[[", "55 cm, 341°: an oval scar, stretched by many years of growth."),
  ("5++,,", "55 cm, 341°: an oval scar, stretched by many years of growth."),
  (
    "]1]1]4]0]5]7]2]4]3]2]4]3]",
    "The top, 126°, reach 2: a knot. A branch passes through this end.",
  ),
  ("2]3]4]0]2]0", "53 cm, 230°: a live branch, lopped at the felling. It reaches the bark."),
  ("s", "Saw at 0°: about 5 panels. Even true chalk can be out. You need six."),
  ("llllllll", "Saw at 40°: about 8 panels. Even true chalk can be out. You need six."),
  ("\r", "Saw at 40°? Press y to saw it, once and for all."),
  ("y ", "The kitchen gets its doors, and no sawyer could have done better."),
]

test "the round in README.md plays as it's shown" {
  var player = Player()
  player.app.is_help_open = true
  for (keys, note) in readme_round { expect note_in(player.press(keys)) == note }
  expect player.screen().contains("6 of 6 doors, and 1 to spare")

  // The widest run that's underlined is from 5° to 70°.
  is_underlined = counts_in(player.press("s"), "chalk").map(count => count >= 6)
  expect is_underlined[1..15].all(each => each) and not is_underlined[0] and not is_underlined[15]
  expect is_underlined[15..].count(each => each) < 14
}
