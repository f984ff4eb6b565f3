import ./player { Player, has_all }

test "the boards, the replay and the next log have to wait for the cut" {
  var player = Player()
  before = player.press("5")
  expect player.press("ogn") == before
  expect player.press("s\ryn").contains("Log 2")
  expect player.app == App(2)
}

test "any log can be played to the end" (number: u32) {
  var player = Player((24, 8), log: number)
  for keys in ["1", "e", "s", "\ry", " ", "s", "b", "g", "l".repeat(3), "n"] {
    _ = player.press(keys)
  }

  expect player.app.game.number == number +% 1
}

test "log 0 follows the last log" {
  var player = Player(log: 4294967295)
  expect has_all(player.press("s\ryn"), ["Log 0 ", " 0 of 18 chalked"])
}
