// Going from clue to clue with the brackets.
import ./app { App }
import ./clues { Spot }
import ./player { Player, has_all }

test "from bare bark, the brackets go to the clues on each side" {
  var forward = Player(), back = Player()
  expect forward.screen().contains("90 cm, 0°") and not forward.screen().contains("clue ")
  expect has_all(forward.press("]"), ["clue 10 of 19", "98 cm, 66°"])
  expect has_all(back.press("["), ["clue 9 of 19", "80 cm, 323°"])
}

test "the brackets open a clue's page at the zoom that it had, and wrap around" {
  var player = Player()
  _ = player.press(each("", "s\ry"))
  expect has_all(player.press("e+b+++" + "]".repeat(9)), ["clue 18 of 19", "165 cm, 4°"])
  expect has_all(player.press("]"), ["clue 19 of 19", "The top, 126°", "a knot"])
  expect player.app.page == :ends and player.app.ends.zoom == 1
  expect has_all(player.press("]"), ["clue 1 of 19", " 2 cm, 47°"])
  expect player.app.page == :bark and player.app.bark.zoom == 3
  expect player.press("[").contains("clue 19 of 19")
}

test "the brackets count from a clue when the pointer is off its middle" {
  var player = Player()
  expect player.press("]" + each("+h", "+l", "j", "k")).contains("clue 10 of 19")
  (key, next) = each(("]", 11), ("[", 9))
  expect player.press(key).contains("clue {next} of 19")
}

test "clues that are as far from the butt are each visited" {
  var player = Player(log: 20)
  player.app.bark.spot = Spot { z: 1295, bearing: 180 }
  expect has_all(player.press("["), ["clue 14 of", "129 cm, 46°"])
  expect has_all(player.press("]"), ["clue 15 of", "129 cm, 302°"])
}

test "from an end's rings, the brackets count from that end and the pointer's bearing" {
  var player = Player()
  expect player.press("e]").contains("clue 1 of 19")
  expect player.press("e[").contains("clue 19 of 19")
  (bearing, key, next) = each(
    (100, "[", 18),
    (100, "]", 19),
    (126, "[", 19),
    (126, "]", 19),
    (150, "[", 19),
    (150, "]", 1),
  )
  player.app.ends.point_at(:top, player.app.game.outside.trunk.point_at(1800, bearing, 0.8))
  expect player.press(key).contains("clue {next} of 19")
}

test "the brackets do nothing at the saw" {
  var player = Player()
  _ = player.press("s]][")
  expect player.app == App { ..App(1), page: :saw }
}

test "a bracket visits every clue once before it repeats" (
  number: u32,
  start: Spot,
  is_back: Bool,
) {
  var player = Player((80, 4), log: number)  // One row of picture is quick to paint.
  player.app.bark.spot = start
  clues = copy player.app.game.outside.clues
  visited = List.filled_by(clues.size + 1, _ => {
    name = player.press(if is_back { "[" } else { "]" }).cut_text(" clue ").1 else panic("no clue")
    at = (name.cut(' ').0.to_int() else panic("it has no number")) - 1
    expect player.app.pointer()?.spot(player.app.game.outside.trunk) == clues[at].spot
    at
  })

  expect Set.of(visited[1..]).size == clues.size and visited.first() == visited.last()
}
