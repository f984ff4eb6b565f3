import ./player { Player }

test "= zooms as + does, and _ as - does" {
  var player = Player()
  expect player.press("=====lk").contains("91 cm, 2°")
  expect player.press("_____lk").contains("96 cm, 12°")
}

test "Ctrl-H rubs out on the ends and on the bark, and doesn't move the pointer" {
  var on_end = Player(), on_bark = Player()
  expect on_end.press("e[2").contains(" 1 of 19 chalked")
  expect on_end.press("\x08").contains(" 0 of 19 chalked")
  expect on_end.press("u").contains(" 1 of 19 chalked") and on_end.app.game.marks[0].tenths == 2

  expect on_bark.press("5\x08").contains("90 cm, 0°") and on_bark.app.game.marks.is_empty()
  expect on_bark.press("5h").contains("85 cm, 0°") and on_bark.app.game.marks.size == 1
}

// A key, and then each other way that terminals send it or the key that stands for it.
const spellings: List<List<Text>> = [
  ["x", "\x7f", "\x08"],
  ["h", "\x1b[D", "\x1bOD"],
  ["l", "\x1b[C", "\x1bOC"],
  ["k", "\x1b[A", "\x1bOA"],
  ["j", "\x1b[B", "\x1bOB"],
  ["\x1b[H", "\x1bOH", "\x1b[1~", "\x1b[7~"],
  ["\x1b[F", "\x1bOF", "\x1b[4~", "\x1b[8~"],
]

test "a key does the same however the terminal sends it" (number: u32, choices: List<u8>) {
  keys = "5[]e0bs\ru?".char_list()
  played = "5" + choices.map(choice => "{keys[choice % keys.size]}").join("")
  var player = Player((80, 3), log: number)
  _ = player.press(played)
  before = copy player.app
  for ways in spellings {
    results = ways.map(way => {
      player.app = before
      _ = player.press(way)
      copy player.app
    })

    expect results.all(result => result == results[0])
  }
}
