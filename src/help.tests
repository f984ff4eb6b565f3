import ./app { App }
import ./player { Player, escape }

test "the help fits a standard terminal, and takes every key until it's closed" {
  var player = Player()
  help_screen = player.press("s?")
  expect help_screen.contains("six door panels") and help_screen.contains("Press Enter")
  expect not player.press("l\r").contains("six door panels")
  expect player.app == App { ..App(1), page: :saw }
}

test "Esc closes the help" {
  var player = Player()
  expect not player.press("?{escape}").contains("six door panels")
  expect player.press("l").contains("95 cm, 0°")
}

test "the help explains the survey" {
  var player = Player()
  screen = player.press("?")
  for phrase in ["] and [ visit", "with , and .", "oval", "u undoes", "charts", "spoils four."] {
    expect screen.contains(phrase)
  }

  expect screen.contains("the middle of the widest run of underlined angles")
  expect screen.lines()[23].starts_with("╰") and not screen.contains("…")
}
