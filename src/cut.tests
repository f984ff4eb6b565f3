// The saw's question, and the one cut.
import ./app { App }
import ./player { Player, escape, left, note_in, right, up }
import ./sawmill { Angle }

test "Enter and y saw the log only at the saw, and only once" {
  var player = Player()
  _ = player.press("\rye\ry")
  expect player.app.game.sawn is none
  _ = player.press("s{left}\ry")
  expect player.press("s{left}\rys").contains("You sawed it at 175°")
}

fn question(angle: Angle) -> Text { "Saw at {angle}°? Press y to saw it, once and for all." }

test "an Enter that repeats as it closes the help only asks" {
  var player = Player()
  expect note_in(player.press("s?\r\r\r\r\r")) == question(0)
  expect player.app.game.sawn is none
  expect player.press("y ").contains("4 of 6 doors") and player.app.page == :boards
  expect player.press("u").contains("Nothing to undo.")
}

test "y saws only while the question is up, and any other key takes that away" {
  var player = Player()
  expect player.press("s") == player.press("y") and player.app == App { ..App(1), page: :saw }
  expect player.screen().contains("Enter, then y, saw it")
  expect player.press("{right.repeat(8)}\r").contains(question(40))
  turned = player.press(right)
  expect turned.contains("Saw at 45°") and not turned.contains("Press y")
  expect player.press("y") == turned and player.press("\rbsy") == turned
  expect player.app.game.sawn is none
  expect player.press("\ry ").contains("6 of 6 doors, and 1 to spare")
  expect player.app.sawn().angle == 45
}

test "asking isn't a step to undo" {
  var player = Player()
  expect player.press("[[[[5s\r").contains(question(0))
  bark = player.press("u")
  expect bark.contains("clue 6 of 19") and bark.contains(" 0 of 19 chalked")
  expect player.app.page == :bark and player.app.game.marks.is_empty()
  expect player.press("y") == bark and player.press("s") == player.press("y")
  expect player.app.game.sawn is none
}

test "Esc calls off the cut" {
  var player = Player()
  expect note_in(player.press("s\r{escape}")).starts_with("Saw at 0°. Chalk the scars")
  _ = player.press("y")
  expect player.app.game.sawn is none
}

test "the keys reach every angle that the yard tried, and the saw cuts at the one that's shown" {
  var player = Player((24, 8))
  _ = player.press("s")
  for step in 1..=36 {
    expect player.press(right).contains("Saw at {5 * step % 180}°")
  }

  _ = player.press("{right.repeat(7)}\ry")
  expect player.app.sawn().angle == 35
}

test "whatever keys are pressed, only y saws and only n undoes it" (
  choices: List<u8>,
  starts_sawn: Bool,
) {
  set_time_limit(120s)
  var player = Player((24, 8))
  _ = player.press(if starts_sawn { "s\ry" } else { "" })
  for choice in choices {
    events = player.session.active_events() + [:key(:char('y'), :plain)]
    event = events[choice % events.size]
    before = player.app.game.sawn?.angle
    player.session.send_event(event)
    _ = player.wait(50ms)
    after = player.app.game.sawn?.angle
    if after != before {
      expect event == :key(if before is none { :char('y') } else { :char('n') }, :plain)
    }

    if after is none { expect player.app.page is :bark | :ends | :saw }
  }
}

test "the log is sawn only by a y that answers the question on the screen, at its angle" (
  choices: List<u8>,
) {
  set_time_limit(120s)

  // This leaves little room for the slow picture.
  var player = Player((80, 7)), is_help_open = false
  keys = ["\r", "y", "l", "\r", "s", "?", "y", "b", "u", "5", "\t", "z", "Y", "\x19", " ", up]
  _ = player.press("s")
  var asked: Angle? = none
  for choice in choices {
    key = keys[choice % keys.size]
    can_ask = player.app.page == :saw and not is_help_open
    screen = player.press(key)
    expect player.app.game.sawn?.angle == if key == "y" { asked } else { none }
    if player.app.game.sawn is not none { return }

    asked = if key == "\r" and can_ask { player.app.saw.angle } else { none }
    is_help_open = if is_help_open { key is not "\r" | "?" | " " } else { key == "?" }
    if asked is some(angle) {
      expect screen.contains(question(angle)) and player.wait(200ms) == screen
    } else {
      expect not screen.contains("Press y")
    }
  }
}
