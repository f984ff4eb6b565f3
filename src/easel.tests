import ./player { Player, note_in, note_line }

test "the picture catches up with a burst of keys in one step" {
  var hurried = Player(), patient = Player()
  before = hurried.screen().lines()
  hurried.session.send_keys("kkk")
  during = hurried.screen()
  expect during.lines()[..note_line] == before[..note_line] and note_in(during).contains("30°")

  hurried.session.advance(paint_delay)
  for _ in 0..3 { _ = patient.press("k") }
  expect hurried.screen() == patient.screen() and hurried.screen() != during
}
