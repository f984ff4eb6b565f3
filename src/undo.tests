// Taking back changes to the chalk with `u`.
import ./app { App, Page }
import ./chalk { Mark }
import ./clues { Place, Spot }
import ./player { Player, counts_in, has_all, mark_shown, note_in, note_line, survey_of_log_1 }

const nothing_to_undo = "Nothing to undo."

test "on a fresh log, u says that there's nothing to undo" {
  var player = Player()
  expect note_in(player.press("u")) == nothing_to_undo
  expect player.app.pointer() == :bark(Spot { z: 900, bearing: 0 })
  expect note_in(player.press("]")).starts_with("98 cm, 66°: a live branch")
}

test "every page says so in place of its note until the next key, even one that does nothing" {
  var player = Player()
  before = player.press(each("b", "e", "s", "s\ry ", "s\rygl"))
  during = player.press("u")
  expect note_in(during) == nothing_to_undo
  expect during.lines().size == before.lines().size
  for at, line in before.lines() { expect at == note_line or during.lines()[at] == line }
  expect player.wait(200ms) == during and player.press("u") == during
  expect player.press("z") == before
}

test "after the cut there's nothing to undo, on any page" {
  var player = Player()
  _ = player.press("e[2b[[[[5,s\ry " + each("b", "e", "s", "o", "gl"))
  before = copy player.app
  expect note_in(player.press("u")) == nothing_to_undo
  expect player.app == App { ..before, remark: nothing_to_undo }
}

test "the boards go on unrolling behind the message" {
  var player = Player()
  _ = player.press("5s\ryu")
  screen = player.wait(7s)
  expect screen.contains("Board 8") and note_in(screen) == nothing_to_undo
}

test "the next log starts with nothing to undo, and has steps of its own" {
  var player = Player()
  screen = player.press("5s\rynu")
  expect screen.contains("Log 2") and note_in(screen) == nothing_to_undo
  expect note_in(player.press("5u")) != nothing_to_undo and player.app == App(2)
}

test "u takes back a stray digit, and then each key that fitted the mark" {
  var player = Player()
  expect mark_shown(player.press("[[[[5,,")) == "4.6" and mark_shown(player.press("9")) == "9"
  for mark in ["4.6", "4.8", "5", ""] { expect mark_shown(player.press("u")) == mark }
  expect has_all(player.screen(), ["clue 6 of 19", " 0 of 19 chalked"])
  expect note_in(player.screen()) != nothing_to_undo
    and note_in(player.press("u")) == nothing_to_undo
}

test "u passes over looking around, and keys that changed nothing" {
  var player = Player()
  expect mark_shown(player.press("[[[[5]]]]0.0")) == "10"
  expect player.press("]x,").contains("clue 11 of 19")
  screen = player.press("u")
  expect has_all(screen, ["clue 10 of 19", " 1 of 19 chalked"]) and mark_shown(screen) == ""
  expect mark_shown(player.press("[[[[")) == "5" and player.screen().contains("clue 6 of 19")
}

test "u opens the page where the step was taken, and leaves the zooms" {
  var player = Player()
  expect player.press("e[2.\x7fb++").contains(" 0 of 19 chalked")
  expect has_all(player.press("u"), ["clue 19 of 19", "The top", "2.2", " 1 of 19 chalked"])
  expect player.app.page == :ends and player.app.ends.zoom == 0
  expect player.press("b").contains("90 cm, 0°") and player.app.bark.zoom == 2
}

test "u brings back a mark on bare bark that another replaced" {
  var player = Player()
  _ = player.press("5+++l7]")
  expect player.app.game.marks is [moved] and moved.spot.z == 910 and moved.tenths == 7
  expect player.press("u").contains("91 cm, 0°")
  expect player.app.game.marks is [mark] and mark.spot.z == 900 and mark.tenths == 5
  expect player.press("u").contains("90 cm, 0°") and player.app.game.marks.is_empty()
}

test "a step that was taken back never returns" {
  var player = Player()
  expect mark_shown(player.press("[[[[5,,u")) == "4.8" and mark_shown(player.press("3")) == "3"
  for mark in ["4.8", "5", "", ""] { expect mark_shown(player.press("u")) == mark }
}

test "u does nothing while the help is open" {
  var player = Player()
  expect player.press("[[[[5?") == player.press("u")
  expect mark_shown(player.press("\r")) == "5" and mark_shown(player.press("u")) == ""
}

// What a player would have to remember of a step, in order to take it back by hand.
data Recalled { page: Page, pointer: Place?, marks: List<Mark> }

fn in_order(marks: [Mark]) -> List<Mark> {
  marks.sorted_by(mark => (mark.spot, mark.clue is none, mark.clue else 0))
}

test "u takes back each key that changed a mark, latest first, and nothing else" (
  number: u32,
  choices: List<u8>,
) {
  var player = Player((80, 3), log: number), steps = List<Recalled>()
  keys = "u0[5.]e,xl+b\x7f1hk-s\tu".char_list()
  played = "5l5e[0" + choices.map(choice => "{keys[choice % keys.size]}").join("")
  for key in (played + "u".repeat(played.size)).chars {
    before = copy player.app
    _ = player.press("{key}")
    after = copy player.app
    if key != 'u' {
      if in_order(after.game.marks) != in_order(before.game.marks) {
        steps.push(Recalled {
          page: before.page,
          pointer: before.pointer(),
          marks: before.game.marks,
        })
      }
    } else if steps.pop() is some(step) {
      expect Recalled { page: after.page, pointer: after.pointer(), marks: after.game.marks }
        == step
      expect (after.bark.zoom, after.ends.zoom) == (before.bark.zoom, before.ends.zoom)
      expect after.saw == before.saw
      expect if step.page is :bark { after.ends == before.ends } else { after.bark == before.bark }
    } else {
      expect after == App { ..before, remark: nothing_to_undo }
    }
  }

  expect steps.is_empty() and player.app.game.marks.is_empty()
}

test "u brings back the chart, and leaves the saw at its angle" {
  var player = Player()
  whole = player.press(survey_of_log_1 + "sllllllll")
  without = counts_in(player.press("e[[[[[[[[[xs"), "chalk")
  expect without[0] == 6 and without[8] == 8

  bark = player.press("u")
  expect bark.contains("clue 10 of 19") and bark.contains("19 of 19 chalked")
  expect player.app.page == :bark
    and player.app.game.mark_at(:bark(player.app.bark.spot))?.tenths == 10

  saw = player.press("s")
  counts = counts_in(saw, "chalk")
  expect saw.contains("Saw at 40°") and counts[0] == 4 and counts[8] == 7 and saw == whole
}
