// One round: a log, the chalk on it and the one cut. The tree is private until the cut, so no
// screen can give away what's inside.
import ./board { Board }
import ./chalk { Mark, Tenths }
import ./clues { Clue, Place }
import ./outside { Outside, has_one_each }
import ./sawmill { Angle, panel_count, saw }
import ./tree { Tree, is_numbered }
import ./yard { LogNumber }

// `yields` has the panels that each angle would really have given.
pub data Sawn { tree: Tree, angle: Angle, boards: List<Board>, yields: List<Int> }

pub fn Sawn.is_won(self) -> Bool { panel_count(@boards) >= yard.doors_needed }

// A change to the chalk that can be undone: where the player was pointing, and the marks before it.
// They're frozen because the whole game is copied for every key.
data Step { place: Place, before: Frozen<List<Mark>> }

pub type Game {
  pub readonly number: LogNumber,
  pub readonly outside: Outside,
  pub readonly marks: List<Mark> = [],
  pub readonly sawn: Sawn? = none,
  tree: Tree,
  cached_forecast_counts: List<Int>? = none,  // These are kept until the chalk changes.
  steps: List<Step> = [],                     // These can still be undone, and the latest is last.
}
  // The pages are given the outside of this tree, and it has a clue to every branch.
  claim identical(@outside, Outside.of(@tree))
  claim every branch in @tree.branches { @outside.shows(branch) }
  claim is_numbered(@tree.branches)
  claim has_one_each(@outside.clues, @tree.branches)
  claim yard.wins_at_a_few_angles(yard.yields(@tree))

  // The marks are in place, and so are any that an undo would bring back.
  claim are_in_place(@marks, @outside.clues)
  claim every step in @steps { are_in_place(step.before.value, @outside.clues) }

  // The chart is never stale.
  claim if @cached_forecast_counts is some(counts) {
    counts.size == 36 and every at in 0..36 {
      counts[at] == panel_count(chalk.forecast(@outside.trunk, @marks, 5 * at))
    }
  }

  // What's shown after the cut comes from the same tree.
  claim if @sawn is some(sawn) {
    identical(sawn.tree, @tree)
      and sawn.boards == saw(@tree.trunk, @tree.segments(), sawn.angle)
      and sawn.yields == yard.yields(@tree)
  }

  // Only `cut` opens the log, and after that nothing changes.
  claim every method except [cut] { identical(@sawn, old @sawn) }
  claim every method {
    if old @sawn is not none { identical(self, old self) }
  }
  claim every method { identical(@tree, old @tree) }
  claim @sawn is none or @steps.is_empty()

  // Nothing else changes the chalk behind the player's back, or adds or loses a step.
  claim every pub method except [chalk, rub_out, nudge, undo] { @marks == old @marks }
  claim every pub method except [chalk, rub_out, nudge, undo, cut] { identical(@steps, old @steps) }

pub spec fn is_in_place(mark: Mark, clues: [Clue]) -> Bool {
  at = mark.clue else return mark.radius is none
  at < clues.size and mark.spot == clues[at].spot and mark.radius == clues[at].radius
}

// A mark has the spot and thickness of its own clue, and no clue has two.
spec fn are_in_place(marks: [Mark], clues: [Clue]) -> Bool {
  (every mark in marks { is_in_place(mark, clues) }) and every i in 0..marks.size {
    every j in 0..i { marks[i].clue is none or marks[i].clue != marks[j].clue }
  }
}

// There's one more step just if the marks have changed, other than in their order.
pub spec fn records_step(before: Game, after: Game, place: Place) -> Bool {
  if is_permutation(before.marks, after.marks) { return identical(after.steps, before.steps) }
  has_added_step(before, after, place)
}

spec fn has_added_step(before: Game, after: Game, place: Place) -> Bool {
  last = after.steps.last() else return false
  identical(after.steps[..after.steps.size - 1], before.steps[..])
    and identical(last.place, place)
    and last.before.value == before.marks
}

// Every clue but `changed` has the same chalk in both lists.
pub spec fn keeps_other_clues(before: [Mark], after: [Mark], changed: Size?) -> Bool {
  every mark: Mark {
    if mark.clue is not none and mark.clue != changed { before.has(mark) == after.has(mark) }
  }
}

pub fn Game.new(number: LogNumber) -> Game {
  claim result.sawn is none and result.marks.is_empty() and result.steps.is_empty()
  claim result.number == number and identical(result.tree, yard.buy(number))

  tree = yard.buy(number)
  Game { number, outside: Outside.of(tree), tree }
}

// Chalks the clue at this place, or the bare bark if there's none, in place of any mark that's
// there. The rest of an end takes no chalk.
pub fn Game.chalk(edit self, place: Place, tenths: Tenths) {
  // A guess can't be changed once the answer is out.
  claim if @sawn is not none { @marks == old @marks }
  claim keeps_other_clues(old @marks, @marks, @outside.clue_at(place))
  claim if @sawn is none and @outside.clue_at(place) is some(at) {
    any mark in @marks { mark.clue == at and mark.tenths == tenths }
  }

  claim records_step(old self, self, place)

  if @sawn is not none { return }
  mark = @new_mark(place, tenths) else return
  is_repeat = @mark_at(place) == mark
  var marks = @marks
  if @find_mark(place) is some(index) { _ = marks.remove(index) }
  marks.push(mark)

  // Repeating a mark only moves it to the end of the list, which isn't a step.
  if is_repeat { @set_marks(marks) } else { @take_step(place, marks) }
  prove if is_repeat { is_permutation(old @marks, @marks) }
  prove if not is_repeat { @marks.count_of(mark) == (old @marks).count_of(mark) + 1 }
}

fn Game.new_mark(self, place: Place, tenths: Tenths) -> Mark? {
  if @outside.clue_at(place) is some(at) {
    clue = @outside.clues[at]
    return Mark { spot: clue.spot, tenths, clue: at, radius: clue.radius }
  }

  if place is :bark(spot) { Mark { spot, tenths } } else { none }
}

pub fn Game.rub_out(edit self, place: Place) {
  claim if @sawn is not none { @marks == old @marks }
  claim keeps_other_clues(old @marks, @marks, @outside.clue_at(place))
  claim if @sawn is none and @outside.clue_at(place) is some(at) {
    every mark in @marks { mark.clue != at }
  }

  claim records_step(old self, self, place)

  if @sawn is none and @find_mark(place) is some(index) {
    var marks = @marks
    _ = marks.remove(index)
    @take_step(place, marks)
  }
}

// Raises the reach of the mark at this place by 0.2 for each nudge, as far as a reach can go.
pub fn Game.nudge(edit self, place: Place, nudges: Int) {
  claim keeps_other_clues(old @marks, @marks, @outside.clue_at(place))
  claim records_step(old self, self, place)

  if @sawn is none and @find_mark(place) is some(index) {
    var marks = @marks
    marks[index].tenths = chalk.nudged(marks[index].tenths, nudges)
    if marks[index] != @marks[index] { @take_step(place, marks) }
  }
}

// Changes the marks in a way that can be undone.
fn Game.take_step(edit self, place: Place, take marks: List<Mark>) {
  proved require @sawn is none and are_in_place(marks, @outside.clues)
  claim @marks == marks and has_added_step(old self, self, place)

  @steps.push(Step { place, before: Frozen.of(@marks) })
  @set_marks(marks)
}

// Every change to the marks comes through here, so that the chart is worked out again.
fn Game.set_marks(edit self, take marks: List<Mark>) {
  proved require @sawn is none and are_in_place(marks, @outside.clues)
  claim @marks == marks

  @marks = marks
  @cached_forecast_counts = none
}

// Takes back the latest step, if there is one, and returns the place where it was taken.
pub fn Game.undo(edit self) -> Place? {
  claim if (old @steps).last() is some(last) {
    result is some(place)
      and identical(place, last.place)
      and @marks == last.before.value
      and identical(@steps[..], (old @steps)[..(old @steps).size - 1])
  } else {
    result is none and identical(self, old self)
  }

  step = try @steps.pop()
  @set_marks(step.before.value)
  step.place
}

spec fn undone(game: Game) -> Game {
  var after = copy game
  _ = after.undo()
  after
}

// After a step and an undo, the player has the same chalk, count and forecast as before, and the
// same earlier steps to go back through.
pub proof fn undo_restores(before: Game, after: Game, place: Place, angle: Angle) {
  require identical(before.outside, after.outside), records_step(before, after, place)
  require not is_permutation(before.marks, after.marks)
  claim undone(after).marks == before.marks and identical(undone(after).steps, before.steps)
  claim undone(after).clues_chalked() == before.clues_chalked()
  claim undone(after).forecast(angle) == before.forecast(angle)
}

pub fn Game.mark_at(self, place: Place) -> Mark? { @marks[try @find_mark(place)] }

fn Game.find_mark(self, place: Place) -> Size? {
  if @outside.clue_at(place) is some(at) { return @marks.find_where(mark => mark.clue == at) }
  :bark(spot) = place else return none

  // An end's mark has a spot on the bark too, but can't be reached from there.
  bare = @marks.filter(mark => mark.clue is none)
  @marks.find(bare[try @outside.find_near(bare.map(mark => mark.spot), spot)])
}

pub fn Game.clues_chalked(self) -> Size {
  claim (result == @outside.clues.size) == every at in 0..@outside.clues.size {
    any mark in @marks { mark.clue == at }
  }

  has_mark = List.filled_by(@outside.clues.size, at => @marks.any(mark => mark.clue == at))
  has_mark.count(each => each)
}

pub fn Game.forecast(self, angle: Angle) -> List<Board> {
  chalk.forecast(@outside.trunk, @marks, angle)
}

// The forecast's panels at every angle. It takes 36 cuts, which is too slow for each turn of the
// log.
pub fn Game.forecast_counts(edit self) -> List<Int> {
  claim @marks == old @marks and result.size == 36
  claim every at in 0..36 { result[at] == panel_count(@forecast(5 * at)) }

  counts = @cached_forecast_counts else chalk.forecast_counts(@outside.trunk, @marks)
  if @sawn is none { @cached_forecast_counts = counts }
  counts
}

// The sketch at the saw gives nothing away.
pub proof fn forecast_ignores_branches(one: Game, other: Game, angle: Angle) {
  require identical(one.outside.trunk, other.outside.trunk), one.marks == other.marks
  claim one.forecast(angle) == other.forecast(angle)
}

pub fn Game.cut(edit self, angle: Angle) {
  // A log is sawn once, at the angle that was chosen first.
  claim if old @sawn is none {
    @sawn is some(sawn)
      and sawn.angle == angle
      and sawn.boards == saw(@tree.trunk, @tree.segments(), angle)
  } else {
    identical(@sawn, old @sawn)
  }

  if @sawn is not none { return }
  boards = saw(@tree.trunk, @tree.segments(), angle)
  @sawn = Sawn { tree: @tree, angle, boards, yields: yard.yields(@tree) }

  // The answer is out, so neither the cut nor the chalk that led to it can be undone.
  @steps.clear()
}
