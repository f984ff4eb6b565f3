// One round: a log, the chalk on it and the one cut. The tree is private until the cut, so no
// screen can give away what's inside.
import ./board { Board }
import ./chalk { Mark, Tenths }
import ./clues { Clue, Place }
import ./outside { Outside, has_one_each }
import ./sawmill { Angle, panel_count, saw }
import ./tree { Tree, is_numbered }
import ./yard { LogNumber }

// `yields` has the panels that each angle would have given.
pub data Sawn { tree: Tree, angle: Angle, boards: List<Board>, yields: List<Int> }

pub fn Sawn.is_won(self) -> Bool { panel_count(@boards) >= yard.doors_needed }

// A change to the chalk: where the player was pointing, and the marks before it. They're frozen
// because the whole game is copied for every key.
data Step { place: Place, before: Frozen<List<Mark>> }

pub type Game {
  pub readonly number: LogNumber,
  pub readonly outside: Outside,
  pub readonly marks: List<Mark> = [],
  pub readonly sawn: Sawn? = none,
  tree: Tree,
  promised: List<Int>? = none,  // This is kept until the chalk changes.
  steps: List<Step> = [],       // These can still be undone, and the latest is last.
}
  // The pages are given the outside of this tree, and it has a clue to every branch.
  claim identical(@outside, Outside.of(@tree))
  claim every branch in @tree.branches { @outside.shows(branch) }
  claim is_numbered(@tree.branches)
  claim has_one_each(@outside.clues, @tree.branches)
  claim yard.wins_at_a_few_angles(yard.yields(@tree))

  // A mark has the spot and thickness of its own clue, and no clue has two.
  claim every mark in @marks { is_in_place(mark, @outside.clues) }
  claim every i in 0..@marks.size {
    every j in 0..i { @marks[i].clue is none or @marks[i].clue != @marks[j].clue }
  }

  // The chart is never stale.
  claim if @promised is some(yields) {
    yields.size == 36 and every step in 0..36 {
      yields[step] == panel_count(chalk.forecast(@outside.trunk, @marks, 5 * step))
    }
  }

  // What's shown after the cut comes from the same tree.
  claim if @sawn is some(sawn) {
    identical(sawn.tree, @tree)
      and sawn.boards == saw(@tree.trunk, @tree.segments(), sawn.angle)
      and sawn.yields == yard.yields(@tree)
  }

  // Only `cut` opens the log, and after that nothing changes.
  claim every method except [cut] { identical(@sawn, old @sawn) }
  claim every method {
    if old @sawn is not none { identical(self, old self) }
  }
  claim every method { identical(@tree, old @tree) }

pub spec fn is_in_place(mark: Mark, clues: [Clue]) -> Bool {
  at = mark.clue else return mark.radius is none
  at < clues.size and mark.spot == clues[at].spot and mark.radius == clues[at].radius
}

// Every clue but `changed` has the same chalk in both lists.
pub spec fn keeps_other_clues(before: [Mark], after: [Mark], changed: Size?) -> Bool {
  every mark: Mark {
    if mark.clue is not none and mark.clue != changed { before.has(mark) == after.has(mark) }
  }
}

pub fn Game.new(number: LogNumber) -> Game {
  claim result.sawn is none and result.marks.is_empty()
  claim result.number == number and identical(result.tree, yard.buy(number))

  tree = yard.buy(number)
  Game { number, outside: Outside.of(tree), tree }
}

// Chalks the clue at this place, or the bare bark if there's none, in place of any mark that's
// there. The rest of an end takes no chalk.
pub fn Game.chalk(edit self, place: Place, tenths: Tenths) {
  // A guess can't be changed once the answer is out.
  claim if @sawn is not none { @marks == old @marks }
  claim keeps_other_clues(old @marks, @marks, @outside.clue_at(place))
  claim if @sawn is none and @outside.clue_at(place) is some(at) {
    any mark in @marks { mark.clue == at and mark.tenths == tenths }
  }

  if @sawn is not none { return }
  mark = @new_mark(place, tenths) else return
  if @mark_at(place) != mark { @steps.push(@step_at(place)) }
  if @find_mark(place) is some(index) { _ = @marks.remove(index) }
  @marks.push(mark)
  @promised = none
}

fn Game.new_mark(self, place: Place, tenths: Tenths) -> Mark? {
  if @outside.clue_at(place) is some(at) {
    clue = @outside.clues[at]
    return Mark { spot: clue.spot, tenths, clue: at, radius: clue.radius }
  }

  if place is :bark(spot) { Mark { spot, tenths } } else { none }
}

pub fn Game.rub_out(edit self, place: Place) {
  claim if @sawn is not none { @marks == old @marks }
  claim keeps_other_clues(old @marks, @marks, @outside.clue_at(place))
  claim if @sawn is none and @outside.clue_at(place) is some(at) {
    every mark in @marks { mark.clue != at }
  }

  if @sawn is none and @find_mark(place) is some(index) {
    @steps.push(@step_at(place))
    _ = @marks.remove(index)
    @promised = none
  }
}

// Raises the reach of the mark at this place by 0.2 for each step, as far as a reach can go.
pub fn Game.nudge(edit self, place: Place, steps: Int) {
  claim keeps_other_clues(old @marks, @marks, @outside.clue_at(place))

  if @sawn is none and @find_mark(place) is some(index) {
    tenths = chalk.nudged(@marks[index].tenths, steps)
    if tenths != @marks[index].tenths { @steps.push(@step_at(place)) }
    @marks[index].tenths = tenths
    @promised = none
  }
}

fn Game.step_at(self, place: Place) -> Step { Step { place, before: Frozen.of(@marks) } }

// Takes back the latest step, if there is one, and returns the place where it was taken.
pub fn Game.undo(edit self) -> Place? {
  step = try @steps.pop()
  @marks = step.before.value
  @promised = none
  step.place
}

pub fn Game.mark_at(self, place: Place) -> Mark? { @marks[try @find_mark(place)] }

fn Game.find_mark(self, place: Place) -> Size? {
  if @outside.clue_at(place) is some(at) { return @marks.find_where(mark => mark.clue == at) }
  :bark(spot) = place else return none

  // An end's mark has a spot on the bark too, but can't be reached from there.
  bare = @marks.filter(mark => mark.clue is none)
  @marks.find(bare[try @outside.find_near(bare.map(mark => mark.spot), spot)])
}

pub fn Game.clues_chalked(self) -> Size {
  claim (result == @outside.clues.size) == every at in 0..@outside.clues.size {
    any mark in @marks { mark.clue == at }
  }

  has_mark = List.filled_by(@outside.clues.size, at => @marks.any(mark => mark.clue == at))
  has_mark.count(each => each)
}

pub fn Game.forecast(self, angle: Angle) -> List<Board> {
  chalk.forecast(@outside.trunk, @marks, angle)
}

// The forecast's panels at every angle. It takes 36 cuts, which is too slow for each turn of the
// log.
pub fn Game.promised_yields(edit self) -> List<Int> {
  claim @marks == old @marks and result.size == 36
  claim every step in 0..36 { result[step] == panel_count(@forecast(5 * step)) }

  yields = @promised else chalk.yields(@outside.trunk, @marks)
  if @sawn is none { @promised = yields }
  yields
}

// The sketch at the saw gives nothing away.
pub proof fn forecast_ignores_branches(one: Game, other: Game, angle: Angle) {
  require identical(one.outside.trunk, other.outside.trunk), one.marks == other.marks
  claim one.forecast(angle) == other.forecast(angle)
}

pub fn Game.cut(edit self, angle: Angle) {
  // A log is sawn once, at the angle that was chosen first.
  claim if old @sawn is none {
    @sawn is some(sawn)
      and sawn.angle == angle
      and sawn.boards == saw(@tree.trunk, @tree.segments(), angle)
  } else {
    identical(@sawn, old @sawn)
  }

  if @sawn is not none { return }
  boards = saw(@tree.trunk, @tree.segments(), angle)
  @sawn = Sawn { tree: @tree, angle, boards, yields: yard.yields(@tree) }

  // The answer is out, so neither the cut nor the chalk that led to it can be undone.
  @steps.clear()
}
