// One round: a log, the chalk on it and the one cut. The tree is private until the cut, so no
// screen can give away what's inside.
import ./board { Board }
import ./chalk { Mark, Tenths }
import ./clues { Place }
import ./outside { Outside }
import ./sawmill { Angle, panel_count, saw }
import ./tree { Tree, is_numbered }
import ./yard { LogNumber }

// `yields` has the panels that each angle would have given.
pub data Sawn { tree: Tree, angle: Angle, boards: List<Board>, yields: List<Int> }

pub fn Sawn.is_won(self) -> Bool { panel_count(@boards) >= yard.doors_needed }

pub type Game {
  pub readonly number: LogNumber,
  pub readonly outside: Outside,
  pub readonly marks: List<Mark> = [],
  pub readonly sawn: Sawn? = none,
  tree: Tree,
  promised: List<Int>? = none,  // This is kept until the chalk changes.
}
  // The pages are given the outside of this tree, and it has a clue to every branch.
  claim identical(@outside, Outside.of(@tree))
  claim every branch in @tree.branches { @outside.shows(branch) }
  claim is_numbered(@tree.branches)
  claim yard.wins_at_a_few_angles(yard.yields(@tree))

  // What's shown after the cut comes from the same tree.
  claim if @sawn is some(sawn) {
    identical(sawn.tree, @tree)
      and sawn.boards == saw(@tree.trunk, @tree.segments(), sawn.angle)
      and sawn.yields == yard.yields(@tree)
  }

  // Only `cut` opens the log, and after that nothing changes.
  claim every method except [cut] { identical(@sawn, old @sawn) }
  claim every method {
    if old @sawn is not none { identical(self, old self) }
  }
  claim every method { identical(@tree, old @tree) }

pub fn Game.new(number: LogNumber) -> Game {
  claim result.sawn is none and result.marks.is_empty()
  claim result.number == number and identical(result.tree, yard.buy(number))

  tree = yard.buy(number)
  Game { number, outside: Outside.of(tree), tree }
}

// Chalks the clue at this place, or the bare bark if there's none, in place of any mark that's
// there. The rest of an end takes no chalk.
pub fn Game.chalk(edit self, place: Place, tenths: Tenths) {
  // A guess can't be changed once the answer is out.
  claim if @sawn is not none { @marks == old @marks }

  if @sawn is not none { return }
  @rub_out(place)
  @promised = none
  if @outside.clue_at(place) is some(at) {
    clue = @outside.clues[at]
    @marks.push(Mark { spot: clue.spot, tenths, clue: at, radius: clue.radius })
  } else if place is :bark(spot) {
    @marks.push(Mark { spot, tenths })
  }
}

pub fn Game.rub_out(edit self, place: Place) {
  claim if @sawn is not none { @marks == old @marks }

  if @sawn is none and @find_mark(place) is some(index) {
    _ = @marks.remove(index)
    @promised = none
  }
}

// Raises the reach of the mark at this place by 0.2 for each step, as far as a reach can go.
pub fn Game.nudge(edit self, place: Place, steps: Int) {
  if @sawn is none and @find_mark(place) is some(index) {
    @marks[index].tenths = chalk.nudged(@marks[index].tenths, steps)
    @promised = none
  }
}

pub fn Game.mark_at(self, place: Place) -> Mark? { @marks[try @find_mark(place)] }

fn Game.find_mark(self, place: Place) -> Size? {
  if @outside.clue_at(place) is some(at) { return @marks.find_where(mark => mark.clue == at) }
  :bark(spot) = place else return none

  // An end's mark has a spot on the bark too, but can't be reached from there.
  bare = @marks.filter(mark => mark.clue is none)
  @marks.find(bare[try @outside.find_near(bare.map(mark => mark.spot), spot)])
}

pub fn Game.clues_chalked(self) -> Size { @marks.count(mark => mark.clue is not none) }

pub fn Game.forecast(self, angle: Angle) -> List<Board> {
  chalk.forecast(@outside.trunk, @marks, angle)
}

// The forecast's panels at every angle. It takes 36 cuts, which is too slow for each turn of the
// log.
pub fn Game.promised_yields(edit self) -> List<Int> {
  yields = @promised else chalk.yields(@outside.trunk, @marks)
  if @sawn is none { @promised = yields }
  yields
}

// The sketch at the saw gives nothing away.
pub proof fn forecast_ignores_branches(one: Game, other: Game, angle: Angle) {
  require identical(one.outside.trunk, other.outside.trunk), one.marks == other.marks
  claim one.forecast(angle) == other.forecast(angle)
}

pub fn Game.cut(edit self, angle: Angle) {
  // A log is sawn once, at the angle that was chosen first.
  claim if old @sawn is none {
    @sawn is some(sawn)
      and sawn.angle == angle
      and sawn.boards == saw(@tree.trunk, @tree.segments(), angle)
  } else {
    identical(@sawn, old @sawn)
  }

  if @sawn is not none { return }
  boards = saw(@tree.trunk, @tree.segments(), angle)
  @sawn = Sawn { tree: @tree, angle, boards, yields: yard.yields(@tree) }
}
