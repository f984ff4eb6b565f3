// The timber yard, which only sells a log that rewards careful reading.
import random
import ./branch { Segment }
import ./clues { every_branch_leaves_a_clue, knots_on, scar_of }
import ./sawmill { angles, panel_count, saw }
import ./tree { Tree, grow, is_numbered }
import ./trunk { log_length }

pub const doors_needed = 6

// The player's guesses are rough, so this many neighboring angles have to win.
const min_winning_run = 3
const max_winning_angles = 8

pub type LogNumber = u32

// Three neighboring angles make six doors, and at most eight angles do.
pub spec fn wins_at_a_few_angles(panels: [Int]) -> Bool {
  panels.count(count => count >= 6) <= 8 and any at in 0..panels.size {
    panels[at] >= 6 and panels[(at + 1) % panels.size] >= 6 and panels[(at + 2) % panels.size] >= 6
  }
}

// Grows trees until one is fair, which takes a handful. A number always gives the same log.
pub fn buy(number: LogNumber) -> Tree {
  claim wins_at_a_few_angles(yields(result))
  claim is_numbered(result.branches)

  // Every branch of a log that's sold shows on its bark or on an end.
  claim every branch in result.branches {
    scar_of(result.trunk, result.age(), branch) is not none
      or knots_on(:butt, branch).size > 0
      or knots_on(:top, branch).size > 0
  } by {
    every_branch_leaves_a_clue(
      result.trunk,
      result.age(),
      branch,
      branch.segments.find_where(is_in_log) else 0,
    )
  }

  var rng = random.new(number)
  loop {
    candidate = grow(edit rng)

    // A branch that was buried in the stump would leave nothing to read.
    if not candidate.branches.all(branch => branch.segments.any(is_in_log)) { continue }
    if is_fair(yields(candidate)) { return candidate }
  }
}

fn is_in_log(segment: Segment) -> Bool { 0 <= segment.z <= log_length }

// How many panels a tree gives at each of the saw's angles.
pub fn yields(tree: Tree) -> List<Int> {
  claim result.size == 36
  claim every at in 0..36 {
    result[at] == panel_count(saw(tree.trunk, tree.segments(), 5 * at))
  }

  segments = tree.segments()
  angles.map(angle => panel_count(saw(tree.trunk, segments, angle)))
}

fn is_fair(panels: [Int]) -> Bool {
  claim result == wins_at_a_few_angles(panels)

  if panels.count(count => count >= doors_needed) > max_winning_angles { return false }

  // The last angle is next to the first.
  any first in 0..panels.size {
    every offset in 0..min_winning_run { panels[(first + offset) % panels.size] >= doors_needed }
  }
}

expect is_fair([5, 6, 7, 6, 5])
expect is_fair([6, 6, 5, 5, 6])
expect not is_fair([6, 6, 5, 9, 5])
expect not is_fair([6; 9])
expect not is_fair([])

test "every log makes six doors at three neighboring angles, and fails at most" (number: u32) {
  tree = buy(number)
  winning = angles.filter(angle => panel_count(saw(tree.trunk, tree.segments(), angle)) >= 6)
  expect winning.size <= 8
  expect winning.any(angle => winning.has((angle + 5) % 180) and winning.has((angle + 10) % 180))
}
