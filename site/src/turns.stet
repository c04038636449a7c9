// The path's turns, where the brush starts or stops heading inward, and how Hurry eases off round
// them. A `step` here counts from the path's start, and goes round past either end.
import ./path { Path }

// The claims about turns, here and in the sweep, the advice and the marks, are put in these terms.
// No code calls them, and they share no constant with it, so that a slip in either one shows.

pub spec fn heads_in(path: Path, step: Int) -> Bool {
  path.poses[step.floor_mod(path.poses.size)].is_inward()
}

// Whether this is one of the 20 steps before an inward turn, where the page warns of it.
pub spec fn is_turn_coming(path: Path, step: Int) -> Bool {
  not heads_in(path, step) and any after in 1..=20 { heads_in(path, step + after) }
}

// Whether this is from 24 steps before an inward turn to 11 after.
pub spec fn is_near_turn(path: Path, step: Int) -> Bool {
  any turn in step - 11..=step + 24 { heads_in(path, turn) and not heads_in(path, turn - 1) }
}

pub fn is_inward_at(path: Path, step: Size) -> Bool {
  claim result == heads_in(path, step)

  path.poses[step % path.poses.size].is_inward()
}

// Hurry eases off from this many steps before an inward turn, until this many after it. That leaves
// a player the whole warning, and a little longer to press.
const eased_before_turn = 24
const eased_after_turn = 11

// How many steps a hurried brush takes in a moment, from this one.
pub fn hurried_pace(path: Path, step: Size) -> Size {
  claim result == if is_near_turn(path, step) { 1 } else { 4 }
  claim every skipped in 1..result { not is_turn_coming(path, step + skipped) }

  (from, to) = (step - eased_after_turn, step + eased_before_turn)
  if any turn in from..=to { turns_inward(path, turn) } { return 1 }

  prove every skipped in step + 1..step + 4 { not is_turn_coming(path, skipped) } by {
    if not heads_in(path, skipped) { stays_outward(path, skipped, skipped + 20) }
  }

  4
}

fn turns_inward(path: Path, step: Int) -> Bool {
  claim result == (heads_in(path, step) and not heads_in(path, step - 1))

  size = path.poses.size
  path.poses[step.floor_mod(size)].is_inward()
    and not path.poses[(step - 1).floor_mod(size)].is_inward()
}

// A brush that isn't heading inward can come to do so only by a turn.
proof fn stays_outward(path: Path, from: Int, to: Int) {
  require not heads_in(path, from) and every turn in from + 1..=to { not turns_inward(path, turn) }
  claim every step in from..=to { not heads_in(path, step) }
  decreases max(to - from, 0)

  if to > from { stays_outward(path, from, to - 1) }
}
