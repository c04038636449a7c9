// What's drawn along the brush's path.
import ./path { Path }

// An arrow means to hold the brush down, the bar to let go, and a dot to leave it up.
pub type Mark = arrow | bar | dot

// The bar comes this early so that a player who's a little late still lifts before the turn.
const steps_before_turn = 18

spec fn heads_in(path: Path, step: Int) -> Bool { path.poses[step % path.poses.size].is_inward() }

pub fn mark_at(path: Path, step: Size) -> Mark {
  spec has_room = every after in 0..18 { heads_in(path, step + after) }

  // The bar is just 18 steps before an outward turn, and there's no arrow from there on.
  claim (result == :bar) == (has_room and not heads_in(path, step + 18))
  claim (result == :arrow) == (has_room and heads_in(path, step + 18))

  size = path.poses.size
  if any after in 0..steps_before_turn { not path.poses[(step + after) % size].is_inward() } {
    return :dot
  }

  if path.poses[(step + steps_before_turn) % size].is_inward() { :arrow } else { :bar }
}
