// What's drawn along the brush's path.
import ./path { Path }
import ./turns { heads_in, is_inward_at }

// An arrow means to hold the brush down, the bar to let go, and a dot to leave it up.
pub type Mark = arrow | bar | dot

// The bar comes this early so that a player who's a little late still lifts before the turn.
const steps_before_turn = 18

pub fn mark_at(path: Path, step: Size) -> Mark {
  spec has_room = every after in 0..18 { heads_in(path, step + after) }

  // The bar is just 18 steps before an outward turn, and there's no arrow from there on.
  claim (result == :bar) == (has_room and not heads_in(path, step + 18))
  claim (result == :arrow) == (has_room and heads_in(path, step + 18))

  if any after in 0..steps_before_turn { not is_inward_at(path, step + after) } { return :dot }
  if is_inward_at(path, step + steps_before_turn) { :arrow } else { :bar }
}
