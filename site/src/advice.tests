import ./figures { Figure }
import ./sweep { dusting, sweep_of }

test "a player who reads only the advice, a little late, never scatters and gathers it all" {
  set_time_limit(120s)
  var game = sweep_of(dusting(), figure: each(Figure.all), is_clockwise: each(true, false))

  // What the player has decided, and will do at the next moment or up to 0.3 seconds later.
  var decided = Deque<Hand>()
  for _ in 0..each(0, 18) { decided.push_back(:lifting) }
  for _ in 0..3 * game.path.poses.size {
    words = advice_for(game, game.hand).words
    holds_on = game.hand == :lowering and not words.ends_with("Let go.")
    decided.push_back(if holds_on or words.contains("Hold") { :lowering } else { :lifting })
    game.advance(decided.pop_front() else panic("a hand was just decided"))
    expect game.hand != :lowering or game.pose().is_inward()
  }

  expect game.tally.strays == 0
}
