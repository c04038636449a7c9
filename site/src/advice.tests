import ./figures { Figure }
import ./sweep { dusting, sweep_of }

test "a player who follows the advice, and is slow to let go, never scatters and gathers it all" {
  set_time_limit(120s)
  var game = sweep_of(dusting(), figure: each(Figure.all), is_clockwise: each(true, false))
  moments_late = each(0, 18)
  var lifts_at = 0
  for moment in 0..3 * game.path.poses.size {
    words = advice_for(game, game.hand).words
    if words.contains("Hold") or (game.hand == :lowering and not words.ends_with("Let go.")) {
      lifts_at = moment + 1 + moments_late
    }

    game.advance(if moment < lifts_at { :lowering } else { :lifting })
    expect game.hand != :lowering or game.pose().is_inward()
  }

  expect game.tally.strays == 0
}
