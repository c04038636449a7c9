import ./figures { Figure }
import ./picture { Picture }
import ./sweep { dusting, sweep_of }

// Someone who does what the page says, always this many moments after it says so.
pub type Follower { plans: Deque<Hand> }

pub fn Follower.new(moments_late: Size) -> Follower {
  var plans = Deque<Hand>()
  for _ in 0..moments_late { plans.push_back(:lifting) }
  Follower { plans }
}

fn Follower.play_moment(edit self, edit game: Sweep) {
  words = advice_for(game, game.hand).words
  is_holding = words.contains("Hold") or (game.hand == :lowering and not words.ends_with("Let go."))
  @plans.push_back(if is_holding { :lowering } else { :lifting })
  game.advance(@plans.pop_front() else panic("a plan was just made"))
}

// Whether the page comes to say that it's all gathered, within this many rounds of the path.
pub fn Follower.finishes(edit self, take game: Sweep, rounds: Int) -> Bool {
  for _ in 0..rounds * game.path.poses.size {
    @play_moment(edit game)
    if game.tally.strays == 0 and game.hand != :lowering { return true }
  }

  false
}

test "a player who follows the advice, and is slow to let go, never scatters and gathers it all" {
  set_time_limit(120s)
  var game = sweep_of(dusting(), figure: each(Figure.all), is_clockwise: each(true, false))
  moments_late = each(0, 18)
  var lifts_at = 0
  for moment in 0..3 * game.path.poses.size {
    words = advice_for(game, game.hand).words
    if words.contains("Hold") or (game.hand == :lowering and not words.ends_with("Let go.")) {
      lifts_at = moment + 1 + moments_late
    }

    game.advance(if moment < lifts_at { :lowering } else { :lifting })
    expect game.hand != :lowering or game.pose().is_inward()
  }

  expect game.tally.strays == 0
}

test "a follower gathers the whole of picture 7 in three rounds, at once or 0.3 seconds late" {
  set_time_limit(15m)
  var follower = Follower(each(0, 18))
  expect follower.finishes(Picture(7).sweep(), 3)
}
