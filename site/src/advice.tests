import ./figures { Figure }
import ./picture { Picture }
import ./sweep { dusting, rim, sweep_of }

// Someone who does what the page says, always this many moments after it says so.
pub type Follower { plans: Deque<Hand> }

pub fn Follower.new(moments_late: Size) -> Follower {
  var plans = Deque<Hand>()
  for _ in 0..moments_late { plans.push_back(:lifting) }
  Follower { plans }
}

fn Follower.play_moment(edit self, edit game: Sweep) {
  words = advice_for(game, game.hand).words
  is_holding = words.contains("Hold") or (game.hand == :lowering and not words.ends_with("Let go."))
  @plans.push_back(if is_holding { :lowering } else { :lifting })
  game.advance(@plans.pop_front() else panic("a plan was just made"))
}

// Whether the page comes to say that it's all gathered, within this many rounds of the path.
pub fn Follower.finishes(edit self, take game: Sweep, rounds: Int) -> Bool {
  for _ in 0..rounds * game.path.poses.size {
    @play_moment(edit game)
    if game.tally.strays == 0 and game.hand != :lowering { return true }
  }

  false
}

test "a follower gathers a thin layer and the rim, and scatters only just before an inward turn" {
  set_time_limit(5m)
  (figure, is_clockwise) = (each(Figure.all), each(true, false))
  var game = sweep_of(dusting() + rim(), figure: figure, is_clockwise: is_clockwise)
  moments_late = each(0, 9, 18)
  var follower = Follower(moments_late)
  for _ in 0..3 * game.path.poses.size {
    follower.play_moment(edit game)
    expect game.hand != :lowering
      or any after in 0..20 - moments_late { game.pose(after: after).is_inward() }
  }

  expect game.tally.strays == 0
}

test "a follower gathers the whole of picture 7 in three rounds, at once or 0.3 seconds late" {
  set_time_limit(15m)
  var follower = Follower(each(0, 18))
  expect follower.finishes(Picture(7).sweep(), 3)
}

test "a follower gathers the whole of picture 12 in three rounds, at once or 0.3 seconds late" {
  set_time_limit(15m)
  var follower = Follower(each(0, 18))
  expect follower.finishes(Picture(12).sweep(), 3)
}
