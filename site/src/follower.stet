// Players for the tests and for the scripts in slow/. The page doesn't use them.
import ./advice { advice_for }
import ./marks { mark_at }
import ./sweep { Hand, Sweep }

// Someone who does what the page says, always this many moments after it says so. `resting`
// is their hand while the brush is up, which is `:hurrying` if they hold Hurry throughout.
pub type Follower { plans: Deque<Hand>, resting: Hand }

pub fn Follower.new(moments_late: Size, resting: Hand = :lifting) -> Follower {
  var plans = Deque<Hand>()
  for _ in 0..moments_late { plans.push_back(resting) }
  Follower { plans, resting }
}

pub fn Follower.play_moment(edit self, edit game: Sweep) {
  words = advice_for(game, game.hand).words
  is_holding = words.contains("Hold") or (game.hand == :lowering and not words.ends_with("Let go."))
  @plans.push_back(if is_holding { :lowering } else { @resting })
  game.advance(@plans.pop_front() else panic("a plan was just made"))
}

// Whether the page comes to say that it's all gathered, within this many rounds of the path.
// Those are counted in steps, since a hurried round has fewer moments.
pub fn Follower.finishes(edit self, take game: Sweep, rounds: Int) -> Bool {
  size = game.path.poses.size
  var steps = 0
  while steps < rounds * size {
    before = game.step
    @play_moment(edit game)
    steps += (game.step - before).floor_mod(size)
    if game.tally.strays == 0 and game.hand != :lowering { return true }
  }

  false
}

// The same for someone who holds from each inward turn until the bar, always this late or early.
pub fn finishes_by_marks(take game: Sweep, moments_late: Int, rounds: Int) -> Bool {
  size = game.path.poses.size
  for _ in 0..rounds * size {
    mark = mark_at(game.path, (game.step - moments_late).floor_mod(size))
    game.advance(if mark == :arrow { :lowering } else { :lifting })
    if game.tally.strays == 0 and game.hand != :lowering { return true }
  }

  false
}
