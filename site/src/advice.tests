import ./figures { Figure }
import ./follower { Follower }
import ./picture { Picture }
import ./sweep { dusting, rim, sweep_of }

test "a follower gathers a thin layer and the rim, and scatters only just before an inward turn" {
  set_time_limit(5m)
  (figure, is_clockwise) = (each(Figure.all), each(true, false))
  var game = sweep_of(dusting() + rim(), figure: figure, is_clockwise: is_clockwise)
  moments_late = each(0, 9, 18)
  var follower = Follower(moments_late)
  for _ in 0..3 * game.path.poses.size {
    follower.play_moment(edit game)
    expect game.hand != :lowering
      or any after in 0..20 - moments_late { game.pose(after: after).is_inward() }
  }

  expect game.tally.strays == 0
}

test "a follower gathers the whole of picture 7 in three rounds, at once or 0.3 seconds late" {
  set_time_limit(15m)
  var follower = Follower(each(0, 18))
  expect follower.finishes(Picture(7).sweep(), 3)
}

test "a follower gathers the whole of picture 12 in three rounds, at once or 0.3 seconds late" {
  set_time_limit(15m)
  var follower = Follower(each(0, 18))
  expect follower.finishes(Picture(12).sweep(), 3)
}
