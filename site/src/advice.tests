import random
import ./figures { Figure }
import ./follower { Follower }
import ./grain { Grain }
import ./helpers/sweeps { dusting, rim, sweep_of }
import ./picture { Picture }
import ./tray { Spot }

// What the page says from step 0 on, as the step at which each saying begins. Spilling counts as
// gathering here.
fn sayings(take game: Sweep, hand: Hand, last_step: Int) -> List<(Int, Text)> {
  var said = List<(Int, Text)>()
  for step in 0..=last_step {
    advice = advice_for(game, hand)
    words = if advice == :spilling { Advice.gathering.words } else { advice.words }
    if said.last()?.1 != words { said.push((step, words)) }
    game.advance(hand)
  }

  said
}

// Picture 7 heads inward from step 107, and outward again from 225.
test "a lifted brush is called down before the turn, and left alone near the center" {
  expect sayings(Picture(7).sweep(), :lifting, 225) == [
    (0, "Let it glide for now."),
    (87, "About to turn inward. Hold to gather."),
    (107, "Heading in. Hold to gather."),
    (198, "Let it glide for now."),
  ]
}

test "a lowered brush is kept down before the turn, and called up 27 steps before the center" {
  expect sayings(Picture(7).sweep(), :lowering, 225) == [
    (0, "Scattering. Let go."),
    (87, "About to turn inward. Hold to gather."),
    (107, "Gathering."),
    (198, "At the center. Let go."),
    (225, "Scattering. Let go."),
  ]
}

// Picture 12 heads inward at steps 112 to 179 and 241 to 363.
test "the warning before a heart's dent is 20 steps, and the call to hold comes again after it" {
  expect sayings(Picture(12).sweep(), :lowering, 364) == [
    (0, "Scattering. Let go."),
    (92, "About to turn inward. Hold to gather."),
    (112, "Gathering."),
    (160, "About to turn outward. Let go."),
    (180, "Scattering. Let go."),
    (221, "About to turn inward. Hold to gather."),
    (241, "Gathering."),
    (337, "At the center. Let go."),
    (364, "Scattering. Let go."),
  ]
}

test "with no strays, a lifted brush is never called down" {
  hand = each(Hand.lifting, Hand.hurrying)
  expect sayings(sweep_of([]), hand, 300) == [(0, "Every grain is in the heap.")]
}

// The code takes a turn to be at the center if the brush is already in the ring as it warns.
test "on every path, the warning is 27 steps before a turn at the center and 20 before any other" {
  var game = sweep_of([], figure: each(Figure.all), is_clockwise: each(true, false))
  var warnings = List<Advice>(), centers = 0
  for _ in 0..=game.path.poses.size {
    advice = advice_for(game, :lowering)
    if advice is :arrived | :turning { warnings.push(advice) }
    if not game.pose().is_inward() and not warnings.is_empty() {
      is_center = game.pose().at.distance() < 5.0
      expect warnings
        == if is_center { List.filled(27, Advice.arrived) } else { List.filled(20, Advice.turning) }
      centers += Int(is_center)
      warnings.clear()
    }

    game.advance(:lifting)
  }

  expect centers == 19
}

test "on every path, the call before an inward turn lasts 20 moments, however Hurry is used" {
  (figure, is_clockwise) = (each(Figure.all), each(true, false))
  var game =
    sweep_of([Grain(:pale, Spot { x: 200, y: 0 })], figure: figure, is_clockwise: is_clockwise)
  var rng = random.new(1), moments_warned = 0, warnings = 0
  share_hurried = each(0.0, 0.5, 0.9, 1.0)
  for _ in 0..game.path.poses.size {
    game.advance(if rng.float() < share_hurried { :hurrying } else { :lifting })
    if advice_for(game, game.hand) == :ready {
      moments_warned += 1
    } else if moments_warned > 0 {
      expect moments_warned == 20
      (moments_warned, warnings) = (0, warnings + 1)
    }
  }

  expect warnings >= 19
}

test "a follower gathers a thin layer and the rim, and scatters only just before an inward turn" {
  set_time_limit(5m)
  (figure, is_clockwise) = (each(Figure.all), each(true, false))
  var game = sweep_of(dusting() + rim(), figure: figure, is_clockwise: is_clockwise)
  moments_late = each(0, 9, 18)
  var follower = Follower(moments_late)
  for _ in 0..3 * game.path.poses.size {
    follower.play_moment(edit game)
    expect game.hand != :lowering
      or any after in 0..20 - moments_late { game.pose(after: after).is_inward() }
  }

  expect game.tally.strays == 0
}

test "a follower gathers the whole of picture 7 in three rounds, at once or 0.3 seconds late" {
  set_time_limit(15m)
  var follower = Follower(each(0, 18))
  expect follower.finishes(Picture(7).sweep(), 3)
}

// A quick player scatters a few grains just over the ring's edge, and can need a round more for
// them.
test "a follower gathers the whole of picture 12 in four rounds at once, or three 0.3 seconds late" {
  set_time_limit(15m)
  (moments_late, rounds) = each((Size(0), 4), (Size(18), 3))
  var follower = Follower(moments_late)
  expect follower.finishes(Picture(12).sweep(), rounds)
}

// These three differ only in the lateness and the rounds. Each takes minutes, so they're separate
// tests, which run side by side. The cases of one test would run one after another.
test "a follower who holds Hurry gathers a picture of each figure in three rounds, 0.2 seconds late" {
  set_time_limit(30m)
  var follower = Follower(12, resting: :hurrying)
  expect follower.finishes(Picture(each(1, 2, 7, 12)).sweep(), 3)
}

test "a follower who holds Hurry gathers a picture of each figure in three rounds, 0.3 seconds late" {
  set_time_limit(30m)
  var follower = Follower(18, resting: :hurrying)
  expect follower.finishes(Picture(each(1, 2, 7, 12)).sweep(), 3)
}

test "a follower who holds Hurry gathers a picture of each figure in four rounds, at once" {
  set_time_limit(30m)
  var follower = Follower(0, resting: :hurrying)
  expect follower.finishes(Picture(each(1, 2, 7, 12)).sweep(), 4)
}
