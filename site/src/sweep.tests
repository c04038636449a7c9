import ./figures { Figure }
import ./grain { Grain }
import ./helpers/sweeps { dusting, rim, sweep_of }
import ./picture { Picture }

// Plays once round the whole path, lowering the brush wherever `lowers` says.
fn play_round(edit sweep: Sweep, lowers: fn(Pose) -> Bool) {
  for _ in 0..sweep.path.poses.size {
    sweep.advance(if lowers(sweep.pose(after: 1)) { :lowering } else { :lifting })
  }
}

fn is_careful(pose: Pose) -> Bool { pose.is_inward() and pose.at.distance() > 50.0 }

test "a careful player can gather every grain, whatever the route" {
  set_time_limit(120s)
  grains = if each(true, false) { dusting() } else { rim() }
  var sweep = sweep_of(grains, figure: each(Figure.all), is_clockwise: each(true, false))
  for _ in 0..2 { play_round(edit sweep, is_careful) }
  expect sweep.tally.strays == 0 and sweep.tally.heaped == sweep.sand.laid
}

test "a player who never lifts the brush leaves most of the sand astray" {
  var sweep = sweep_of(dusting())
  play_round(edit sweep, _ => true)
  expect sweep.tally.strays > sweep.sand.grains.size / 2
  expect sweep.strokes == 1
}

test "a brush that's never lowered goes round and round, and moves nothing" {
  var sweep = sweep_of(dusting())
  for _ in 0..3 { play_round(edit sweep, _ => false) }
  expect sweep.step == 0 and sweep.strokes == 0 and sweep.sand.grains == dusting()
}

test "hurrying is four times as fast, and each lowering is a stroke" {
  var sweep = sweep_of([])
  hands: [Hand] = [:lowering, :lowering, :hurrying, :lowering, :lifting, :lifting, :lowering]
  for hand in hands { sweep.advance(hand) }
  expect sweep.step == 10 and sweep.strokes == 3
}

test "the tally counts each color in the ring, and the rest as strays" {
  sweep = sweep_of([
    Grain(:warm, Spot { x: 0, y: 108 }),
    Grain(:warm, Spot { x: 0, y: 109 }),
    Grain(:deep, Spot { x: 5, y: 5 }),
    Grain(:deep, Spot { x: -5, y: 5 }),
  ])
  expect sweep.tally == Tally { heaped: [0, 1, 0, 0, 2, 0], strays: 1 }
}

test "strays are pointed out once there are no more than 150" {
  (heaped, astray) = (Grain(:pale, Spot { x: 0, y: 0 }), Grain(:pale, Spot { x: 200, y: -7 }))
  expect sweep_of([heaped, astray]).last_strays() == [Spot { x: 200, y: -7 }]
  expect sweep_of(List.filled(150, astray) + [heaped]).last_strays().size == 150
  expect sweep_of(List.filled(151, astray)).last_strays().is_empty()
}

test "a whole picture can be gathered into one heap, which is highest in the middle" {
  set_time_limit(10m)
  picture = Picture(7)
  var sweep = Sweep(Sand(picture.grains()), picture.route.path())
  play_round(edit sweep, pose => pose.is_inward() and pose.at.distance() > 20.0)

  // A full brush spills, so once round isn't enough.
  expect 1000 < sweep.tally.strays < 20000
  for _ in 0..2 {
    play_round(edit sweep, pose => pose.is_inward() and pose.at.distance() > 20.0)
  }

  expect sweep.tally.strays == 0 and sweep.tally.heaped == sweep.sand.laid

  depths = [0, 40, 80].map(y => sweep.sand.depths[cell_of(Spot { x: 0, y })])
  expect depths[0] > depths[1] > depths[2]
}
