import ./luck { Luck }
import ./strokes

// These are all the routes that the page can choose, so `path` never panics.
test "every route makes a path" {
  route = Route { figure: each(Figure.all), is_clockwise: each(true, false) }
  expect Path.of(route.poses()) is not none
}

// Whether the brush, lowered here with nothing else in it, brings a grain nearer the center on the
// most extreme of its rolls: short or long, and to the left or the right.
fn surely_gains(pose: Pose, from: Spot) -> Bool {
  most = 255.0 / 256.0
  pose.touches(from)
    and every (first, second) in [(0.0, 0.0), (0.0, most), (most, 0.0), (most, most)] {
      luck = Luck { first, second, third: most, fourth: most }
      strokes.push(pose, 1, from, 1, luck) is some(to) and to.remoteness() < from.remoteness()
    }
}

// It looks outward from the step that served the spot next to this one, which is far quicker.
fn find_gain(poses: [Pose], from: Spot, near: Int) -> Int? {
  for gap in 0..poses.size {
    for step in [near + gap, near - gap] {
      if poses.get(step) is some(pose) and surely_gains(pose, from) { return step }
    }
  }

  none
}

// Passing over a spot isn't enough, since an unfair push is dropped. But if a grain can be brought
// nearer from every spot outside the ring, then push by push it can be brought inside.
test "no spot of the tray traps a stray, on any route" {
  set_time_limit(120s)
  poses = Route { figure: each(Figure.all), is_clockwise: each(true, false) }.path().poses
  var latest = 0, traps = List<Spot>()
  for y in -372..=372 {
    for x in -372..=372 {
      if not 108 * 108 < x * x + y * y <= 372 * 372 { continue }
      if find_gain(poses, Spot { x, y }, latest) is some(step) {
        latest = step
      } else {
        traps.push(Spot { x, y })
      }
    }

    expect traps == []
  }
}

test "the brush stays near the tray, and gathers for a good part of its time" {
  poses = Route { figure: each(Figure.all), is_clockwise: each(true, false) }.poses()
  expect poses.all(pose => pose.at.distance() <= 363.0)
  expect poses.count(pose => pose.is_inward()) > poses.size / 2
}

test "a loop that misses part of the tray is refused" {
  poses = Route { figure: :rings, is_clockwise: true }.poses()
  smaller =
    poses.map(pose => Pose { ..pose, at: Spot { x: pose.at.x * 3 / 4, y: pose.at.y * 3 / 4 } })
  expect Path.of(smaller) is none
  expect Path.of([]) is none
}

test "a path with a jump in it is refused" {
  poses = Route { figure: :rings, is_clockwise: true }.poses()
  expect Path.of(poses[..poses.size - 10].list()) is none
  expect Path.of(poses[..5] + poses[15..]) is none
}
