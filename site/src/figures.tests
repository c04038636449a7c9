// These are all the routes that the page can choose, so `path` never panics.
test "every route makes a path" {
  route = Route { figure: each(Figure.all), is_clockwise: each(true, false) }
  expect Path.of(route.poses()) is not none
}

test "the brush stays near the tray, and gathers for a good part of its time" {
  poses = Route { figure: each(Figure.all), is_clockwise: true }.poses()
  expect poses.all(pose => pose.at.distance() <= 363.0)
  expect poses.count(pose => pose.is_inward()) > poses.size / 2
}

test "a loop that misses part of the tray is refused" {
  poses = Route { figure: :rings, is_clockwise: true }.poses()
  smaller =
    poses.map(pose => Pose { ..pose, at: Spot { x: pose.at.x * 3 / 4, y: pose.at.y * 3 / 4 } })
  expect Path.of(smaller) is none
  expect Path.of([]) is none
}

test "a path with a jump in it is refused" {
  poses = Route { figure: :rings, is_clockwise: true }.poses()
  expect Path.of(poses[..poses.size - 10].list()) is none
  expect Path.of(poses[..5] + poses[15..]) is none
}
