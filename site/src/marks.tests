import ./figures { Figure, Route }
import ./follower { finishes_by_marks }
import ./picture { Picture }

fn marks(path: Path, from: Size, to: Size) -> List<Mark> {
  List.filled_by(to - from, i => mark_at(path, from + i))
}

test "picture 7's arrows run from step 107 to a bar at 207, with none from there to the turn" {
  expect marks(Picture(7).route.path(), 0, 226)
    == List.filled(107, Mark.dot)
      + List.filled(100, Mark.arrow)
      + [Mark.bar]
      + List.filled(18, Mark.dot)
}

test "picture 12's first two bars are at steps 162 and 346" {
  path = Picture(12).route.path()
  expect List.filled_by(400, step => step).filter(step => mark_at(path, step) == :bar) == [162, 346]
}

test "on every path, each inward stroke begins with arrows, and those end in a bar" {
  path = Route { figure: each(Figure.all), is_clockwise: each(true, false) }.path()
  size = path.poses.size
  for step in 0..size {
    (mark, next) = (mark_at(path, step), mark_at(path, step + 1))
    turns_in = not path.poses[step].is_inward() and path.poses[(step + 1) % size].is_inward()
    expect turns_in == (mark == :dot and next == :arrow)
    expect (next == :bar) == (mark == :arrow and next != :arrow)
  }
}

test "holding until the bar gathers all of picture 7 in three rounds, on time or six moments off" {
  set_time_limit(15m)
  expect finishes_by_marks(Picture(7).sweep(), each(-6, 0, 6), 3)
}

test "holding until the bar gathers all of picture 8 in three rounds" {
  set_time_limit(15m)
  expect finishes_by_marks(Picture(8).sweep(), 0, 3)
}

test "holding until the bar gathers all of picture 12 in three rounds, on time or six moments off" {
  set_time_limit(15m)
  expect finishes_by_marks(Picture(12).sweep(), each(-6, 0, 6), 3)
}
