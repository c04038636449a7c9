import ./grain { Grain }
import ./tray { Spot }

// A heap of 300 saffron grains and 100 cobalt ones, and 500 strays of vermilion.
fn pouring_after(seconds: F64) -> Pouring {
  (heaped, astray) = (Spot { x: 0, y: 0 }, Spot { x: 200, y: 0 })
  grains = List.filled_by(400, i => Grain(if i % 4 == 0 { :cool } else { :warm }, heaped))
  var pouring = Pouring(grains + List.filled(500, Grain(:bold, astray)))
  pouring.advance(seconds)
  pouring
}

// The pixels of a color that are painted, as their places in the scene.
fn painted(pouring: Pouring, color: Color) -> List<Point> {
  var pixels = List.filled(width * height, u32(0)), found = List<Point>()
  paint(edit pixels, pouring, :ember)
  first = Int(color) * light_steps
  shades = Set.of(sand_pixels.shades_of(:ember)[first..first + light_steps])
  for at, pixel in pixels {
    if pixel != 0 and shades.has(pixel) {
      found.push(Point { x: F64(at % width), y: F64(at / width) })
    }
  }

  found
}

test "the bowl waits, and then empties steadily" {
  expect [0.0, 1.5, 4.0, 11.5, 99.0].map(time => pouring_after(time).fallen())
    == [0, 0, 100, 400, 400]
  expect pouring_after(0.0).share_of(:warm) == 0.75 and pouring_after(0.0).share_of(:bold) == 0.0
}

test "at first, all the sand is in the bowl" {
  saffron = painted(pouring_after(0.0), :warm)
  expect saffron.size > 100
  expect saffron.all(at => (at.x - stream.bowl.x).hypot(at.y - stream.bowl.y) < stream.bowl_radius)
}

test "the water has the heap's colors in their proportions, and none of the strays'" {
  pouring = pouring_after(9.0)
  [saffron, cobalt, vermilion] = [Color.warm, Color.cool, Color.bold].map(color => {
    painted(pouring, color).count(at => at.x > stream.splash.x + 50.0)
  }) else panic("there are three colors")

  expect cobalt > 150 and 27 * cobalt < 10 * saffron < 33 * cobalt and vermilion == 0
}

test "in the end, the stream runs clear" {
  expect not has_run_clear(pouring_after(21.0)) and has_run_clear(pouring_after(22.0))
  expect painted(pouring_after(22.0), each(Color.all)).is_empty()
}

test "an empty heap pours nothing" {
  var pouring = Pouring([])
  pouring.advance(5.0)
  expect painted(pouring, :warm).is_empty()
}
