import ./brush { unit }
import ./strokes { capacity }

// Sand as it lies in a picture, with a grain at every other spot of a rectangle.
fn layer(left: Int, top: Int, width: Int, height: Int) -> List<Grain> {
  var grains = List<Grain>()
  for y in top..top + height by 2 {
    for x in left..left + width by 2 {
      grains.push(Grain(Color.all[grains.size % 6], Spot { x, y }))
    }
  }

  grains
}

fn tower(count: Int, at: Spot) -> Sand { Sand(List.filled(count, Grain(:warm, at))) }

test "level sand stays where it is" {
  var sand = Sand(layer(-41, 100, 80, 80))
  for _ in 0..20 { expect sand.advance(none) == 0 }
  expect sand.grains == layer(-41, 100, 80, 80)
}

test "eight grains stand on each other, and the ninth is too many" {
  var eight = tower(8, Spot { x: 0, y: 0 }), nine = tower(9, Spot { x: 0, y: 0 })
  for _ in 0..100 { _ = eight.advance(none) + nine.advance(none) }
  expect eight.depths.max() == 8
  expect (nine.depths.max() else 0) <= 8
}

test "a tower slumps into a round heap, and comes to rest" {
  var sand = tower(3000, Spot { x: 0, y: 0 })
  for _ in 0..400 { _ = sand.advance(none) }
  expect sand.advance(none) == 0

  // A cone of 3,000 grains with this slope has a radius of 28 spots.
  expect sand.grains.all(grain => grain.at().distance() < 40.0)
  expect sand.grains.count(grain => grain.at().distance() > 20.0) > 500
}

test "a pile against the rim stays on the tray" {
  var sand = tower(1000, Spot { x: 372, y: 0 })
  for _ in 0..100 { _ = sand.advance(none) }
  expect sand.grains.all(grain => grain.at().distance() <= 372.0)
  expect sand.grains.any(grain => grain.at().x < 360)
}

// Draws the lowered brush along the x axis, from one place to another.
fn stroke(edit sand: Sand, from: Int, to: Int) {
  way = if to > from { 1 } else { -1 }
  for step in 0..=(to - from).abs() by 4 {
    _ = sand.advance(Pose { at: Spot { x: from + way * step, y: 0 }, dx: way * unit, dy: 0 })
  }
}

test "an inward stroke carries a light load all the way into the ring" {
  var sand = Sand(layer(260, -60, 60, 120))
  stroke(edit sand, 340, 40)
  expect sand.grains.size == 1800 and sand.grains.all(grain => grain.at().is_in_ring())
}

test "the sand beside a stroke stays where it is" {
  beside = layer(200, 68, 100, 20) + layer(200, -87, 100, 20)
  var sand = Sand(beside)
  stroke(edit sand, 340, 40)
  stroke(edit sand, 40, 340)
  expect sand.grains == beside
}

test "an outward stroke throws sand outward, and wider than the brush" {
  var sand = Sand(layer(140, -20, 40, 40))
  stroke(edit sand, 120, 280)
  expect sand.grains.all(grain => grain.at().distance() > 160.0)
  expect sand.grains.count(grain => grain.at().y.abs() > 66) > 200
}

test "a full brush spills at both of its edges, and still brings its load home" {
  var sand = Sand(layer(120, -66, 240, 132))
  stroke(edit sand, 366, 40)
  strays = sand.grains.filter(grain => not grain.at().is_in_ring())
  expect strays.count(grain => grain.at().y > 66) > 1000
  expect strays.count(grain => grain.at().y < -66) > 1000
  expect strays.count(grain => grain.at().y.abs() < 56) == 0
  expect sand.grains.size - strays.size > capacity * 9 / 10
}

test "a brush that's held down across the heap scatters some of it, but not most" {
  var sand = tower(20000, Spot { x: 0, y: 0 })
  for _ in 0..100 { _ = sand.advance(none) }
  expect sand.grains.all(grain => grain.at().is_in_ring())
  stroke(edit sand, 120, -200)
  expect 1000 < sand.grains.count(grain => not grain.at().is_in_ring()) < 10000
}

test "a brush holds 3,000 grains, and spills with one more" {
  count = each(3000, 3001)
  var sand = tower(count, Spot { x: 202, y: 65 })
  _ = sand.advance(Pose { at: Spot { x: 200, y: 0 }, dx: -unit, dy: 0 })
  expect sand.load == count
  expect sand.grains.count(grain => grain.at().y > 66) == if count == 3000 { 0 } else { count }
}

test "the load is the sand in front of the brush, and nothing once it's lifted" {
  var sand = Sand(layer(190, -10, 10, 20) + layer(100, -10, 4, 20) + layer(190, 100, 10, 20))
  _ = sand.advance(Pose { at: Spot { x: 202, y: 0 }, dx: -unit, dy: 0 })
  expect sand.load == 50
  _ = sand.advance(none)
  expect sand.load == 0
}
