// Sand as it lies in a picture, with a grain at every other spot of a rectangle.
fn layer(left: Int, top: Int, width: Int, height: Int) -> List<Grain> {
  var grains = List<Grain>()
  for y in top..top + height by 2 {
    for x in left..left + width by 2 {
      grains.push(Grain { color: Color.all[grains.size % 6], at: Spot { x, y } })
    }
  }

  grains
}

fn tower(count: Int, at: Spot) -> Sand { Sand(List.filled(count, Grain { color: :warm, at })) }

fn distance(spot: Spot) -> F64 { F64(spot.remoteness()).sqrt() }

test "level sand stays where it is" {
  var sand = Sand(layer(-41, 100, 80, 80))
  for _ in 0..20 { expect sand.advance() == 0 }
  expect sand.grains == layer(-41, 100, 80, 80)
}

test "eight grains stand on each other, and the ninth is too many" {
  var eight = tower(8, Spot { x: 0, y: 0 }), nine = tower(9, Spot { x: 0, y: 0 })
  for _ in 0..100 { _ = eight.advance() + nine.advance() }
  expect eight.depths.max() == 8
  expect (nine.depths.max() else 0) <= 8
}

test "a tower slumps into a round heap, and comes to rest" {
  var sand = tower(3000, Spot { x: 0, y: 0 })
  for _ in 0..400 { _ = sand.advance() }
  expect sand.advance() == 0

  // A cone of 3,000 grains with this slope has a radius of 28 spots.
  expect sand.grains.all(grain => distance(grain.at) < 40.0)
  expect sand.grains.count(grain => distance(grain.at) > 20.0) > 500
}

test "a pile against the rim stays on the tray" {
  var sand = tower(1000, Spot { x: 372, y: 0 })
  for _ in 0..100 { _ = sand.advance() }
  expect sand.grains.all(grain => distance(grain.at) <= 372.0)
  expect sand.grains.any(grain => grain.at.x < 360)
}
