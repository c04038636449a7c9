import ./sand { Sand }

fn picture(seed: Int) -> List<Grain> {
  var rng = random.new(seed)
  lay(edit rng)
}

test "a seed always gives the same picture, and another seed gives another" {
  expect picture(1) == picture(1)
  expect picture(1) != picture(2)
}

test "a picture fills most of the tray, in all six colors, and lies still" {
  var sand = Sand(picture(each(1..=8)))
  expect 85000 < sand.grains.size < 100000
  expect sand.laid.all(count => count > 1000)
  expect sand.depths.max() == 4
  expect sand.advance(none) == 0
}

test "the bands reach from the center to the edge, and each has room for its motif" (seed: u32) {
  var rng = random.new(seed)
  bands = invent_bands(edit rng)
  expect bands[0].inner == 0.0 and bands[8].outer == picture_radius
  for i in 1..bands.size { expect bands[i].inner == bands[i - 1].outer }
  expect bands[8].outer - bands[8].inner >= 34.0
}
