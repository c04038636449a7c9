import ./snapshot { fingerprint }

// The fingerprints in this file were taken when every picture had petals.

test "pictures 1, 4, 7 and 10 are grain for grain what they were" {
  set_time_limit(120s)
  expect [1, 4, 7, 10].map(number => fingerprint(Picture(Number(number)).grains()))
    == [4273179231, 4099171683, 536956692, 4216497009]
  expect [1, 7, 10].map(number => Picture(Number(number)).sweep().tally.strays)
    == [83687, 82705, 85762]
}

fn inside(number: Number, radius: Int) -> u32 {
  fingerprint(Picture(number).grains().filter(grain => grain.at().remoteness() < radius * radius))
}

// Each radius is where that picture's rim begins.
test inside {
  2, 299     => 1745657999
  3, 308     => 2943715804
  8, 311     => 3690448805
  9, 289     => 2955479217
  12, 297    => 95913287
  99998, 298 => 4164351372
  99999, 304 => 2233840676
}

test "pictures 8 and 12 start with the heaps that they had, and about as many grains" {
  set_time_limit(120s)
  (eighth, twelfth) = (Picture(8).sweep(), Picture(12).sweep())
  expect eighth.tally.heaped == [1778, 676, 845, 1964, 3793, 97]
  expect 92056 <= eighth.sand.grains.size <= 95812
  expect twelfth.tally.heaped == [2247, 102, 1606, 1496, 1678, 2021]
  expect 90405 <= twelfth.sand.grains.size <= 94095
}

test "a picture reaches to between 350 and 356 spots, and lies still for a minute" {
  set_time_limit(120s)
  picture = Picture(each(1..=12))
  var game = picture.sweep()
  furthest = game.sand.grains.map(grain => grain.at().distance()).max() else 0.0
  expect 350.0 <= furthest <= 356.0
  for _ in 0..3600 { game.advance(:lifting) }
  expect game.sand.grains == picture.grains()
}
