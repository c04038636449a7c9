import ./helpers/tips { tips_of, way_round }
import ./sand { Sand }

fn picture(seed: Int, rim: Rim) -> List<Grain> {
  var rng = random.new(seed)
  lay(edit rng, rim)
}

fn bands_of(seed: Int, rim: Rim) -> List<Band> {
  var rng = random.new(seed)
  invent_bands(edit rng, rim)
}

test "a seed always gives the same picture, and another seed gives another" {
  rim = each(Rim.all)
  expect picture(1, rim) == picture(1, rim)
  expect picture(1, rim) != picture(2, rim)
}

test "a picture fills most of the tray, in all six colors, and lies still" {
  var sand = Sand(picture(each(1..=8), each(Rim.all)))
  expect 85000 < sand.grains.size < 100000
  expect sand.laid.all(count => count > 1000)
  expect sand.depths.max() == 4
  expect sand.advance(none) == 0
}

test "the bands reach from the center to the edge, and each has room for its motif" (
  seed: u32,
  rim: Rim,
) {
  var rng = random.new(seed)
  bands = invent_bands(edit rng, rim)
  expect bands[0].inner == 0.0 and bands[8].outer == picture_radius
  for i in 1..bands.size { expect bands[i].inner == bands[i - 1].outer }
  expect bands[8].outer - bands[8].inner >= 34.0
}

test "the rim changes nothing else about the bands, not even how often it repeats" (
  seed: u32,
  rim: Rim,
) {
  (bands, petaled) = (bands_of(seed, rim), bands_of(seed, :petals))
  expect bands[..8] == petaled[..8] and bands[8] == Band { ..petaled[8], motif: rim.motif }
}

expect bands_of(1, :petals)[8].repeats == 50

// A rim's shape depends only on where it begins and how often it repeats. This has a seed for each
// such size that any picture's number gives.
fn seeds_of_every_size() -> List<Int> {
  var seeds = Map<(Int, Int), Int>()
  for seed in 1..=99999 {
    band = bands_of(seed, :petals)[8]
    seeds[(band.inner.to_int() else panic("it's on the tray"), band.repeats)] = seed
  }

  seeds.values()
}

test "a new rim of any size has a tip for each petal, and about as many grains" {
  set_time_limit(5m)
  rim = each(Rim.scallops, Rim.battlements)
  for seed in seeds_of_every_size() {
    (grains, petaled) = (picture(seed, rim), picture(seed, :petals))
    band = bands_of(seed, :petals)[8]
    expect (grains.size - petaled.size).abs() * 50 <= petaled.size
    expect grains.filter(grain => grain.at().distance() < band.inner)
      == petaled.filter(grain => grain.at().distance() < band.inner)

    tips = tips_of(grains.map(grain => grain.at()))
    expect tips.size == band.repeats
    for tip in tips {
      expect 350.0 <= (tip.map(spot => spot.distance()).max() else 0.0) <= 356.0
    }
  }
}

// A small tip has too few grains to show just where its middle is, so this fills every spot.
test "the tips are evenly spaced, with one centered at the top" {
  set_time_limit(5m)
  rim = each(Rim.scallops, Rim.battlements)
  for seed in seeds_of_every_size() {
    var rng = random.new(seed)
    tips = tips_of(sketch(edit rng, rim, 1).map(grain => grain.at()))
    for i, tip in tips {
      angle = tau * F64(i) / F64(tips.size)
      aside = tip.sum(spot => F64(spot.x) * angle.cos() + F64(spot.y) * angle.sin())
      expect (aside / F64(tip.size)).abs() < 1.0
    }
  }
}

test "each scallop and block, however small, has pale sand and at least two other colors" {
  set_time_limit(5m)
  rim = each(Rim.scallops, Rim.battlements)
  for seed in seeds_of_every_size() {
    band = bands_of(seed, rim)[8]
    var counts = List.filled(band.repeats, List.filled(Color.all.size, 0))

    // This leaves out the band's pale seam, and the wall between the blocks.
    for grain in picture(seed, rim) {
      if grain.at().distance() < band.inner + seam_width { continue }
      repeats = way_round(grain.at()) / (tau * 350.0) * F64(band.repeats)
      nearest = repeats.round().to_int() else panic("it's a small number")
      if (repeats - F64(nearest)).abs() < 0.3 {
        counts[nearest % band.repeats][Int(grain.color)] += 1
      }
    }

    for colors in counts {
      expect colors[0] >= 5 and colors[1..].count(count => count >= 5) >= 2
    }
  }
}

// The highest spot with sand in each column, from the middle of the top repeat to its right edge.
fn skyline(bands: [Band]) -> List<Spot> {
  var spots = List<Spot>()
  for x in 0..100 {
    var spot = Spot { x, y: -360 }
    while color_at(bands, spot) is none { spot.y += 1 }
    if way_round(spot) > tau * 350.0 / F64(2 * bands[8].repeats) { break }
    spots.push(spot)
  }

  spots
}

test "a scallop's pale outline is a half circle, and nothing rises between it and the next" {
  set_time_limit(120s)
  for seed in seeds_of_every_size() {
    bands = bands_of(seed, :scallops)
    outline = skyline(bands)
    expect outline.all(spot => color_at(bands, spot) == :pale)
    for i in 1..outline.size { expect outline[i].y >= outline[i - 1].y }

    // Some circle that's most of the repeat wide fits it to within a spot.
    expect any radius in outline.size * 4 / 5..=outline.size {
      outline[..radius].all(spot => {
        (F64(spot.x).hypot(F64(spot.y - outline[0].y - radius)) - F64(radius)).abs() <= 1.0
      })
    }
  }
}

test "a block's pale outline has a flat top, a square corner and then a gap" {
  set_time_limit(120s)
  for seed in seeds_of_every_size() {
    bands = bands_of(seed, :battlements)
    outline = skyline(bands)
    expect outline.all(spot => color_at(bands, spot) == :pale)
    corner = outline.count(spot => spot.y <= outline[0].y + 1)
    expect outline.size / 2 < corner <= outline.size - 4
    expect outline[corner..].all(spot => spot.y > outline[0].y + 12)
  }
}
