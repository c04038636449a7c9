import crc
import ./helpers/sweeps { stroke_on_petals, sweep_in, sweep_of, text_of }
import ./helpers/tips { tips_of }

// A checksum of the grains' letters in a saved sweep, which changes if any grain has another spot,
// color or place in the list. Those in this file were taken when every picture had petals.
fn fingerprint(grains: List<Grain>) -> u32 { crc.crc32(0, text_of(1, sweep_of(grains)).lines()[2]) }

test "pictures 1, 4, 7 and 10 are grain for grain what they were" {
  set_time_limit(120s)
  expect [1, 4, 7, 10].map(number => fingerprint(Picture(Number(number)).grains()))
    == [4273179231, 4099171683, 536956692, 4216497009]
  expect [1, 7, 10].map(number => Picture(Number(number)).sweep().tally.strays)
    == [83687, 82705, 85762]
}

fn rim_and_tips(number: Number) -> (Rim, Int) {
  (Picture(number).rim, tips_of(Picture(number).grains().map(grain => grain.at())).size)
}

test rim_and_tips {
  2     => (:scallops, 40)
  8     => (:scallops, 60)
  9     => (:battlements, 32)
  12    => (:battlements, 40)
  99998 => (:scallops, 40)
  99999 => (:battlements, 48)
}

fn inside(number: Number, radius: Int) -> u32 {
  fingerprint(Picture(number).grains().filter(grain => grain.at().remoteness() < radius * radius))
}

// Each radius is where that picture's rim begins.
test inside {
  2, 299     => 1745657999
  3, 308     => 2943715804
  8, 311     => 3690448805
  9, 289     => 2955479217
  12, 297    => 95913287
  99998, 298 => 4164351372
  99999, 304 => 2233840676
}

test "pictures 8 and 12 start with the heaps that they had, and about as many grains" {
  set_time_limit(120s)
  (eighth, twelfth) = (Picture(8).sweep(), Picture(12).sweep())
  expect eighth.tally.heaped == [1778, 676, 845, 1964, 3793, 97]
  expect 92056 <= eighth.sand.grains.size <= 95812
  expect twelfth.tally.heaped == [2247, 102, 1606, 1496, 1678, 2021]
  expect 90405 <= twelfth.sand.grains.size <= 94095
}

test "a picture reaches to between 350 and 356 spots, and lies still for a minute" {
  set_time_limit(120s)
  picture = Picture(each(1..=12))
  var game = picture.sweep()
  furthest = game.sand.grains.map(grain => grain.at().distance()).max() else 0.0
  expect 350.0 <= furthest <= 356.0
  for _ in 0..3600 { game.advance(:lifting) }
  expect game.sand.grains == picture.grains()
}

test "a sweep that was saved when every picture had petals is still taken up" {
  set_time_limit(120s)
  (number, checksum) = each((Number(8), "323158216"), (Number(12), "1088551137"))
  game = stroke_on_petals(number)
  text = text_of(number, game)

  // The page of that time wrote this checksum, so it's the very same text.
  expect text.lines()[0] == checksum
  expect sweep_in(text, number)?.sand.grains == game.sand.grains
}

test "a picture takes up no rim that it never had, nor another picture's petals" {
  set_time_limit(120s)
  progress = Progress { step: 0, strokes: 1, turn: 0, calm_moments: 0 }
  (picture, rim) = (Picture(each(7, 8, 9)), each(Rim.all))
  expect (picture.resume(Picture { ..picture, rim }.grains(), progress) is not none)
    == (rim == picture.rim or rim == :petals)
  expect picture.resume(Picture { ..picture.next(), rim }.grains(), progress) is none
}
