// Chance for many grains at once. The same turn and grain always get the same luck, so the rules
// need no generator, and a sweep can be played again exactly.

// Four numbers, each from 0 up to but not including 1.
pub data Luck { first: F64, second: F64, third: F64, fourth: F64 }

pub fn Luck.new(turn: u32, grain: Size) -> Luck {
  bits = scrambled(turn, u32.wrap(grain))
  Luck {
    first: fraction(bits),
    second: fraction(bits >> 8),
    third: fraction(bits >> 16),
    fourth: fraction(bits >> 24),
  }
}

// A hash in which each bit of the inputs affects every bit of the answer.
pub fn scrambled(a: u32, b: u32) -> u32 {
  var bits = (a *% 0x9e3779b1) +% b
  bits = (bits ^ (bits >> 16)) *% 0x7feb352d
  bits = (bits ^ (bits >> 15)) *% 0x846ca68b
  bits ^ (bits >> 16)
}

fn fraction(bits: u32) -> F64 { F64(bits & 255) / 256.0 }

test "luck is spread evenly over the grains" {
  all = List.filled_by(10000, grain => Luck(7, grain))
  expect 2300 < all.count(luck => luck.first < 0.25) < 2700
  expect 2300 < all.count(luck => luck.second < 0.5 and luck.fourth < 0.5) < 2700
}
