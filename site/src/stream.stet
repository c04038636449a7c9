// The shape of the stream, and how its current carries sand. Lengths are pixels of the scene, which
// is seen from above, with the water running from left to right.
import math { tau }
import ./grain { Color }

pub const width = 1080
pub const height = 840

// From the middle of the stream to either bank.
pub const half_width = 215.0

// The current's speed, in pixels a second.
pub const current = 105.0

pub data Point { x: F64, y: F64 }

pub const bowl = Point { x: 225.0, y: 175.0 }
pub const bowl_radius = 92.0

// Where the sand leaves the bowl, and where it meets the water.
pub const lip = Point { x: 243.0, y: 262.0 }
pub const splash = Point { x: 262.0, y: 385.0 }

// The y of the middle of the stream.
pub fn middle_at(x: F64) -> F64 { 400.0 + 0.17 * x + 48.0 * (x / 165.0 + 1.9).sin() }

// Each color is drawn out into a ribbon of its own, and the ribbons wind round each other. This is
// the y of one, at a distance downstream of the splash.
pub fn ribbon_at(color: Color, distance: F64, seconds: F64) -> F64 {
  strand = F64(Int(color))
  opening = 1.0 - (-distance / 210.0).exp()
  braid = (distance / 150.0 - seconds * 0.55 + strand * tau / 6.0).sin() * 112.0
  ripple = (distance / 41.0 - seconds * 1.9 + strand * 2.1).sin() * 11.0
  start = splash.y - middle_at(splash.x)
  middle_at(splash.x + distance) + start * (1.0 - opening) + (braid + ripple) * opening
}

// How far a ribbon spreads to each side, for a color that's this share of the heap.
pub fn spread_at(distance: F64, share: F64) -> F64 { 5.0 + distance * (0.02 + 0.2 * share) }

test "the ribbons start at the splash, and stay between the banks" (time: u8) {
  color = each(Color.all)
  expect ribbon_at(color, 0.0, F64(time)).is_near(splash.y, 0.001)
  for distance in 0..width by 20 {
    off_middle = ribbon_at(color, F64(distance), F64(time)) - middle_at(splash.x + F64(distance))
    expect off_middle.abs() < half_width - 80.0
  }
}
