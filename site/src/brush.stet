// Where the brush is, and which spots its bristles touch there.
import ./tray { Spot }

// The brush is a bar that lies across its path. It reaches this far to each side.
pub const half_width = 66

// The bristles stand this deep behind the brush's front edge.
pub const bristle_depth = 12

// A heading is a vector of about this length, so that the rules need only whole numbers.
pub const unit = 1024

pub type Component = Int where -unit <= it <= unit

// The middle of the brush's front edge, and the way that it's heading.
pub data Pose { at: Spot, dx: Component, dy: Component }
  where (unit - 2) * (unit - 2) <= dx * dx + dy * dy <= (unit + 2) * (unit + 2)

// How far a spot is in front of the brush, times `unit`.
pub fn Pose.ahead(self, spot: Spot) -> Int { (spot.x - @at.x) * @dx + (spot.y - @at.y) * @dy }

// How far a spot is to the brush's right, times `unit`.
pub fn Pose.aside(self, spot: Spot) -> Int { (spot.y - @at.y) * @dx - (spot.x - @at.x) * @dy }

// Whether a spot is between the brush's two edges, however far ahead or behind.
pub fn Pose.spans(self, spot: Spot) -> Bool {
  -half_width * unit <= @aside(spot) <= half_width * unit
}

pub fn Pose.touches(self, spot: Spot) -> Bool {
  // The bristles are a bar of 132 spots by 12, with no gaps.
  claim result == (-12 * unit <= @ahead(spot) <= 0 and @aside(spot).abs() <= 66 * unit)

  // The brush never acts at a distance.
  claim if result {
    (spot.x - @at.x).abs() <= half_width + 2 and (spot.y - @at.y).abs() <= half_width + 2
  }

  proof is_near_if_under(spot.x - @at.x, spot.y - @at.y, @dx, @dy, @ahead(spot), @aside(spot))
  -bristle_depth * unit <= @ahead(spot) <= 0 and @spans(spot)
}

// Measuring ahead and aside only turns and scales a spot, so Pythagoras bounds how far away it is.
proof fn is_near_if_under(x: Int, y: Int, dx: Int, dy: Int, ahead: Int, aside: Int) {
  require ahead == x * dx + y * dy, aside == y * dx - x * dy
  require dx * dx + dy * dy >= (unit - 2) * (unit - 2)
  claim if ahead.abs() <= bristle_depth * unit and aside.abs() <= half_width * unit {
    x.abs() <= half_width + 2 and y.abs() <= half_width + 2
  }

  prove (x * x + y * y) * (dx * dx + dy * dy) == ahead * ahead + aside * aside
}

pub fn Pose.is_inward(self) -> Bool {
  // A stroke is inward just if creeping along its heading brings the brush nearer the center. This
  // magnifies the tray a million times, which makes the heading a very small step.
  spec x = @at.x * 1000000
  spec y = @at.y * 1000000
  claim result == ((x + @dx) * (x + @dx) + (y + @dy) * (y + @dy) < x * x + y * y)

  @at.x * @dx + @at.y * @dy < 0
}
