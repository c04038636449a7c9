// Where the brush is, and which spots its bristles touch there.
import ./tray { Spot }

// The brush is a bar that lies across its path. It reaches this far to each side.
pub const half_width = 66

// The bristles stand this deep behind the brush's front edge.
pub const bristle_depth = 12

// A heading is a vector of about this length, so that the rules need only whole numbers.
pub const unit = 1024

pub type Component = Int where -unit <= it <= unit

// The middle of the brush's front edge, and the way that it's heading.
pub data Pose { at: Spot, dx: Component, dy: Component }

// How far a spot is in front of the brush, times `unit`.
pub fn Pose.ahead(self, spot: Spot) -> Int { (spot.x - @at.x) * @dx + (spot.y - @at.y) * @dy }

// How far a spot is to the brush's right, times `unit`.
pub fn Pose.aside(self, spot: Spot) -> Int { (spot.y - @at.y) * @dx - (spot.x - @at.x) * @dy }

// Whether a spot is between the brush's two edges, however far ahead or behind.
pub fn Pose.spans(self, spot: Spot) -> Bool {
  -half_width * unit <= @aside(spot) <= half_width * unit
}

pub fn Pose.touches(self, spot: Spot) -> Bool {
  -bristle_depth * unit <= @ahead(spot) <= 0 and @spans(spot)
}

pub fn Pose.is_inward(self) -> Bool { @at.x * @dx + @at.y * @dy < 0 }
