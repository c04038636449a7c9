// The round tray that the sand lies on. Lengths are in spots, and a grain is two spots wide.

pub const tray_radius = 372

// The heap is the sand that lies inside this ring. Any other grain is a stray.
pub const ring_radius = 108

// There's room here for the brush, which can hang over the rim.
pub type Coordinate = Int where -1000 <= it <= 1000

// A place, measured from the center of the tray, with y growing downward.
pub data Spot { x: Coordinate, y: Coordinate }

pub fn Spot.nearest(x: F64, y: F64) -> Spot {
  Spot { x: nearest_coordinate(x), y: nearest_coordinate(y) }
}

fn nearest_coordinate(x: F64) -> Coordinate { (x + 0.5).floor().to_int_clamped(-1000, 1000) }

// The square of the distance from the center, which compares as the distance does.
pub fn Spot.remoteness(self) -> Int { @x * @x + @y * @y }

pub fn Spot.distance(self) -> F64 { F64(@remoteness()).sqrt() }

pub fn Spot.is_on_tray(self) -> Bool { @remoteness() <= tray_radius * tray_radius }

pub fn Spot.is_in_ring(self) -> Bool { @remoteness() <= ring_radius * ring_radius }

expect Spot { x: 0, y: -372 }.is_on_tray() and not Spot { x: 264, y: 264 }.is_on_tray()
expect Spot { x: -108, y: 0 }.is_in_ring() and not Spot { x: 77, y: 77 }.is_in_ring()

// Every claim about the tray or the heap rests on these two, so their very edges are pinned.
expect not Spot { x: 372, y: 1 }.is_on_tray() and not Spot { x: -1, y: 108 }.is_in_ring()
