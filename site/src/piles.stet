// How grains push each other. The tray is divided into small square cells, and where one cell's
// pile is much deeper than its neighbor's, grains are crowded off it.
import ./grain { Grain }
import ./luck { Luck }
import ./tray { Coordinate, Spot }

pub const cell_width = 4
pub const cells_across = 192
pub const cell_count = cells_across * cells_across

// A pile stands until it's this many grains deeper than the next cell. A fresh picture is at most
// four deep.
pub const steepest_slope = 8

// A grain that's crowded off a pile goes at most this far along each axis.
const longest_slide = 8

// The tray's center is this far from the top and the left of the cells.
pub const margin = cells_across * cell_width / 2

pub fn cell_of(spot: Spot) -> Int {
  proved require spot.is_on_tray()
  claim 0 <= result < cell_count

  // Only grains that lie together count as one pile.
  claim (middle_of(result).x - spot.x).abs() <= 2 and (middle_of(result).y - spot.y).abs() <= 2

  line_of(spot.y) * cells_across + line_of(spot.x)
}

// The spot in the middle of a cell.
pub fn middle_of(cell: Int) -> Spot {
  proved require 0 <= cell < cell_count
  claim never panics

  middle = cell_width / 2 - margin
  Spot {
    x: cell % cells_across * cell_width + middle,
    y: cell / cells_across * cell_width + middle,
  }
}

// The row or the column of cells that a coordinate is in.
fn line_of(coordinate: Coordinate) -> Int { (coordinate + margin) >> 2 }

pub spec fn depth_at(grains: [Grain], cell: Int) -> Int {
  grains.count(grain => cell_of(grain.at()) == cell)
}

// How many grains are in each cell.
pub fn depths_of(grains: [Grain]) -> List<u32> {
  claim result.size == cell_count
  claim every cell in 0..cell_count { result[cell] == depth_at(grains, cell) }

  var depths = List.filled(cell_count, u32(0))
  for grain in grains { depths[cell_of(grain.at())] += 1 }

  depths
}

// Where the rest of its pile pushes a grain, if it does.
pub fn slide(from: Spot, depths: [u32], luck: Luck) -> Spot? {
  proved require from.is_on_tray() and depths.size == cell_count
  claim if result is some(to) {
    to.is_on_tray()
      and is_beside(from, to)
      and depths[cell_of(from)] > depths[cell_of(to)] + steepest_slope
  }

  to = Spot { x: from.x + stumble(luck.first), y: from.y + stumble(luck.second) }
  if not to.is_on_tray() { return none }

  depth = depths[cell_of(from)]
  drop = Int(depth) - depths[cell_of(to)]
  if drop <= steepest_slope { return none }

  // Every grain of a pile decides at once, so only a share of them may go, or it would overshoot.
  excess = F64(drop) - F64(steepest_slope) * cells_between(from, to)
  if excess > 0.0 and luck.third * F64(depth) < 2.0 + excess * 0.6 { to } else { none }
}

pub spec fn is_beside(a: Spot, b: Spot) -> Bool {
  (a.x - b.x).abs() <= 8 and (a.y - b.y).abs() <= 8
}

fn stumble(luck: F64) -> Int {
  (luck * F64(2 * longest_slide + 1)).to_int_clamped(0, 2 * longest_slide) - longest_slide
}

fn cells_between(a: Spot, b: Spot) -> F64 {
  (across, down) = (line_of(a.x) - line_of(b.x), line_of(a.y) - line_of(b.y))
  F64(across * across + down * down).sqrt()
}
