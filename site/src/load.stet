// What the brush's load is, in terms of the grains themselves. `strokes.load_of` adds it up by
// cells, and is proved against this. The numbers are written out, so that a slip there shows.
import ./brush { Pose, unit }
import ./grain { Grain }
import ./piles { cell_count, cell_of, depth_at, middle_of }
import ./tray { Spot }

// Whether a spot is under the bristles or in the ridge before them, and outside the ring. `slack`
// moves each of those bounds out by that many spots, or in if it's negative.
pub spec fn is_carried(pose: Pose, spot: Spot, slack: Int) -> Bool {
  -(12 + slack) * unit <= pose.ahead(spot) <= (26 + slack) * unit
    and pose.aside(spot).abs() <= (66 + slack) * unit
    and spot.remoteness() > (108 - slack) * (108 - slack)
}

// A grain counts if the middle of its cell does.
spec fn is_counted(pose: Pose, grain: Grain) -> Bool {
  is_carried(pose, middle_of(cell_of(grain.at())), 0)
}

pub spec fn load_on(pose: Pose, grains: [Grain]) -> Int {
  grains.count(grain => is_counted(pose, grain))
}

// The load in the cells before `end`.
pub spec fn load_in(pose: Pose, depths: [u32], end: Int) -> Int {
  require 0 <= end <= depths.size <= cell_count

  range_list(0, end)
    .sum(cell => if is_carried(pose, middle_of(cell), 0) { Int(depths[cell]) } else { 0 })
}

// Adding up cells is the same as counting grains.
pub proof fn cells_add_up(pose: Pose, grains: [Grain], depths: [u32], end: Int) {
  require 0 <= end <= depths.size, depths.size == cell_count
  require every cell in 0..cell_count { depths[cell] == depth_at(grains, cell) }
  claim load_in(pose, depths, end)
    == grains.count(grain => { cell_of(grain.at()) < end and is_counted(pose, grain) })

  if end > 0 { cells_add_up(pose, grains, depths, end - 1) }
}

// Counting by cells misjudges only the grains within four spots of the ridge's bounds. So a brush
// is never full of sand that lies elsewhere, and never overlooks sand that's well inside.
pub proof fn load_is_close(pose: Pose, grains: [Grain]) {
  claim load_on(pose, grains) <= grains.count(grain => is_carried(pose, grain.at(), 4))
  claim load_on(pose, grains) >= grains.count(grain => is_carried(pose, grain.at(), -4))

  prove every grain in grains {
    (is_carried(pose, grain.at(), 4) or not is_counted(pose, grain))
      and (is_counted(pose, grain) or not is_carried(pose, grain.at(), -4))
  } by {
    nudge_is_small(pose, middle_of(cell_of(grain.at())), grain.at(), 0)
    nudge_is_small(pose, grain.at(), middle_of(cell_of(grain.at())), -4)
  }
}

// A grain is at most two spots from the middle of its cell along each axis, which changes how far
// ahead, aside or out it is by at most four.
proof fn nudge_is_small(pose: Pose, a: Spot, b: Spot, slack: Int) {
  require (a.x - b.x).abs() <= 2, (a.y - b.y).abs() <= 2, slack == 0 or slack == -4
  claim if is_carried(pose, a, slack) { is_carried(pose, b, slack + 4) }

  product_is_close(a.x - pose.at.x, b.x - pose.at.x, pose.dx)
  product_is_close(a.x - pose.at.x, b.x - pose.at.x, pose.dy)
  product_is_close(a.y - pose.at.y, b.y - pose.at.y, pose.dx)
  product_is_close(a.y - pose.at.y, b.y - pose.at.y, pose.dy)
  stays_near_center(a.x, a.y, b.x, b.y, 104 - slack)
}

proof fn product_is_close(a: Int, b: Int, component: Int) {
  require (a - b).abs() <= 2, component.abs() <= unit
  claim (a * component - b * component).abs() <= 2 * unit
}

proof fn stays_near_center(a_x: Int, a_y: Int, b_x: Int, b_y: Int, radius: Int) {
  require (a_x - b_x).abs() <= 2, (a_y - b_y).abs() <= 2, radius == 104 or radius == 108
  claim if b_x * b_x + b_y * b_y <= radius * radius {
    a_x * a_x + a_y * a_y <= (radius + 4) * (radius + 4)
  }
}
