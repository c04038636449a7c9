// How the brush pushes a grain. Loose arithmetic proposes a place for it, and `is_fair` decides.
import ./brush { Pose, half_width, unit }
import ./load { load_in }
import ./luck { Luck }
import ./piles
import ./tray { Spot }

// A brush that's pushing more grains than this is full.
pub const capacity = 3000

// The ridge of sand that the brush pushes is at most this deep, from front to back.
const deepest_ridge = 26

// No push takes a grain further than this along either axis.
const longest_push = 80

// The brush rides up over the heap, and is sure only of this many grains from each cell of it.
const skimmed_depth = 7.0

// On the way in, it starts to lose its grip at the first of these distances from the center.
const heap_foot = 90.0
const heap_crown = 12.0

pub type Stroke = gathering | spilling | scattering

pub fn stroke_of(pose: Pose, load: Int) -> Stroke {
  if not pose.is_inward() { :scattering } else if load > capacity { :spilling } else { :gathering }
}

// How many grains the brush has in front of it, to the nearest cell. Those in the ring have
// arrived, and don't count.
pub fn load_of(pose: Pose, depths: [u32]) -> Int {
  proved require depths.size == piles.cell_count
  claim result == load_in(pose, depths, depths.size)

  var load = 0
  for cell, depth in depths {
    if depth == 0 { continue }
    spot = piles.middle_of(cell)
    if is_in_ridge(pose, spot) and not spot.is_in_ring() { load += depth }
  }

  load
}

fn is_in_ridge(pose: Pose, spot: Spot) -> Bool {
  -brush.bristle_depth * unit <= pose.ahead(spot) <= deepest_ridge * unit and pose.spans(spot)
}

// What a push may do. It shares no limit with `is_fair`, so that a slip in either one shows.
pub spec fn may_push(pose: Pose, load: Int, from: Spot, to: Spot) -> Bool {
  to.is_on_tray()
    and max((to.x - from.x).abs(), (to.y - from.y).abs()) <= 80
    // The brush pushes, and never pulls.
    and pose.ahead(to) > 0
    and if not pose.is_inward() {
      // An outward stroke never brings a grain nearer the center.
      to.remoteness() >= from.remoteness()
    } else if load <= 3000 {
      // An inward one that isn't full loses no ground, and pushes nothing past the brush's edges.
      to.remoteness() <= from.remoteness() and pose.aside(to).abs() <= 66 * unit
    } else {
      // A full brush sheds its sand toward the nearer edge.
      if pose.aside(from) < 0 {
        pose.aside(to) < pose.aside(from)
      } else {
        pose.aside(to) > pose.aside(from)
      }
    }
}

// Where the brush pushes a grain that it touches, from a cell of this depth. It's none if the grain
// slips under the bristles.
pub fn push(pose: Pose, load: Int, from: Spot, depth: u32, luck: Luck) -> Spot? {
  claim if result is some(to) { may_push(pose, load, from, to) }

  if luck.third >= grip(pose, from, depth) { return none }
  aside = F64(pose.aside(from)) / F64(unit)
  to = match stroke_of(pose, load) {
    :gathering => gathered(pose, load, aside, luck)
    :spilling => spilled(pose, aside, luck)
    :scattering => scattered(pose, aside, luck)
  }

  if is_fair(pose, load, from, to) { to } else { none }
}

fn is_fair(pose: Pose, load: Int, from: Spot, to: Spot) -> Bool {
  is_near = (to.x - from.x).abs() <= longest_push and (to.y - from.y).abs() <= longest_push
  is_near and to.is_on_tray() and pose.ahead(to) > 0 and match stroke_of(pose, load) {
    :gathering => to.remoteness() <= from.remoteness() and pose.spans(to)
    :spilling => is_toward_edge(pose.aside(from), pose.aside(to))
    :scattering => to.remoteness() >= from.remoteness()
  }
}

fn is_toward_edge(from: Int, to: Int) -> Bool {
  if from < 0 { to < from } else { to > from }
}

// The chance that the bristles catch a grain.
fn grip(pose: Pose, spot: Spot, depth: u32) -> F64 {
  if not spot.is_in_ring() { return 1.0 }
  skim = skimmed_depth / F64(depth)
  if not pose.is_inward() { return skim }
  max(skim, (spot.distance() - heap_crown) / (heap_foot - heap_crown))
}

// The grain rolls into the ridge, which is deepest in the middle, and a little away from the edges.
fn gathered(pose: Pose, load: Int, aside: F64, luck: Luck) -> Spot {
  edgeness = aside / F64(half_width)
  ahead = ridge_depth(load, edgeness) * luck.first + 1.0
  funnel = -edgeness * edgeness * edgeness * 5.0
  spot_by(pose, ahead, aside + funnel + (luck.second - 0.5) * 3.0 + lean(pose) * ahead)
}

// The grain rolls along the ridge toward the nearer edge, and may fall off it.
fn spilled(pose: Pose, aside: F64, luck: Luck) -> Spot {
  ahead = ridge_depth(capacity, aside / F64(half_width)) * luck.first + 1.0
  spot_by(pose, ahead, aside + (3.0 + 12.0 * luck.second * luck.fourth).copysign(aside))
}

// The grain is flicked forward, in a fan.
fn scattered(pose: Pose, aside: F64, luck: Luck) -> Spot {
  ahead = 3.0 + 50.0 * luck.first * luck.first
  fan = aside * 0.3 + (luck.second + luck.fourth - 1.0) * (22.0 + ahead * 0.5)
  spot_by(pose, ahead, aside + fan)
}

fn ridge_depth(load: Int, edgeness: F64) -> F64 {
  fullness = min(F64(load) / F64(capacity), 1.0)
  (4.0 + (F64(deepest_ridge) - 5.0) * fullness) * (1.0 - 0.5 * edgeness * edgeness)
}

// Where the brush runs across the way to the center, it leans its sand toward that side.
fn lean(pose: Pose) -> F64 {
  center_aside = F64(pose.aside(Spot { x: 0, y: 0 })) / F64(unit)
  0.2 * center_aside / F64(tray.tray_radius)
}

fn spot_by(pose: Pose, ahead: F64, aside: F64) -> Spot {
  (dx, dy) = (F64(pose.dx) / F64(unit), F64(pose.dy) / F64(unit))
  Spot.nearest(F64(pose.at.x) + dx * ahead - dy * aside, F64(pose.at.y) + dy * ahead + dx * aside)
}
