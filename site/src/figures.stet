// The figures that the brush can trace. Each is a rosette: the brush leaves the center, swings out
// to the rim and comes back, and every loop is turned from the one before.
import math { pi, tau }
import ./brush { Pose, unit }
import ./path { Path }
import ./tray { Spot }

// This is prime, so the loops point in every direction before they repeat, whatever the stride.
const loop_count = 19

// The middle of the brush goes this far out, and its end hangs over the rim.
const reach = 362.0

// `stride` is how many nineteenths of a turn lie between one loop and the next, which also sets how
// wide they are. `dip` dents the far end of each, to give it a second inward stroke.
pub table Figure | stride: Int | dip: F64 {
  petals         | 14          | 0.0
  rings          | 17          | 0.0
  spirals        | 22          | 0.0
  hearts         | 20          | 0.36
}

pub data Route { figure: Figure, is_clockwise: Bool }

pub fn Route.path(self) -> Path {
  Path.of(@poses()) else panic("every figure passes over the whole tray")
}

// A pose for each moment. Progress counts loops, so it's a whole number at the center.
fn Route.poses(self) -> List<Pose> {
  var poses = List<Pose>(), progress = 0.0
  while progress < F64(loop_count) {
    pose = @pose_at(progress)
    poses.push(pose)
    progress += pace(pose) / @effort_at(progress)
  }

  poses
}

// How far the brush goes in a moment. It's quick on the way out, where there's nothing to do but
// wait, and slows as it nears the center, which gives a person time to lift it.
fn pace(pose: Pose) -> F64 {
  openness = min(pose.at.distance() / 220.0, 1.0)
  outwardness = F64(pose.at.x * pose.dx + pose.at.y * pose.dy) / F64(unit) / reach
  2.6 + openness * (2.6 + 2.0 * max(outwardness, 0.0))
}

// How far the brush's faster end goes for each unit of progress. Pacing by that slows the brush in
// a tight turn, where its outer bristles would otherwise skip over sand.
fn Route.effort_at(self, progress: F64) -> F64 {
  (speed, heading) = @motion_at(progress)
  (_, next_heading) = @motion_at(progress + instant)
  turn = (next_heading - heading + pi).floor_mod(tau) - pi
  speed + 0.6 * F64(brush.half_width) * turn.abs() / instant
}

fn Route.pose_at(self, progress: F64) -> Pose {
  (x, y) = @point_at(progress)
  (_, heading) = @motion_at(progress)
  Pose { at: Spot.nearest(x, y), dx: component(heading.cos()), dy: component(heading.sin()) }
}

fn component(share: F64) -> brush.Component {
  (share * F64(unit)).round().to_int_clamped(-unit, unit)
}

const instant = 0.0001

// The brush's speed and heading.
fn Route.motion_at(self, progress: F64) -> (F64, F64) {
  (x, y) = @point_at(progress)
  (next_x, next_y) = @point_at(progress + instant)
  ((next_x - x).hypot(next_y - y) / instant, (next_y - y).atan2(next_x - x))
}

// The radius is negative in every second loop, which takes the brush straight through the center.
fn Route.point_at(self, progress: F64) -> (F64, F64) {
  radius = reach * swing(progress, @figure.dip) / widest_swing(@figure.dip)
  angle = progress * (tau * F64(@figure.stride) / F64(loop_count) - pi)
  (radius * angle.cos() * (if @is_clockwise { 1.0 } else { -1.0 }), radius * angle.sin())
}

fn swing(progress: F64, dip: F64) -> F64 {
  (pi * progress).sin() + dip * (3.0 * pi * progress).sin()
}

// With s for the first sine, the swing is (1 + 3 dip) s - 4 dip s³, and this is its peak.
fn widest_swing(dip: F64) -> F64 {
  s = min(((1.0 + 3.0 * dip) / (12.0 * dip)).sqrt(), 1.0)
  (1.0 + 3.0 * dip) * s - 4.0 * dip * s * s * s
}
