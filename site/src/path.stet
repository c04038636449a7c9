// The loop that the brush glides along. Nothing can be a Path unless it passes over the whole tray.
import ./brush { Pose }
import ./tray { Spot, tray_radius }

// From one pose to the next, the brush moves at most this far along either axis.
const longest_step = 8

pub type Path { pub readonly poses: List<Pose> }
  // Wherever a grain may lie, the brush passes over it.
  claim every spot: Spot {
    if spot.is_on_tray() { is_swept(@poses, spot) }
  }
  // The brush never jumps, even from the end of the loop back to its start.
  claim @poses.size > 0 and is_smooth(@poses[@poses.size - 1], @poses[0])
  claim every i in 1..@poses.size { is_smooth(@poses[i - 1], @poses[i]) }

// These two are written apart from the checks below, so that a slip in a check shows.
spec fn is_swept(poses: [Pose], spot: Spot) -> Bool {
  any pose in poses {
    pose.touches(spot) and if not spot.is_in_ring() { pose.is_inward() } else { true }
  }
}

spec fn is_smooth(from: Pose, to: Pose) -> Bool {
  max((to.at.x - from.at.x).abs(), (to.at.y - from.at.y).abs()) <= 8
}

// Outside the ring only an inward stroke counts, since no other could bring a stray home.
fn sweeps(pose: Pose, spot: Spot) -> Bool {
  pose.touches(spot) and (pose.is_inward() or spot.is_in_ring())
}

fn is_step(from: Pose, to: Pose) -> Bool {
  (to.at.x - from.at.x).abs() <= longest_step and (to.at.y - from.at.y).abs() <= longest_step
}

// It's none if the poses don't make a smooth loop, or if they miss any spot of the tray.
pub fn Path.of(take poses: List<Pose>) -> Path? {
  claim if result is some(path) { path.poses == old poses }

  if is_loop(poses) and covers_tray(poses) { Path { poses } } else { none }
}

fn is_loop(poses: [Pose]) -> Bool {
  if poses.is_empty() { return false }
  for i in 1..poses.size {
    if not is_step(poses[i - 1], poses[i]) { return false }
  }

  is_step(poses[poses.size - 1], poses[0])
}

fn covers_tray(poses: [Pose]) -> Bool {
  claim if result {
    every spot: Spot {
      if spot.is_on_tray() { is_swept(poses, spot) }
    }
  }

  var latest = 0
  for y in -tray_radius..tray_radius + 1 {
    for x in -tray_radius..tray_radius + 1 {
      invariant every done: Spot {
        if done.is_on_tray() and (done.y < y or (done.y == y and done.x < x)) {
          is_swept(poses, done)
        }
      }

      spot = Spot { x, y }
      if spot.is_on_tray() { latest = find_sweep(poses, spot, latest) else return false }
    }
  }

  true
}

// Finds a pose that sweeps the spot. It looks outward from the one that swept the spot next to
// it, which nearly always settles the matter at once.
fn find_sweep(poses: [Pose], spot: Spot, near: Int) -> Int? {
  claim if result is some(i) { 0 <= i < poses.size and sweeps(poses[i], spot) }

  for gap in 0..poses.size {
    if near + gap < poses.size and sweeps(poses[near + gap], spot) { return near + gap }
    if near - gap >= 0 and sweeps(poses[near - gap], spot) { return near - gap }
  }

  none
}
