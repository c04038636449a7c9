import math { tau }

// A brush that's this far from the center, with a heading in 256ths of a turn.
fn pose_of(distance: u8, turn: u8) -> Pose {
  angle = F64(turn) * tau / 256.0
  (dx, dy) = (angle.cos() * F64(unit), angle.sin() * F64(unit))
  Pose {
    at: Spot { x: distance, y: 0 },
    dx: dx.round().to_int_clamped(-unit, unit),
    dy: dy.round().to_int_clamped(-unit, unit),
  }
}

// A push that's dropped leaves its grain behind, so these rules mustn't be kept by dropping.
test "every push is aimed ahead of the brush" (distance: u8, turn: u8, load: u16, seed: u32) {
  pose = pose_of(distance, turn)
  for aside in -half_width..=half_width {
    luck = Luck(seed, aside + half_width)
    expect pose.ahead(gathered(pose, load, F64(aside), luck)) > 0
    expect pose.ahead(spilled(pose, F64(aside), luck)) > 0
    expect pose.ahead(scattered(pose, F64(aside), luck)) > 0
  }
}

test "away from the ring and the rim, a full brush spills every grain that it touches" (seed: u32) {
  pose = pose_of(240, u8(65 + seed % 127))
  for y in -68..=68 {
    for x in 172..=308 {
      from = Spot { x, y }
      if pose.touches(from) {
        expect push(pose, 3001, from, 1, Luck(seed, x * 200 + y)) is not none
      }
    }
  }
}
