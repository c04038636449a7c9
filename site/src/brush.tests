// This brush is to the right of the center, and heading for it.
const homeward = Pose { at: Spot { x: 200, y: 0 }, dx: -unit, dy: 0 }

test "the bristles touch a bar behind the front edge, and nothing round it" {
  (x, y) = each((200, 0), (212, 0), (200, 66), (212, -66))
  expect homeward.touches(Spot { x, y })

  (near_x, near_y) = each((199, 0), (213, 0), (200, 67), (206, -67))
  expect not homeward.touches(Spot { x: near_x, y: near_y })
}

test "the bar turns with the heading" {
  slanting = Pose { at: Spot { x: 0, y: 0 }, dx: 724, dy: 724 }
  expect slanting.touches(Spot { x: 40, y: -44 })
  expect not slanting.touches(Spot { x: 0, y: -44 })
}

test "a stroke is inward only while it nears the center" {
  expect homeward.is_inward()
  expect not Pose { ..homeward, dx: unit }.is_inward()
  expect not Pose { ..homeward, dx: 0, dy: unit }.is_inward()
  expect not Pose { ..homeward, at: Spot { x: -1, y: 0 } }.is_inward()
}
