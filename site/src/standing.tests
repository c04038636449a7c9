import ./sweep { Progress }

const ours = Brushing { tab: "ours", at_ms: 1 }
const ours_again = Brushing { tab: "ours", at_ms: 2 }
const theirs = Brushing { tab: "theirs", at_ms: 3 }

fn head_at(step: Int) -> Head {
  progress = Progress { step, strokes: 1, turn: 0, calm_moments: 12 }
  Head { number: 7, brushing: ours, progress }
}

test "a tab that has just opened a picture saves only a sweep that it brushed last" {
  (resumed, expected) = each<(Brushing?, Brushing?)>((none, none), (theirs, none), (ours, ours))
  var standing = Standing(resumed, "ours")
  expect standing.brushing_to_save(resumed) == expected
}

test "a tab saves from when it brushes until the saved sweep is replaced or removed" {
  var standing = Standing(none, "ours")
  expect standing.brush(ours, none)
  standing.note_saved(ours)
  expect not standing.brush(ours_again, ours) and standing.brushing_to_save(ours) == ours_again

  expect standing.brushing_to_save(each(some(theirs), none)) is none
  expect standing.brushing_to_save(ours) is none
}

test "a page saves nothing while it's away, and afterward only if the brush is where it left it" {
  var standing = Standing(ours, "ours")
  standing.leave(head_at(5))
  expect standing.brushing_to_save(ours) is none

  step = each(5, 6)
  expect standing.come_back(head_at(step)) == (step == 5)
  expect (standing.brushing_to_save(ours) is not none) == (step == 5)
}
