import ./picture { Picture }

// Where the brush is after each of these numbers of hurried moments, on a fresh picture.
fn hurried_steps(picture: Picture, moments: [Int]) -> List<Int> {
  var sweep = picture.sweep(), steps = List<Int>()
  for moment in 1..=(moments.max() else 0) {
    sweep.advance(:hurrying)
    if moments.has(moment) { steps.push(sweep.step) }
  }

  expect sweep.sand.grains == picture.grains()
  steps
}

// Picture 7 turns inward at step 107, and picture 12 at 112 and 241.
test "a hurried brush eases off round each inward turn, and moves no grain" {
  expect hurried_steps(Picture(7), [21, 24, 44, 56, 60]) == [84, 87, 107, 119, 135]
  expect hurried_steps(Picture(12), [22, 58, 82, 100]) == [88, 124, 220, 238]
}

test "a hurried brush goes round the end of its path without a pause" {
  set_time_limit(120s)
  expect [Picture(7), Picture(12)].map(picture => picture.route.path().poses.size) == [4272, 6908]
  expect hurried_steps(Picture(7), [1548, 1549]) == [4269, 1]
  expect hurried_steps(Picture(12), [2692, 2693]) == [6904, 0]
}
