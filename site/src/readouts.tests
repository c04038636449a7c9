import test_tabs { becomes_true, css, wait }
import ./helpers/player {
  advice, gather, glide_for, heaped, open_exactly, open_picture, strays, strokes, wait_for_advice,
}
import ./picture { Picture }

with test_tabs

test "the figures start as a count of the picture's own grains" {
  grains = Picture(1).grains()
  inside = grains.filter(grain => F64(grain.at().x).hypot(F64(grain.at().y)) <= 108.0)
  names = ["Shell", "Amber", "Coral", "Azure", "Petrol", "Turquoise"]
  rows = Color.all.map(color => {
    in_ring = inside.count(grain => grain.color == color).with_commas()
    laid = grains.count(grain => grain.color == color).with_commas()
    "{in_ring} of {laid}"
  })

  tab = open_picture(1)
  expect strays(tab) == grains.size - inside.size
  expect strokes(tab) == 0
  expect tab.texts(css(".heap li > :first-child")) == names.map(name => Text(name))
  expect tab.texts(css(".heap .count")) == rows
}

test "an inward stroke moves strays into the heap, and no grain goes missing" {
  set_time_limit(120s)
  tab = open_picture(1)
  before = strays(tab)
  total = before + heaped(tab).sum()
  gather(tab)
  expect 2000 < before - strays(tab) < 6000
  expect strays(tab) + heaped(tab).sum() == total
  expect strokes(tab) == 1
}

test "an outward stroke makes more strays, and the page says to let go" {
  set_time_limit(120s)
  tab = open_picture(1)
  before = strays(tab)
  expect advice(tab) == "Let it glide for now."
  tab.key_down("space")
  wait(1s)
  expect advice(tab) == "Scattering. Let go."
  expect strays(tab) > before + 1000
}

test "the brush fills, spills, and is empty again once it's lifted" {
  set_time_limit(120s)
  tab = open_picture(1)
  fullness = css("[role=meter]")
  wait_for_advice(tab, "Heading in. Hold to gather.")
  tab.key_down("space")
  expect advice(tab) == "Gathering."
  wait(100ms)
  expect 0 < ((tab.attribute(fullness, "aria-valuenow") else "").to_int() else 0) < 50
  wait_for_advice(tab, "Full, and spilling at the edges.")
  expect tab.attribute(fullness, "aria-valuenow") == "100"
  tab.key_up("space")
  wait(100ms)
  expect tab.attribute(fullness, "aria-valuenow") == "0"
}

test "a color's bar shows its share, in that color" {
  tab = open_picture(1)
  in_ring = heaped(tab)[2]
  laid = Picture(1).grains().count(grain => grain.color == :bold)
  style = tab.attribute(css(".heap li:nth-child(3) .bar span"), "style") else ""
  expect style.contains("width: {100 * in_ring / laid}%") and style.contains("240, 106, 85")
}

// The first inward stroke of a heart ends in its dent, far from the center.
test "the page says to let go before a stroke turns outward short of the center" {
  set_time_limit(120s)
  tab = open_picture(3)
  wait_for_advice(tab, "Heading in. Hold to gather.")
  tab.key_down("space")
  expect becomes_true(8s, () => advice(tab).ends_with("Let go."))
  expect advice(tab) == "About to turn outward. Let go."
  wait(250ms)
  expect advice(tab) == "About to turn outward. Let go."
}

// Picture 1 first heads inward at step 127.
test "the call to hold comes early, and stays as the brush goes down, which isn't filling yet" {
  set_time_limit(120s)
  tab = open_picture(1)
  wait(1700ms)
  expect advice(tab) == "Let it glide for now."
  wait(150ms)
  expect advice(tab) == "About to turn inward. Hold to gather."
  tab.key_down("space")
  wait(100ms)
  expect advice(tab) == "About to turn inward. Hold to gather."
  expect tab.attribute(css("[role=meter]"), "aria-valuenow") == "0"
  wait(250ms)
  expect advice(tab) == "Gathering."
}

// Picture 7's call begins at step 87, and it turns inward at 107.
test "in a hurry, the call to hold still lasts a third of a second" {
  set_time_limit(120s)
  tab = open_exactly("/?picture=7")
  tab.key_down("right")
  glide_for(21)
  expect advice(tab) == "Let it glide for now."
  for _ in 0..7 {
    glide_for(3)
    expect advice(tab) == "About to turn inward. Hold to gather."
  }

  glide_for(3)
  expect advice(tab) == "Heading in. Hold to gather."
}

test "the call to hold doesn't move the button, however narrow the window" {
  set_time_limit(120s)
  tab = open_picture(1)
  tab.resize(each(280, 320, 341), 700)
  before = tab.bounding_box("Hold to sweep")
  wait_for_advice(tab, "About to turn inward. Hold to gather.")
  expect (tab.bounding_box("Hold to sweep").y - before.y).abs() < 1.0
}
