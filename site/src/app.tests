import test_tabs { BrowserTab, css, open_tab, wait }
import ./helpers/canvases { is_coral }
import ./helpers/player {
  advice, caption, heaped, is_lowered, open_picture, open_resumed, open_unsaved, pour, strays,
  strokes,
}
import ./helpers/sweeps { swept_up }
import ./tray { Spot }

with test_tabs

test "the page opens on a picture, with bare tray round it" {
  tab = open_tab("/?picture=1")
  box = tab.bounding_box(css(".sand"))
  expect tab.color_at(css(".sand"), box.width * 0.5, box.height * 0.25).a == 255
  expect tab.color_at(css(".sand"), box.width * 0.5, box.height * 0.02).a == 0
}

test "Space, the tray and the button each hold the brush down" {
  tab = open_picture(1)
  expect not is_lowered(tab)
  tab.key_down("space")
  expect is_lowered(tab)
  tab.key_up("space")
  expect not is_lowered(tab)

  for target in [css(".tray"), "Hold to sweep"] {
    tab.hover(target)
    tab.pointer_down()
    expect is_lowered(tab)

    // The press ends even if the pointer has wandered off.
    tab.point_at(css("h1"), 5.0, 5.0)
    tab.pointer_up()
    expect not is_lowered(tab)
  }

  tab.focus("Hold to sweep")
  tab.key_down("enter")
  expect is_lowered(tab)
  tab.key_up("enter")
  expect not is_lowered(tab)
}

test "the brush stays down until the last finger lifts, or the touch is interrupted" {
  tab = open_picture(1)
  tab.finger_down(css(".tray"), 300.0, 300.0)
  tab.finger_down(css(".tray"), 400.0, 300.0, finger: 2)
  tab.finger_up()
  expect is_lowered(tab)
  tab.cancel_touch()
  expect not is_lowered(tab)
}

test "leaving the tab lifts the brush" {
  tab = open_picture(1)
  tab.key_down("space")
  tab.hide()
  tab.show()
  expect not is_lowered(tab)
}

test "sweeping wins over hurrying, which goes on afterward" {
  tab = open_picture(1)
  tab.key_down("right")
  tab.key_down("space")
  expect is_lowered(tab) and tab.attribute("Hold to hurry", "aria-pressed") == "false"
  tab.key_up("space")
  expect tab.attribute("Hold to hurry", "aria-pressed") == "true"
}

test "the question before pouring lifts the brush and holds the game, which can then go on" {
  set_time_limit(120s)
  tab = open_picture(1)
  tab.key_down("space")
  wait(300ms)
  tab.click("Pour into the stream")
  left = strays(tab)
  wait(3s)
  expect strays(tab) == left
  expect tab.is_visible("This ends the sweeping, with {left.with_commas()} grains still astray.")

  tab.click("Keep sweeping")
  expect not is_lowered(tab) and advice(tab) == "Let it glide for now."
  wait(2500ms)
  expect advice(tab) == "Heading in. Hold to gather."
}

test "pouring gives the stream the heap, and ends the sweeping" {
  set_time_limit(120s)
  tab = open_picture(1)
  (left, heap) = (strays(tab), heaped(tab))
  pour(tab)
  expect tab.is_focused(css("h1", text: "Some of the picture stays"))
  expect tab.has_text(css("main > header"), "The stream takes {heap.sum().with_commas()} grains")

  tab.key_down("space")
  wait(1s)
  expect strays(tab) == left and heaped(tab) == heap
  expect strokes(tab) == 0
}

test "a heap with every grain is poured with words of its own" {
  set_time_limit(120s)
  tab = open_resumed(7, swept_up(7, [], strokes: 40))
  expect advice(tab) == "Every grain is in the heap."
  tab.click("Pour into the stream")
  expect tab.is_visible("Every grain will go with it.")
  tab.click("Pour")
  expect tab.texts(css("h1")) == ["Not a grain is left"]
  expect tab.has_text(css("main > header"), "The stream takes 91,857 grains")
  expect caption(tab).ends_with("Your best is 0 strays in 40 strokes.")
}

test "a heap that lacks one grain is poured with words in the singular" {
  set_time_limit(120s)
  tab = open_resumed(7, swept_up(7, [Spot { x: 200, y: 0 }], strokes: 40))
  tab.click("Pour into the stream")
  expect tab.is_visible("This ends the sweeping, with 1 grain still astray.")
  tab.click("Pour")
  expect tab.texts(css("h1")) == ["Almost nothing is left"]
  expect tab.has_text(css("main > header"), "The stream takes 91,856 grains")
  expect caption(tab).ends_with("Your best is 1 stray in 40 strokes.")
}

test "the stream shows sand in the bowl, and later shows it gone" {
  set_time_limit(120s)
  tab = open_picture(1)

  // At this size, the stage shows the scene pixel for pixel.
  tab.resize(1464, 840)
  pour(tab)
  wait(100ms)
  expect any x in 220..230 { tab.color_at(css(".drops"), F64(x), 175.0).a == 255 }
  wait(4s)
  expect every x in 220..230 { tab.color_at(css(".drops"), F64(x), 175.0).a == 0 }
  expect any x in 245..260 { tab.color_at(css(".drops"), F64(x), 320.0).a == 255 }
  expect any y in 265..385 {
    is_coral(tab.color_at(css(".drops"), 243.0 + F64(y - 262) * 0.17, F64(y)))
  }
}

expect [0, 1, 99, 100, 4999, 5000].map(left => Text(verdict(left))) == [
  "Not a grain is left",
  "Almost nothing is left",
  "Almost nothing is left",
  "A little dust remains",
  "A little dust remains",
  "Some of the picture stays",
]

test "on a phone, the tray and the brush's button fit on the screen together" {
  tab = open_picture(1)
  (width, height) = each((360, 700), (800, 380))
  tab.resize(width, height)
  expect not tab.overflows_horizontally(css("html"))
  (tray, button) = (tab.bounding_box(css(".tray")), tab.bounding_box("Hold to sweep"))
  expect tray.width > 320.0 and not tray.overlaps(button)
  expect button.y + button.height <= F64(height)
}

test "the sound stays off after a reload, and Space still sweeps while its button has the focus" {
  tab = open_picture(1)
  expect tab.attribute("Sound", "aria-pressed") == "true"
  tab.click("Sound")
  tab.key_down("space")
  wait(100ms)
  tab.key_up("space")
  expect strokes(tab) == 1 and tab.attribute("Sound", "aria-pressed") == "false"
  tab.reload()
  expect tab.attribute("Sound", "aria-pressed") == "false"
}

test "random steps don't break the page" {
  set_time_limit(240s)
  tab = open_picture(3)
  tab.run_random_steps(25)
  expect tab.count(css("h1")) == 1
}

test "a question is answered by the first new press, and never by a key that was already down" {
  set_time_limit(5m)
  (choice, held) =
    (each("Pour into the stream", "New picture", "Start over"), each("space", "enter", "right"))
  tab = open_unsaved(1)
  tab.key_down("space")
  wait(100ms)
  tab.key_up("space")

  tab.focus("Hold to sweep")
  tab.key_down(held)
  tab.click(choice)
  tab.key_repeat(held)

  // A key that's let go in another window is never heard to come up.
  if each(false, true) { tab.hide() } else { tab.key_up(held) }
  tab.show()
  expect tab.is_visible("Keep sweeping")

  tab.press("space")
  expect not tab.is_visible("Keep sweeping") and tab.is_visible("Hold to sweep")
  expect not is_lowered(tab) and tab.attribute("Hold to hurry", "aria-pressed") == "false"
}

// The page clips what doesn't fit, so it never overflows, and each part has to be measured.
fn expect_nothing_cut_off(tab: BrowserTab) {
  // These lie on both sides of the width at which the layout changes.
  for width in [280, 320, 360, 600, 601, 800, 1280] {
    tab.resize(width, 500)
    for box in tab.bounding_boxes(css("h1, p, dt, dd, .count, button, .tray, .stream")) {
      expect 0.0 <= box.x and box.x + box.width <= F64(width)
    }
  }
}

test "nothing on either screen is cut off at the side, in a narrow window or a wide one" {
  set_time_limit(120s)
  tab = open_picture(1)
  expect_nothing_cut_off(tab)
  pour(tab)
  expect_nothing_cut_off(tab)
}
