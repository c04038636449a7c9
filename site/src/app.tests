import test_tabs { css, open_tab }
import ./player { is_lowered, open_picture }

with test_tabs

test "the page opens on a picture, with bare tray round it" {
  tab = open_tab("/?picture=1")
  box = tab.bounding_box(css(".sand"))
  expect tab.color_at(css(".sand"), box.width * 0.5, box.height * 0.25).a == 255
  expect tab.color_at(css(".sand"), box.width * 0.5, box.height * 0.02).a == 0
}

test "Space, the tray and the button each hold the brush down" {
  tab = open_picture(1)
  expect not is_lowered(tab)
  tab.key_down("space")
  expect is_lowered(tab)
  tab.key_up("space")
  expect not is_lowered(tab)

  for target in [css(".tray"), "Hold to sweep"] {
    tab.hover(target)
    tab.pointer_down()
    expect is_lowered(tab)

    // The press ends even if the pointer has wandered off.
    tab.point_at(css("h1"), 5.0, 5.0)
    tab.pointer_up()
    expect not is_lowered(tab)
  }

  tab.focus("Hold to sweep")
  tab.key_down("enter")
  expect is_lowered(tab)
  tab.key_up("enter")
  expect not is_lowered(tab)
}

test "the brush stays down until the last finger lifts, or the touch is interrupted" {
  tab = open_picture(1)
  tab.finger_down(css(".tray"), 300.0, 300.0)
  tab.finger_down(css(".tray"), 400.0, 300.0, finger: 2)
  tab.finger_up()
  expect is_lowered(tab)
  tab.cancel_touch()
  expect not is_lowered(tab)
}

test "leaving the tab lifts the brush" {
  tab = open_picture(1)
  tab.key_down("space")
  tab.hide()
  tab.show()
  expect not is_lowered(tab)
}

test "sweeping wins over hurrying, which goes on afterward" {
  tab = open_picture(1)
  tab.key_down("right")
  tab.key_down("space")
  expect is_lowered(tab) and tab.attribute("Hold to hurry", "aria-pressed") == "false"
  tab.key_up("space")
  expect tab.attribute("Hold to hurry", "aria-pressed") == "true"
}
