import test_tabs { css, open_tab }

with test_tabs

test "the page opens on a picture, with bare tray round it" {
  tab = open_tab("/?picture=1")
  box = tab.bounding_box(css(".sand"))
  expect tab.color_at(css(".sand"), box.width * 0.5, box.height * 0.25).a == 255
  expect tab.color_at(css(".sand"), box.width * 0.5, box.height * 0.02).a == 0
}
