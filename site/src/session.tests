import test_tabs { BrowserTab, css, open_blank_tab, wait }
import ./player { gather, numbers, open_picture, pour, strays }

with test_tabs

fn caption(tab: BrowserTab) -> Text { tab.texts(css(".caption")).join("") }

// The colors along a line from the center to the right.
fn sample(tab: BrowserTab) -> List<Int> {
  middle = tab.bounding_box(css(".sand")).width / 2.0
  List.filled_by(12, i => tab.color_at(css(".sand"), middle + 25.0 * F64(i), middle).r)
}

test "the page chooses a picture unless the address names one, and a reload keeps it" {
  tab = open_blank_tab()
  tab.visit(each("/", "/?picture=0", "/?picture=sand", "/?picture=100000"))
  number = (tab.address().strip_prefix("/?picture=") else "").to_int() else 0
  expect 1 <= number <= 9999 and caption(tab).starts_with("Picture {number},")
  tab.reload()
  expect caption(tab).starts_with("Picture {number},")
}

test "an untouched picture is swapped at once, and the new one is drawn" {
  tab = open_picture(1)
  before = sample(tab)
  tab.click("New picture")
  expect tab.address() == "/?picture=2" and caption(tab) == "Picture 2, swept in spirals."
  expect sample(tab) != before and sample(tab) == sample(open_picture(2))
}

test "a picture that's been begun is left only after asking" {
  set_time_limit(120s)
  tab = open_picture(1)
  tab.key_down("space")
  wait(200ms)
  tab.click("New picture")
  tab.click("Keep sweeping")
  expect tab.address() == "/?picture=1" and numbers(tab, ".strokes") == [1]

  tab.click("New picture")
  tab.click("Leave it")
  wait(200ms)
  expect tab.address() == "/?picture=2" and numbers(tab, ".strokes") == [0]
}

test "sweeping again lays the same picture, and the best result is kept for it alone" {
  set_time_limit(120s)
  tab = open_picture(1)
  (fresh, at_first) = (sample(tab), strays(tab))
  gather(tab)
  pour(tab)
  kept = "Picture 1, swept in rings. Your best is {strays(tab).with_commas()} strays in 1 stroke."
  expect caption(tab) == kept

  tab.click("Sweep it again")
  expect sample(tab) == fresh and strays(tab) == at_first and numbers(tab, ".strokes") == [0]
  pour(tab)
  tab.reload()
  expect caption(tab) == kept

  pour(tab)
  tab.click("Next picture")
  expect caption(tab) == "Picture 2, swept in spirals."
}

test "two tabs keep each other's results" {
  set_time_limit(120s)
  (first, second) = (open_picture(1), open_picture(2))
  pour(first)
  pour(second)
  first.click("Next picture")
  second.visit("/?picture=1")
  expect caption(first).contains("Your best") and caption(second).contains("Your best")
}

test "damaged or full storage doesn't stop the pouring" {
  tab = open_picture(1)
  tab.store(:local, "bests", "not JSON")
  tab.set_storage_full(true)
  pour(tab)
  expect tab.is_visible("Next picture")
}
