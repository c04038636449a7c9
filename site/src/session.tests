import test_tabs { BrowserTab, css, wait }
import ./helpers/player {
  advice, caption, gather, open_picture, open_unsaved, pour, strays, strokes,
}

with test_tabs

// The colors along a line from the center to the right.
fn sample(tab: BrowserTab) -> List<Int> {
  middle = tab.bounding_box(css(".sand")).width / 2.0
  List.filled_by(12, i => tab.color_at(css(".sand"), middle + 25.0 * F64(i), middle).r)
}

test "an untouched picture is swapped at once, and the new one is drawn" {
  tab = open_picture(1)
  before = sample(tab)
  tab.click("New picture")
  expect tab.address() == "/?picture=2" and caption(tab) == "Picture 2, swept in spirals."
  expect sample(tab) != before and sample(tab) == sample(open_picture(2))
}

test "a picture that's been begun and can't be saved is left only after asking" {
  set_time_limit(120s)
  tab = open_unsaved(1)
  tab.key_down("space")
  wait(200ms)
  tab.click("New picture")
  tab.click("Keep sweeping")
  expect tab.address() == "/?picture=1" and strokes(tab) == 1

  tab.click("New picture")
  tab.click("Leave it")
  wait(200ms)
  expect tab.address() == "/?picture=2" and strokes(tab) == 0
}

test "sweeping again lays the same picture, and the best result is kept for it alone" {
  set_time_limit(120s)
  tab = open_picture(1)
  (fresh, at_first) = (sample(tab), strays(tab))
  gather(tab)
  pour(tab)
  kept = "Picture 1, swept in rings. Your best is {strays(tab).with_commas()} strays in 1 stroke."
  expect caption(tab) == kept

  tab.click("Sweep it again")
  expect sample(tab) == fresh and strays(tab) == at_first and strokes(tab) == 0
  pour(tab)
  tab.reload()
  expect caption(tab) == kept

  pour(tab)
  tab.click("Next picture")
  expect caption(tab) == "Picture 2, swept in spirals."
}

test "damaged or full storage doesn't stop the pouring" {
  tab = open_picture(1)
  tab.store(:local, "bests", "not JSON")
  tab.set_storage_full(true)
  pour(tab)
  expect tab.is_visible("Next picture")
}

// All that a player could lose to a timer.
fn standing(tab: BrowserTab) -> (Text, List<Text>, List<Int>) {
  (tab.address(), tab.texts(css("h1, dialog, .score, .heap, .caption")), sample(tab))
}

// Ten minutes in sight, with a frame each second, and then a month hidden, where only timers run.
fn leave_alone(tab: BrowserTab) {
  tab.set_frame_rate(1)
  wait(10m)
  tab.hide()
  wait(30 * 24h)
  tab.show()
  wait(5s)
  tab.set_frame_rate(20)
}

test "a picture waits as long as it's left alone, whether or not it's been begun" {
  set_time_limit(5m)
  tab = open_picture(1)
  if each(false, true) {
    gather(tab)
    wait(10s)  // The new heap slumps for a while.
  }

  before = standing(tab)
  leave_alone(tab)
  expect standing(tab) == before and tab.stored(:local, "bests") is none

  left = strays(tab)
  gather(tab)
  expect strays(tab) < left
}

test "a question waits as long for its answer, and holds the brush still" {
  set_time_limit(5m)
  tab = open_unsaved(1)
  tab.key_down("space")
  wait(200ms)
  tab.click(each("Pour into the stream", "New picture", "Start over"))
  before = (standing(tab), advice(tab))
  wait(2500ms)
  expect advice(tab) == before.1
  leave_alone(tab)
  expect (standing(tab), advice(tab)) == before and tab.is_visible("Keep sweeping")
}
