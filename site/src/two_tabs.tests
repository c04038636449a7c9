// Several tabs on one picture.
import test_tabs { BrowserTab, css, wait }
import ./player {
  carrying_on, entries, glide_for, is_lowered, make_first_stroke, notices, open_exactly, pour,
  score, stored_head, tap_and_wait,
}

with test_tabs

const question = "Carry on from the other tab?"

fn sweep_in_another_tab() {
  other = make_first_stroke()
  glide_for(60)
  other.close()
}

test "a press in a forgotten tab asks, and only a yes takes up the other tab's sweep" {
  set_time_limit(5m)
  tab = open_exactly("/?picture=7")
  sweep_in_another_tab()
  tab.click(css(".tray"))
  glide_for(3)
  expect tab.is_visible(question)
  expect tab.has_text(css("dialog"), "The sand on this tray won't be kept.")
  if each(true, false) { tab.click("Not now") } else { tab.press("escape") }
  wait(1s)
  expect not tab.is_visible(question) and score(tab) == [82705, 0]
  expect score(open_exactly("/?picture=7")) == [79674, 1]

  tap_and_wait(tab)
  tab.click("Carry on")
  expect score(tab) == [79674, 1] and not is_lowered(tab) and notices(tab) == [carrying_on]
  tap_and_wait(tab)
  expect not tab.is_visible(question) and score(tab)[1] == 2
  tab.reload()
  expect score(tab)[1] == 2
}

test "pouring in a forgotten tab records its own result, and leaves the saved sweep alone" {
  set_time_limit(5m)
  tab = open_exactly("/?picture=7")
  is_asked_first = each(false, true)
  if is_asked_first { tab.click("Pour into the stream") }
  sweep_in_another_tab()
  if is_asked_first { tab.click("Pour") } else { pour(tab) }
  tab.click("My pictures")
  expect entries(tab, "poured") == ["Picture 7 Best: 82,705 strays in 0 strokes"]
  expect entries(tab, "under-way") == ["Picture 7 79,674 strays, 1 stroke"]
}

// The second tab is opened while the first is still saving its gliding brush.
fn open_both() -> (BrowserTab, BrowserTab) {
  first = make_first_stroke()
  glide_for(60)
  second = open_exactly("/?picture=7")
  wait(5s)
  (first, second)
}

test "a gliding brush leaves no tab behind, but a tap does" {
  set_time_limit(5m)
  (first, second) = open_both()
  tap_and_wait(second)
  expect not second.is_visible(question) and score(second)[1] == 2

  tap_and_wait(first)
  first.click("Not now")
  wait(1s)
  expect score(first) == [79674, 1] and score(open_exactly("/?picture=7")) == score(second)
}

test "once the saved sweep is poured, no tab is behind" {
  set_time_limit(5m)
  (first, second) = open_both()
  pour(second)
  expect stored_head(first) is none
  tap_and_wait(first)
  expect not first.is_visible(question) and stored_head(first)?.progress.strokes == 2
}
