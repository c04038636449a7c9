import random
import test_tabs { BrowserTab, open_blank_tab, wait }
import ./helpers/player {
  carrying_on, glide_for, make_first_stroke, not_saved, notices, open_exactly, open_unsaved, pour,
  score, strokes, tap_and_wait,
}
import ./helpers/storage { brush_step, is_saved, saved_strokes }
import ./helpers/sweeps { play }
import ./picture { Picture }

with test_tabs

type Stage = untouched | hurried | begun | asked_to_pour | declined | poured | laid_again | left

fn play_until(tab: BrowserTab, stage: Stage) {
  if stage == :untouched { return }
  key = if stage == :hurried { "right" } else { "space" }
  tab.key_down(key)
  wait(100ms)
  tab.key_up(key)
  if stage is :asked_to_pour | :declined { tab.click("Pour into the stream") }
  if stage == :declined { tab.click("Keep sweeping") }
  if stage is :poured | :laid_again { pour(tab) }
  if stage == :laid_again { tab.click("Sweep it again") }
  if stage == :left {
    tab.click("New picture")
    tab.click("Leave it")
  }
}

test "the browser asks before the page is left just while there's a sweep to lose" {
  set_time_limit(5m)
  stage = each(Stage.all)
  tab = open_unsaved(1)
  play_until(tab, stage)
  expect tab.browser_messages() == []
  tab.reload()
  expect tab.browser_messages().size == Int(stage is :begun | :asked_to_pour | :declined)
}

// Chromium asks at Back as well, but a test's `back` doesn't report that.
test "it also asks before an unsaved sweep's tab is closed, or sent to another address" {
  set_time_limit(120s)
  tab = open_unsaved(1)
  play_until(tab, :begun)
  if each(true, false) { tab.close() } else { tab.visit("/?picture=9") }
  expect open_blank_tab().browser_messages() == ["Leave site?"]
}

test "Back resumes the saved sweep, and not an older one that the browser had kept" {
  set_time_limit(5m)
  tab = open_exactly("/?picture=7")
  tap_and_wait(tab)
  tab.visit("/?picture=6")
  tab.click("New picture")
  tap_and_wait(tab)
  tab.back()
  wait(1s)
  expect strokes(tab) == 2 and notices(tab) == [carrying_on] and tab.browser_messages() == []
}

test "Back and Forward go on from where the brush was last saved, by whichever page" {
  set_time_limit(5m)
  tab = make_first_stroke()
  glide_for(60)
  tab.visit("/")
  glide_for(600)
  tab.back()
  expect brush_step(tab) == 855 and score(tab) == [79674, 1] and notices(tab) == [carrying_on]
  glide_for(60)
  tab.forward()
  expect brush_step(tab) == 915 and score(tab) == [79674, 1] and notices(tab) == [carrying_on]
  glide_for(30)
  expect brush_step(tab) == 945 and tab.browser_messages() == []
}

test "however a tab moves through its history, its pages play one unbroken sweep" {
  set_time_limit(15m)
  tab = open_exactly("/?picture=7")
  var rng = random.new(each(1..=2)), rules = Picture(7).sweep(), page = 0, last_page = 0
  for move in 0..16 {
    if move == 0 or rng.below(4) == 0 {
      tab.press("space")
      glide_for(3)
      play(edit rules, [(:lowering, 1), (:lifting, 2)])
    }

    // The sand is still slumping after the shorter of these, and at rest after the longer.
    moments = [0, 3, 45][rng.below(3)]
    glide_for(moments)
    play(edit rules, [(:lifting, moments)])
    match rng.below(6) {
      0 => tab.reload()
      1..=3 if page < last_page => {
        tab.forward()
        page += 1
      }
      2..=5 if page > 0 => {
        tab.back()
        page -= 1
      }
      else => {
        tab.visit("/")
        (page, last_page) = (page + 1, page + 1)
      }
    }

    expect brush_step(tab) == rules.step and is_saved(tab, 7, rules)
    expect score(tab) == [rules.tally.strays, rules.strokes] and notices(tab) == [carrying_on]
  }
}

// Picture 7 with two strokes, of which only the first is saved.
fn open_half_saved() -> BrowserTab {
  tab = open_exactly("/?picture=7")
  tap_and_wait(tab)
  tab.set_storage_full(true)
  tap_and_wait(tab)
  tab
}

test "Back keeps a stroke that couldn't be saved, and saves it once there's room" {
  set_time_limit(5m)
  tab = open_half_saved()
  tab.visit("/?picture=8")
  tab.back()
  expect strokes(tab) == 2 and notices(tab) == [not_saved]
  tab.set_storage_full(false)
  wait(1s)
  expect saved_strokes(tab, 7) == 2 and notices(tab) == []
}

test "Back gives up a stroke that couldn't be saved, if a later page has saved the sweep since" {
  set_time_limit(5m)
  tab = open_half_saved()
  tab.visit("/")
  tab.set_storage_full(false)
  for _ in 0..each(0, 2) { tap_and_wait(tab) }
  wait(1s)
  later = (brush_step(tab), score(tab))
  tab.back()
  expect (brush_step(tab), score(tab)) == later and notices(tab) == [carrying_on]
}
