// Several tabs that share one browser's storage.
import random
import test_tabs { BrowserTab, css, wait }
import ./helpers/player {
  caption, carrying_on, entries, exact_tab, glide_for, hold_for, is_lowered, make_first_stroke,
  not_saved, notices, open_exactly, open_picture, pour, score, strays, strokes, tap_and_wait,
}
import ./helpers/storage { brush_step, saved_strokes, saved_sweep, store_sweep, stored_text }
import ./helpers/sweeps { first_stroke, play, text_of }

with test_tabs

const question = "Carry on from the other tab?"

fn sweep_in_another_tab() {
  other = make_first_stroke()
  glide_for(60)
  other.close()
}

test "a press in a forgotten tab asks, and only a yes takes up the other tab's sweep" {
  set_time_limit(5m)
  tab = open_exactly("/?picture=7")
  sweep_in_another_tab()
  tab.click(css(".tray"))
  glide_for(3)
  expect tab.is_visible(question)
  expect tab.has_text(css("dialog"), "The sand on this tray won't be kept.")
  if each(true, false) { tab.click("Not now") } else { tab.press("escape") }
  wait(1s)
  expect not tab.is_visible(question) and score(tab) == [82705, 0]
  expect score(open_exactly("/?picture=7")) == [79674, 1]

  tap_and_wait(tab)
  tab.click("Carry on")
  expect score(tab) == [79674, 1] and not is_lowered(tab) and notices(tab) == [carrying_on]
  tap_and_wait(tab)
  expect not tab.is_visible(question) and strokes(tab) == 2
  tab.reload()
  expect strokes(tab) == 2
}

test "a yes takes up whatever is saved by then, though that changed while the question was open" {
  set_time_limit(5m)
  tab = open_exactly("/?picture=7")
  other = make_first_stroke()
  glide_for(60)
  tab.press("space")
  glide_for(3)
  expect tab.is_visible(question)
  if each(true, false) {
    pour(other)
    tab.click("Carry on")
    expect score(tab) == [82705, 0] and notices(tab) == []
    expect caption(tab).ends_with("Your best is 79,674 strays in 1 stroke.")
  } else {
    other.press("space")
    glide_for(60)
    tab.click("Carry on")
    expect score(tab) == [strays(other), 2]
  }
}

test "a forgotten tab can hurry and go on to a new picture unasked, and saves nothing" {
  set_time_limit(5m)
  tab = open_exactly("/?picture=7")
  sweep_in_another_tab()
  tab.key_down("right")
  wait(1s)
  tab.key_up("right")
  expect tab.count(css("dialog")) == 0
  tab.click("New picture")
  expect tab.count(css("dialog")) == 0
  expect tab.address() == "/?picture=8" and score(tab) == [84558, 0]
  expect saved_sweep(tab, 7)?.head.progress.step == 255 and saved_strokes(tab, 7) == 1
}

test "a tab that's behind lists the later sweep, but choosing that only closes the list" {
  set_time_limit(5m)
  first = make_first_stroke()
  glide_for(60)
  expect brush_step(first) == 255
  second = open_exactly("/?picture=7")
  glide_for(75)
  hold_for(second, 90)
  glide_for(600)

  first.click("My pictures")
  expect entries(first, "under-way") == ["Picture 7 76,542 strays, 2 strokes"]
  first.click(css(".under-way button"))
  expect first.count(css("dialog")) == 0 and score(first) == [79674, 1]
  tap_and_wait(first)
  expect first.is_visible(question)
  first.click("Carry on")
  expect score(first) == [76542, 2]
}

test "pouring in a forgotten tab records its own result, and leaves the saved sweep alone" {
  set_time_limit(5m)
  tab = open_exactly("/?picture=7")
  is_asked_first = each(false, true)
  if is_asked_first { tab.click("Pour into the stream") }
  sweep_in_another_tab()
  if is_asked_first { tab.click("Pour") } else { pour(tab) }
  tab.click("My pictures")
  expect entries(tab, "poured") == ["Picture 7 Best: 82,705 strays in 0 strokes"]
  expect entries(tab, "under-way") == ["Picture 7 79,674 strays, 1 stroke"]
}

// The second tab is opened while the first is still saving its gliding brush.
fn open_both() -> (BrowserTab, BrowserTab) {
  first = make_first_stroke()
  glide_for(60)
  second = open_exactly("/?picture=7")
  wait(5s)
  (first, second)
}

test "a gliding brush leaves no tab behind, but a tap does" {
  set_time_limit(5m)
  (first, second) = open_both()
  tap_and_wait(second)
  expect not second.is_visible(question) and strokes(second) == 2

  tap_and_wait(first)
  first.click("Not now")
  wait(1s)
  expect score(first) == [79674, 1] and score(open_exactly("/?picture=7")) == score(second)
}

test "once the saved sweep is poured, no tab is behind" {
  set_time_limit(5m)
  (first, second) = open_both()
  pour(second)
  expect saved_sweep(first, 7) is none
  tap_and_wait(first)
  expect not first.is_visible(question) and saved_strokes(first, 7) == 2
}

test "a hold that's under way asks as soon as another tab has brushed, and moves no more sand" {
  set_time_limit(5m)
  first = open_exactly("/?picture=7")
  first.key_down("space")
  glide_for(3)

  // This is the sweep with one stroke more, as another tab would save it between two frames.
  var later = first_stroke()
  play(edit later, [(:lifting, 1), (:lowering, 1)])
  before = score(first)
  store_sweep(first, 7, later)
  wait(1s)
  expect first.is_visible(question) and score(first) == before and not is_lowered(first)

  // The key that's still down answers nothing.
  first.key_repeat("space")
  first.key_up("space")
  first.click("Not now")
  wait(1s)
  first.reload()
  expect score(first) == [later.tally.strays, 2] and first.browser_messages() == []
}

test "of two brushes that go down together, one sweeps and is saved, and the other tab asks" {
  set_time_limit(5m)
  (first, second) = (open_exactly("/?picture=7"), open_exactly("/?picture=7"))
  first.key_down("space")
  second.key_down("space")
  glide_for(6)
  (asked, sweeping) = if first.is_visible(question) { (first, second) } else { (second, first) }
  expect asked.is_visible(question) and score(asked) == [82705, 0]
  expect not sweeping.is_visible(question) and strokes(sweeping) == 1

  (early, late) = if each(true, false) { (first, second) } else { (second, first) }
  early.key_up("space")
  glide_for(3)
  late.key_up("space")
  sweeping.hide()
  asked.close()
  expect score(open_exactly("/?picture=7")) == score(sweeping)
}

test "the finger that brings up the question doesn't answer it by lifting" {
  set_time_limit(5m)
  tab = exact_tab()
  tab.add_touch_screen()
  tab.resize(390, 800)
  tab.visit("/?picture=7")
  store_sweep(tab, 7, first_stroke())
  tab.press("space")
  glide_for(3)
  answer = tab.bounding_box("Carry on")
  tab.press("escape")
  wait(1s)

  box = tab.bounding_box(css(".tray"))
  tab.finger_down(css(".tray"), answer.x + 9.0 - box.x, answer.y + 9.0 - box.y)
  glide_for(3)
  tab.finger_up()
  glide_for(3)
  expect tab.is_visible(question) and score(tab) == [82705, 0]
}

test "a stroke puts another tab behind from its first frame, between two regular saves" {
  set_time_limit(5m)
  first = open_exactly("/?picture=7")
  tap_and_wait(first)
  second = open_exactly("/?picture=7")
  second.click("Pour into the stream")
  glide_for(each(3, 6))
  first.press("space")
  glide_for(3)
  second.click("Pour")
  expect saved_strokes(second, 7) == 2
}

test "a damaged sweep puts no tab behind" {
  set_time_limit(120s)
  tab = open_exactly("/?picture=7")
  tab.store(:local, "sweep/7", text_of(7, first_stroke())[..1000])
  tap_and_wait(tab)
  expect not tab.is_visible(question) and score(open_exactly("/?picture=7")) == score(tab)
}

test "a tab that's merely open writes nothing, however it's left" {
  set_time_limit(5m)
  make_first_stroke().close()
  tab = open_exactly("/?picture=7")
  before = stored_text(tab, 7)
  wait(1s)
  tab.hide()
  tab.show()
  tab.reload()
  wait(1s)
  tab.click("New picture")
  expect stored_text(tab, 7) == before and tab.stored_keys(:local) == ["sweep/7"]
  expect tab.browser_messages() == []
}

test "a tab that's left open doesn't undo another's stroke, or bring back what it poured" {
  set_time_limit(5m)
  first = make_first_stroke()
  glide_for(60)
  second = open_exactly("/?picture=7")
  expect score(second) == [79674, 1]
  is_poured = each(false, true)
  if is_poured { pour(second) } else { second.press("space") }
  wait(1s)
  expect score(first) == [79674, 1] and notices(first) == []
  first.hide()
  first.close()

  third = open_exactly("/?picture=7")
  expect if is_poured { score(third) == [82705, 0] } else { strokes(third) == 2 }
  expect third.browser_messages() == []
}

test "a tab whose save failed doesn't try again over another tab's later work" {
  set_time_limit(5m)
  first = open_exactly("/?picture=7")
  tap_and_wait(first)
  second = open_exactly("/?picture=7")
  first.set_storage_full(true)
  tap_and_wait(first)
  pour(second)
  first.set_storage_full(false)
  wait(1s)
  expect stored_text(first, 7) == "" and notices(first) == [not_saved]

  tap_and_wait(first)
  expect notices(first) == [] and strokes(open_exactly("/?picture=7")) == 3
}

test "starting over asks, and then removes the saved sweep and leaves the best alone" {
  set_time_limit(5m)
  tab = make_first_stroke()
  glide_for(60)
  pour(tab)
  best = tab.stored(:local, "bests")
  tab.click("Sweep it again")
  expect score(tab) == [82705, 0] and not tab.is_visible("Start over")
  tap_and_wait(tab)
  tab.click("Start over")
  expect tab.is_visible("Start this picture over?")
  tab.click("Keep sweeping")
  tab.reload()
  expect strokes(tab) == 1 and notices(tab) == [carrying_on]

  other = open_exactly("/?picture=7")
  other.click("Start over")
  other.click("Start again")
  expect score(other) == [82705, 0] and notices(other) == [] and not other.is_visible("Start over")

  // The first tab still has the sweep, and its brush was the last down.
  wait(1s)
  tab.reload()
  expect score(tab) == [82705, 0] and tab.browser_messages() == []
  expect tab.stored_keys(:local) == ["bests"] and tab.stored(:local, "bests") == best
}

test "two tabs keep each other's results" {
  set_time_limit(120s)
  (first, second) = (open_picture(1), open_picture(2))
  pour(first)
  pour(second)
  first.click("Next picture")
  second.visit("/?picture=1")
  expect caption(first).contains("Your best") and caption(second).contains("Your best")
}

// A sweep in the player's terms: the number of each tap that's in it.
type Work = List<Int>

// `seen` is the saved sweep as the tab opened the picture or last saved.
type Player { tab: BrowserTab, tray: Work = [], seen: Work = [] }

fn Player.is_behind(self, saved: Work) -> Bool { not saved.is_empty() and saved != @seen }
fn Player.open(edit self, saved: Work) { (@tray, @seen) = (copy saved, copy saved) }

type Deed = tap | tap_and_carry_on | pour | start_over | reload | look_away | visit_another

test "whatever is done in whichever tab, later work goes only by a yes to starting over" {
  set_time_limit(15m)
  var rng = random.new(each(1..=3)), saved: Work = []
  var players = List.filled_by(3, _ => Player { tab: open_exactly("/?picture=7") })
  for move in 0..30 {
    edit player = players[rng.below(players.size)]
    (tab, is_behind) = (player.tab, player.is_behind(saved))
    before = saved_sweep(tab, 7)?.head.brushing
    deed = if rng.below(3) == 0 { Deed.tap } else { Deed.all[rng.below(Deed.all.size)] }
    match deed {
      :tap | :tap_and_carry_on => {
        tab.press("space")
        glide_for(3)
        expect tab.is_visible(question) == is_behind
        if not is_behind {
          player.tray.push(move)
          (saved, player.seen) = (copy player.tray, copy player.tray)
        } else if deed == :tap {
          tab.click("Not now")
        } else {
          tab.click("Carry on")
          player.open(saved)
        }
      }
      :pour => {
        pour(tab)
        tab.click("Sweep it again")
        if not is_behind { saved = [] }
        player.open(saved)
      }
      :start_over => {
        if player.tray.is_empty() { continue }
        tab.click("Start over")
        tab.click("Start again")
        saved = []
        player.open(saved)
      }
      :reload => {
        tab.reload()
        player.open(saved)
      }
      :look_away => {
        tab.hide()
        tab.show()
      }
      :visit_another => {
        tab.click("New picture")
        tab.visit("/?picture=7")
        player.open(saved)
      }
    }

    expect players.all(one => strokes(one.tab) == one.tray.size)
    expect (saved_strokes(tab, 7) else 0) == saved.size
    if is_behind and deed != :start_over { expect saved_sweep(tab, 7)?.head.brushing == before }
  }
}
