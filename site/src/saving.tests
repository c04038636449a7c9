import test_tabs { css, open_blank_tab, wait }
import ./helpers/player {
  carrying_on, exact_tab, glide_for, heaped, hold_for, is_lowered, leave_a_resting_sweep,
  make_first_stroke, not_saved, notices, open_exactly, pour, score, strokes, tap_and_wait,
}
import ./helpers/storage { is_saved, saved_strokes, saved_sweep, store_sweep, stored_text }
import ./helpers/sweeps { first_stroke, play, stroke_on_petals, text_of }
import ./picture { Picture }
import ./sweep { Sweep }

with test_tabs

test "a reload with the brush down asks nothing, and the sweep goes on as if it had been lifted" {
  set_time_limit(5m)
  tab = open_exactly("/?picture=7")
  glide_for(105)
  tab.key_down("space")
  glide_for(90)
  tab.reload()
  expect tab.browser_messages() == [] and score(tab) == [79624, 1] and not is_lowered(tab)
  expect is_saved(tab, 7, first_stroke()) and notices(tab) == [carrying_on]
  tab.key_up("space")
  glide_for(30)
  expect score(tab) == [79674, 1]

  glide_for(105)
  expect notices(tab) == [carrying_on]
  hold_for(tab, 90)
  expect notices(tab) == []
  glide_for(600)
  expect score(tab) == [76542, 2]
  expect heaped(tab) == [4797, 1095, 2412, 952, 2512, 3547]

  var rules = first_stroke()
  play(edit rules, [(:lifting, 135), (:lowering, 90), (:lifting, 600)])
  tab.hide()
  expect is_saved(tab, 7, rules)
}

type Leaving = hiding | closing | visiting | new_picture | question

test "however a sweep is left, that very moment is saved, and nothing asks" {
  set_time_limit(5m)
  tab = make_first_stroke()
  glide_for(3)
  match each(Leaving.all) {
    :hiding => tab.hide()
    :closing => tab.close()
    :visiting => tab.visit("/?picture=9")
    :new_picture => {
      tab.click("New picture")
      expect score(tab) == [84558, 0]
    }
    :question => tab.click("Pour into the stream")
  }

  var rules = first_stroke()
  play(edit rules, [(:lifting, 3)])
  other = open_blank_tab()
  expect is_saved(other, 7, rules) and other.browser_messages() == []
}

test "what's saved is never more than half a second behind a long stroke" {
  set_time_limit(5m)
  tab = open_exactly("/?picture=7")
  wait(1s)
  expect tab.stored_keys(:local) == []
  tab.key_down("space")
  for frame in 1..=25 {
    glide_for(3)
    saved = snapshot.read(stored_text(tab, 7)) else panic("it's saved from its first stroke")

    // Half a second is five of these frames.
    expect 0 <= 30 + 3 * frame - saved.head.progress.step <= 3 * 5
  }
}

test "the next picture is resumed too, and pouring removes only its own sweep" {
  set_time_limit(5m)
  make_first_stroke().close()
  tab = open_exactly("/?picture=6")
  tap_and_wait(tab)
  tab.click("New picture")
  expect score(tab) == [79624, 1] and notices(tab) == [carrying_on]
  expect tab.stored(:local, "bests") is none

  wait(1s)
  pour(tab)
  wait(1s)
  tab.reload()
  expect score(tab) == [82705, 0] and notices(tab) == [] and stored_text(tab, 6) != ""
  expect tab.has_text(css(".caption"), "Your best is 79,674 strays in 1 stroke.")
}

test "with storage full, the page says so and asks, until a save works" {
  set_time_limit(5m)
  tab = open_exactly("/?picture=8")
  tap_and_wait(tab)
  tab.visit("/?picture=7")
  other = stored_text(tab, 8)
  tab.set_storage_full(true)
  glide_for(105)
  expect notices(tab) == []
  hold_for(tab, 90)
  expect notices(tab) == [not_saved] and stored_text(tab, 8) == other
  tab.click("New picture")
  tab.click("Keep sweeping")

  is_room_made = each(false, true)
  if is_room_made {
    glide_for(3)
    tab.set_storage_full(false)
    tap_and_wait(tab)
    expect notices(tab) == []
  }

  tab.reload()
  expect tab.browser_messages().size == Int(not is_room_made)
  expect strokes(tab) == if is_room_made { 2 } else { 0 }
}

test "if only the last save fails, leaving still asks, and the save before is kept" {
  set_time_limit(5m)
  tab = make_first_stroke()
  tab.hide()
  tab.show()
  tab.set_storage_full(true)
  hold_for(tab, 3)
  if each(false, true) {
    tab.click("New picture")
    tab.click("Leave it")
    expect notices(tab) == []
  } else {
    tab.reload()
    expect tab.browser_messages() == ["Leave site?"]
  }

  expect is_saved(tab, 7, first_stroke())
}

type Damage = cut_in_half | swapped | swapped_and_renamed | emptied

test "a sweep that's damaged or another picture's is dropped, and nothing else is" {
  set_time_limit(5m)
  var eighth = Picture(8).sweep()
  eighth.advance(:lowering)
  whole = text_of(7, first_stroke())
  damaged: Text = match each(Damage.all) {
    :cut_in_half => whole[..whole.size / 2]
    :swapped => text_of(8, eighth)
    :swapped_and_renamed => text_of(7, eighth)
    :emptied => ""
  }

  bests = `{"by_picture":[[7,{"strays":5,"strokes":60}]]}`
  tab = exact_tab()
  tab.store(:local, "sweep/7", damaged)
  store_sweep(tab, 8, eighth)
  tab.store(:local, "bests", bests)
  tab.visit("/?picture=7")
  expect score(tab) == [82705, 0] and notices(tab) == ["The saved sweep couldn't be read."]
  expect tab.stored_keys(:local) == ["bests", "sweep/8"] and tab.stored(:local, "bests") == bests
  expect tab.has_text(css(".caption"), "Your best is 5 strays in 60 strokes.")

  tab.click("New picture")
  expect score(tab) == [eighth.tally.strays, 1] and notices(tab) == [carrying_on]
}

test "a sweep from when every picture had petals goes on with them, until it's ended" {
  set_time_limit(5m)
  var rules = stroke_on_petals(12)
  tab = exact_tab()
  store_sweep(tab, 12, rules)
  tab.visit("/")
  expect tab.address() == "/?picture=12"
  expect score(tab) == [83100, 1] and notices(tab) == [carrying_on]

  glide_for(60)
  hold_for(tab, 90)
  tab.reload()
  play(edit rules, [(:lifting, 60), (:lowering, 90)])
  expect score(tab) == [rules.tally.strays, 2] and notices(tab) == [carrying_on]
  expect saved_sweep(tab, 12)?.grains == rules.sand.grains

  if each(true, false) {
    pour(tab)
    tab.click("Sweep it again")
  } else {
    tab.click("Start over")
    tab.click("Start again")
  }

  expect score(tab) == [83658, 0] and notices(tab) == []
}

// Picture 7 with a tap on it, which has come to rest.
fn tapped() -> Sweep {
  var rules = Picture(7).sweep()
  play(edit rules, [(:lowering, 1), (:lifting, 89)])
  rules
}

test "while the sand rests only the brush's place is written, and reloads go on from there" {
  set_time_limit(5m)
  tab = open_exactly("/?picture=7")
  tab.press("space")
  glide_for(90)
  var rules = tapped()
  sand = stored_text(tab, 7)
  for _ in 0..2 {
    glide_for(33)
    play(edit rules, [(:lifting, 33)])
    tab.reload()
    expect is_saved(tab, 7, rules) and stored_text(tab, 7) == sand
  }

  hold_for(tab, 3)
  play(edit rules, [(:lowering, 3)])
  tab.hide()
  expect is_saved(tab, 7, rules) and tab.stored_keys(:local) == ["sweep/7"]
}

test "a sweep still resumes if only the brush's place is damaged, and nothing is said of that" {
  set_time_limit(5m)
  leave_a_resting_sweep()
  tab = exact_tab()
  place = tab.stored(:local, "glide/7") else panic("the brush has glided over resting sand")
  tab.store(:local, "glide/7", place[..20])
  tab.visit("/?picture=7")
  expect score(tab) == [79674, 1] and notices(tab) == [carrying_on]
}

test "nothing moves under the player's finger as a sweep is begun, or can't be saved" {
  set_time_limit(120s)
  tab = open_exactly("/?picture=7")
  (width, height) = each((280, 600), (1280, 900))
  tab.resize(width, height)
  tab.set_storage_full(true)
  before = tab.bounding_boxes(css(".tray, .controls, .panel footer"))
  tab.press("space")
  glide_for(3)
  expect tab.is_visible("Start over") and notices(tab) == [not_saved]
  expect tab.bounding_boxes(css(".tray, .controls, .panel footer")) == before
}

test "ten sweeps fit in the browser's own storage" {
  set_time_limit(5m)
  tab = open_exactly("/?picture=1")
  for _ in 1..=10 {
    tab.press("space")
    wait(300ms)
    expect notices(tab) == []
    tab.click("New picture")
  }

  expect every number in 1..=10 { saved_strokes(tab, number) == 1 }
}
