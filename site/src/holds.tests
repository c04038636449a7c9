import random
import test_tabs { BrowserTab, css, wait }
import ./helpers/player {
  advice, glide_for, is_lowered, make_first_stroke, open_exactly, open_picture, open_unsaved, pour,
  score, strays, strokes,
}
import ./helpers/storage { saved_sweep, store_sweep }
import ./helpers/sweeps { first_stroke, play }
import ./picture { Picture }

with test_tabs

// The ways to lower the brush.
type Control = space | enter | mouse_on_tray | mouse_on_button | finger_on_tray

fn press(tab: BrowserTab, control: Control) {
  match control {
    :space => tab.key_down("space")
    :enter => {
      tab.focus("Hold to sweep")
      tab.key_down("enter")
    }
    :mouse_on_tray | :mouse_on_button => {
      tab.hover(if control == :mouse_on_tray { css(".tray") } else { "Hold to sweep" })
      tab.pointer_down()
    }
    :finger_on_tray => tab.finger_down(css(".tray"), 300.0, 300.0)
  }
}

fn release(tab: BrowserTab, control: Control) {
  match control {
    :space | :enter => tab.key_up(control.name)
    :mouse_on_tray | :mouse_on_button => tab.pointer_up()
    :finger_on_tray => tab.finger_up()
  }
}

// The page's clock stands still between steps, so no moment falls within this.
fn tap(tab: BrowserTab, control: Control) {
  press(tab, control)
  release(tab, control)
}

test "twenty instant taps are twenty strokes, and leave the brush lifted" {
  set_time_limit(5m)
  control = each(Control.all)
  tab = open_picture(1)
  for _ in 0..20 {
    tap(tab, control)
    wait(100ms)
  }

  expect strokes(tab) == 20 and not is_lowered(tab)
}

// The rules for presses, in the player's terms.
type Model {
  holding: Set<Control> = Set(),
  was_pressed: Bool = false,
  is_down: Bool = false,
  strokes: Int = 0,
  // How long it is since a question or the list closed, or a picture was laid.
  settled: Duration = 1h,
}

fn Model.heeds(self, control: Control) -> Bool { control is :space | :enter or @settled >= 500ms }

fn Model.pass_moment(edit self) {
  is_down = @was_pressed or not @holding.is_empty()
  if is_down and not @is_down { @strokes += 1 }
  @is_down = is_down
  @was_pressed = false
}

test "every press that's heeded lowers the brush and nothing else does, however they're mixed" {
  set_time_limit(10m)
  seed = each(1..=3)
  var rng = random.new(seed), model = Model {}

  // There's one mouse, so each run keeps it to one place. A control stays in `pressed` until it
  // comes up, even once the page has stopped heeding it.
  mouse = if rng.below(2) == 0 { Control.mouse_on_tray } else { :mouse_on_button }
  controls = [Control.space, :enter, :finger_on_tray, mouse]
  var pressed = Set<Control>()
  is_saved = seed == 2
  tab = if is_saved { open_picture(1) } else { open_unsaved(1) }
  for _ in 0..200 {
    control = controls[rng.below(controls.size)]
    match rng.below(20) {
      0..=8 if pressed.has(control) => {
        release(tab, control)
        _ = pressed.swap_remove(control)
        _ = model.holding.swap_remove(control)
      }
      0..=1 => {
        press(tab, control)
        pressed.add(control)
        if model.heeds(control) {
          model.holding.add(control)
          model.was_pressed = true
        }
      }
      2..=5 => {
        tap(tab, control)
        if model.heeds(control) { model.was_pressed = true }
      }
      6..=7 => tab.press("right")
      8 if not pressed.has(:space) => tab.press_in("Hold to sweep", "ctrl+space")
      9 if pressed.has(:space) => tab.key_repeat("space")
      10 if not pressed.has(mouse) => {
        tab.click("Pour into the stream")
        tab.click("Keep sweeping")
        model = Model { is_down: model.is_down, strokes: model.strokes, settled: 0s }
      }
      11 if not pressed.has(mouse) and rng.below(3) == 0 => {
        tab.click("New picture")
        if model.strokes > 0 and not is_saved { tab.click("Leave it") }
        model = Model { settled: 0s }
      }
      else => {
        // This is several moments, and those after the second change nothing.
        wait(150ms)
        model.settled += 150ms
        model.pass_moment()
        model.pass_moment()
      }
    }

    expect strokes(tab) == model.strokes and is_lowered(tab) == not model.holding.is_empty()
  }
}

test "a right click doesn't lower the brush, and nor does Space with Alt or Meta" {
  set_time_limit(120s)
  tab = open_exactly("/?picture=7")
  tab.right_click(css(".tray"))
  tab.right_click("Hold to sweep")
  tab.press("alt+space")
  tab.press("meta+space")
  wait(1s)
  expect score(tab) == [82705, 0]
}

test "two taps in the same instant are one stroke" {
  tab = open_picture(1)
  tap(tab, :space)
  tap(tab, each(Control.space, Control.mouse_on_tray))
  wait(1s)
  expect strokes(tab) == 1
}

test "letting go and pressing again in the same instant doesn't end a stroke" {
  tab = open_picture(1)
  press(tab, :space)
  wait(100ms)
  release(tab, :space)
  press(tab, :space)
  wait(100ms)
  expect strokes(tab) == 1 and is_lowered(tab)
}

// The brush is crossing the ring as it lifts, so one moment more would change the figures.
test "a tap lasts one moment, and a second's hold ends at the first moment after it" {
  set_time_limit(120s)
  (frames, moments) = each((0, 1), (20, 60))
  var rules = Picture(1).sweep()
  tab = open_exactly("/?picture=1")
  glide_for(3 * (74 - frames))
  play(edit rules, [(:lifting, 3 * (74 - frames))])

  press(tab, :space)
  if frames > 0 { glide_for(3 * frames) }
  release(tab, :space)
  glide_for(3)
  play(edit rules, [(:lowering, moments)])
  var longer = copy rules
  lifted = 3 * (frames + 1) - moments
  play(edit rules, [(:lifting, lifted)])
  play(edit longer, [(:lowering, 1), (:lifting, lifted - 1)])
  expect strokes(tab) == 1 and strays(tab) == rules.tally.strays
  expect strays(tab) != longer.tally.strays
}

test "a tap that hasn't acted when a question opens is dropped" {
  set_time_limit(120s)
  tab = open_unsaved(1)
  tap(tab, :space)
  wait(100ms)
  tap(tab, :space)
  tab.click(each("Pour into the stream", "New picture", "Start over"))
  tab.click("Keep sweeping")
  wait(1s)
  expect strokes(tab) == 1
}

test "a tap that hasn't acted when a picture is laid is dropped" {
  tab = open_picture(1)
  tap(tab, :space)
  tab.click("New picture")
  wait(1s)
  expect tab.address() == "/?picture=2" and strokes(tab) == 0
}

test "a tap during a question is dropped, and one just after it counts" {
  set_time_limit(120s)
  tab = open_picture(1)
  tab.click("Pour into the stream")

  // The tray is behind this point.
  tab.point_at(css("dialog"), -100.0, -100.0)
  tab.pointer_down()
  tab.pointer_up()

  // Space on a button answers the question, but tabbing past both leaves nothing with the focus.
  tab.focus("Pour")
  tab.press("tab")
  tap(tab, :space)
  tab.focus("Keep sweeping")
  tap(tab, :space)
  expect not tab.is_visible("Keep sweeping")

  is_tapped_after = each(false, true)
  if is_tapped_after { tap(tab, :space) }
  wait(1s)
  expect strokes(tab) == Int(is_tapped_after)
}

test "hiding the tab doesn't drop a tap" {
  tab = open_picture(1)
  tap(tab, :space)
  tab.hide()
  tab.show()
  wait(200ms)
  expect strokes(tab) == 1 and not is_lowered(tab)
}

test "a double click on an answer, or on an entry of the list, makes no stroke" {
  set_time_limit(5m)
  tab = make_first_stroke()
  glide_for(60)
  tab.click("Start over")
  tab.double_click("Keep sweeping")
  glide_for(6)
  expect score(tab) == [79674, 1]

  tab.click("New picture")
  tab.click("My pictures")
  tab.double_click(css(".under-way strong", text: "Picture 7"))
  glide_for(6)
  expect tab.address() == "/?picture=7" and score(tab) == [79674, 1]

  tab.click("Start over")
  tab.double_click("Start again")
  wait(600ms)
  expect score(tab) == [82705, 0] and saved_sweep(tab, 7) is none
  tab.click(css(".tray"))
  glide_for(6)
  expect strokes(tab) == 1

  tab.click("Start over")
  tab.click("Keep sweeping")
  wait(100ms)
  tap(tab, :space)
  glide_for(6)
  expect strokes(tab) == 2
}

// Everything that puts the tray under the pointer.
type Change =
  | answered
  | escaped
  | list_closed
  | entry_chosen
  | started_over
  | new_picture
  | swept_again
  | carried_on

fn make_change(tab: BrowserTab, change: Change) {
  match change {
    :answered | :escaped => {
      tab.click("Pour into the stream")
      if change == :answered { tab.click("Keep sweeping") } else { tab.press("escape") }
    }
    :list_closed | :entry_chosen => {
      tab.click("My pictures")
      tab.click(if change == :list_closed { "Close" } else { css(".under-way button") })
    }
    :started_over => {
      tab.click("Start over")
      tab.click("Start again")
    }
    :new_picture => tab.click("New picture")
    :swept_again => {
      pour(tab)
      wait(600ms)
      tab.click("Sweep it again")
    }
    :carried_on => {
      store_sweep(tab, 7, first_stroke())
      tap(tab, :space)
      glide_for(3)
      tab.click("Carry on")
    }
  }
}

test "for half a second after any change under the pointer, only the keys lower the brush" {
  set_time_limit(15m)
  change = each(Change.all)
  tab = open_exactly("/?picture=7")
  tap(tab, :space)
  glide_for(3)
  make_change(tab, change)
  before = strokes(tab)
  for control in [Control.mouse_on_tray, :mouse_on_button, :finger_on_tray] { tap(tab, control) }

  wait(490ms)
  expect strokes(tab) == before

  // The mouse stays down from here on, past the half second.
  press(tab, :mouse_on_tray)
  press(tab, :finger_on_tray)
  for key in [Control.space, :enter] {
    press(tab, key)
    expect is_lowered(tab)
    release(tab, key)
    expect not is_lowered(tab)
  }

  wait(20ms)
  release(tab, :finger_on_tray)
  press(tab, :finger_on_tray)
  expect is_lowered(tab)
  release(tab, :finger_on_tray)
  wait(300ms)
  expect not is_lowered(tab) and strokes(tab) == before + 1
}

// Picture 7's call to hold begins at step 87, which a hurried brush reaches in 24 moments.
test "the mouse can hold Hurry at once, even just as a picture is laid" {
  set_time_limit(120s)
  tab = open_exactly("/?picture=6")
  tab.click("New picture")
  tab.hover("Hold to hurry")
  tab.pointer_down()
  glide_for(21)
  expect advice(tab) == "Let it glide for now."
  glide_for(3)
  expect advice(tab) == "About to turn inward. Hold to gather." and strokes(tab) == 0
}
