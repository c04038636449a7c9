import test_tabs { BrowserTab, css, wait }
import ./player { is_lowered, numbers, open_picture }

with test_tabs

// The ways to lower the brush.
type Control = space | enter | mouse_on_tray | mouse_on_button | finger_on_tray

fn press(tab: BrowserTab, control: Control) {
  match control {
    :space => tab.key_down("space")
    :enter => {
      tab.focus("Hold to sweep")
      tab.key_down("enter")
    }
    :mouse_on_tray | :mouse_on_button => {
      tab.hover(if control == :mouse_on_tray { css(".tray") } else { "Hold to sweep" })
      tab.pointer_down()
    }
    :finger_on_tray => tab.finger_down(css(".tray"), 300.0, 300.0)
  }
}

fn release(tab: BrowserTab, control: Control) {
  match control {
    :space | :enter => tab.key_up(control.name)
    :mouse_on_tray | :mouse_on_button => tab.pointer_up()
    :finger_on_tray => tab.finger_up()
  }
}

// The page's clock stands still between steps, so no moment falls within this.
fn tap(tab: BrowserTab, control: Control) {
  press(tab, control)
  release(tab, control)
}

fn strokes(tab: BrowserTab) -> Int { numbers(tab, ".strokes")[0] }

test "twenty instant taps are twenty strokes, and leave the brush lifted" {
  set_time_limit(5m)
  control = each(Control.all)
  tab = open_picture(1)
  for _ in 0..20 {
    tap(tab, control)
    wait(100ms)
  }

  expect strokes(tab) == 20 and not is_lowered(tab)
}
