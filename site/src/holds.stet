// The keys and pointers that are being held, and what they ask of the brush.
import browser
import ./sweep { Hand }

// The second click of a double click comes within this long of the first.
const double_click_ms = 500.0

type Holder = key(Text) | pointer(Int)

// Each is kept apart, so that letting go of one finger doesn't undo what another is doing.
var holders = Map<Holder, Hand>()

// Whether the brush has been pressed since the last moment, even if it was let go at once.
var was_pressed = false

// A pointer that's pressed before this time, on the clock of events, doesn't lower the brush.
var pointers_heeded_from = 0.0

pub live hand = if is_asked(:lowering) {
  Hand.lowering
} else if is_asked(:hurrying) {
  Hand.hurrying
} else {
  Hand.lifting
}

fn is_asked(wanted: Hand) -> Bool { @holders.any((_, asked) => asked == wanted) }

// The hand for the moment that's about to pass. However short a press was, it gets this one moment.
pub fn take_hand() -> Hand {
  taken = if @was_pressed { Hand.lowering } else { @hand }
  drop_tap()
  taken
}

pub fn drop_tap() { @was_pressed = false }

fn hold(holder: Holder, asked: Hand) {
  @holders[holder] = asked
  if asked == :lowering { @was_pressed = true }
}

// A click may have just uncovered the tray, and a second one would land on it.
pub fn ignore_second_click() {
  @pointers_heeded_from = window.performance.now() + double_click_ms
}

// This goes by when the press was made, since a busy page hears of it later. It's called from
// markup, whose events have their times on the page's own clock, even in a test.
pub fn press_pointer(event: PointerEvent, asked: Hand) {
  if asked == :lowering and event.time_stamp < @pointers_heeded_from { return }
  if event.button == 0 { hold(:pointer(event.id), asked) }
}

// Has an element that calls `press_pointer` follow each press to its end.
pub fn follow_presses(element: HTMLElement) {
  // By capturing a pointer, it hears that come up even after wandering off. The browser refuses
  // only if the pointer has already gone.
  element.on_pointerdown(event => element.set_pointer_capture(event.pointer_id) catch _ {})
  element.on_pointerup(event => release_pointer(event.pointer_id))
  element.on_pointercancel(event => release_pointer(event.pointer_id))

  // A press can open a question, so a finger that lifts mustn't click whatever is under it by then.
  element.on_touchend(event => event.prevent_default())

  // A finger's long press would otherwise open a menu.
  element.on_contextmenu(event => event.prevent_default())
}

fn release_pointer(id: Int) { _ = @holders.swap_remove(:pointer(id)) }

pub fn press_key(event: KeyEvent, asked: Hand) {
  if event.ctrl or event.alt or event.meta { return }
  event.prevent_default()
  if not event.repeat { hold(:key(event.key), asked) }
}

// A key that went down for the brush mustn't press the focused button as it comes up. Firefox would
// let it press any, and Chromium one in a dialog.
pub fn release_key(event: KeyEvent) {
  if @holders.swap_remove(:key(event.key)) is not none { event.prevent_default() }
}

// Whatever is being held stops asking for anything, but is remembered until it comes up.
pub fn lift_brush() {
  for _, edit asked in @holders { asked = :lifting }
  drop_tap()
}

// A key that's let go in another window is never reported.
task release_on_leaving {
  loop {
    await Window.wait_for(["blur"])
    @holders = Map()
  }
}

// A button that acts for as long as it's held, by a pointer or by Enter.
pub view HoldButton(asked: Hand, children: view(), ...button) {
  <button
    ...
    type="button"
    aria-pressed={@hand == asked}
    on.pointerdown={press_pointer(event, asked)}
    on.mount={follow_presses(element)}
    on.keydown.enter={press_key(event, asked)}
  >
    children()
  </button>
}
