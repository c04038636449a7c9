// How a question interrupts the game. "My pictures" counts as one.
import widgets/dialog
import ./holds
import ./session

// How many calls of `ask` are waiting for their answers.
var unanswered = 0

pub var is_listing = false

// Everything waits while a question is open, so that the figures in it stay true.
pub live is_open = @is_listing or @unanswered > 0

// Returns whether the player said yes.
pub fn ask(question: Str, detail: Str, accept: Str, decline: Str = "Keep sweeping") -> Bool {
  interrupt_play()
  @unanswered += 1
  on_exit(() => @unanswered -= 1)
  is_yes = await dialog.confirm(question, detail: detail, accept: accept, decline: decline)
  return_to_play()
  is_yes
}

pub fn open_list() {
  interrupt_play()
  @is_listing = true
}

pub fn close_list() {
  return_to_play()
  @is_listing = false
}

// The brush is lifted, so that the game goes on afterward only from a new press.
fn interrupt_play() {
  holds.lift_brush()
  _ = session.save()
}

// A dialog should keep every press from the page, but a tap that gets past it isn't kept.
fn return_to_play() {
  holds.drop_tap()
  holds.ignore_second_click()
}
