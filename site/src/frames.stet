// Turns the screen's frames into the game's moments, and has the sweep saved as they go by.
import ./holds
import ./offers
import ./questions
import ./saving
import ./session

// A moment is a sixtieth of a second, however fast the screen is.
const moment_ms = 1000.0 / 60.0

// After a long frame or a hidden tab, the game carries on from where it was, and doesn't leap.
const most_moments_in_a_frame = 3.0

const ms_between_saves = 500.0

// How much of the next moment has gone by, which lets the brush glide between its steps.
pub var part_moment = 0.0

task pass_time {
  run while not questions.is_open

  var last_frame = await Window.next_frame(), last_regular_save = last_frame
  loop {
    now = await Window.next_frame()
    play_for(min((now - last_frame) / moment_ms, most_moments_in_a_frame))
    last_frame = now

    is_save_due = now - last_regular_save >= ms_between_saves
    if is_save_due { last_regular_save = now }
    if is_save_due or saving.is_urgent { _ = session.save() }
  }
}

fn play_for(moments: F64) {
  if session.pouring is not none {
    session.pour_for(moments / 60.0)
  } else if not sweep_for(moments) {
    offers.offer_to_carry_on()
  }
}

// Passes each whole moment that has gone by. If one is refused, it stops there and returns false.
fn sweep_for(moments: F64) -> Bool {
  @part_moment += moments
  while @part_moment >= 1.0 {
    if not session.pass_moment(holds.take_hand()) {
      @part_moment = 0.0
      return false
    }

    @part_moment -= 1.0
  }

  true
}
