// The ways to leave or end a sweep, each of which asks first if it would lose any work.
import ./picture { Number, Picture }
import ./questions { ask }
import ./saved_sweeps
import ./session

const unpoured = "The sand that you've gathered won't be poured."

pub action offer_picture(next: Picture) {
  skip if running

  if session.save() != :unsaved or await ask("Leave this picture?", unpoured, "Leave it") {
    session.lay(next)
  }
}

// The player has chosen a picture in "My pictures".
pub fn choose_picture(number: Number) {
  questions.close_list()

  // An untouched picture gives way to a sweep of it that another tab has saved meanwhile.
  is_on_tray = number == session.picture.number and session.pouring is none
  if is_on_tray and (session.game.strokes > 0 or saved_sweeps.load(number) is none) { return }
  offer_picture(Picture(number))
}

pub action offer_to_start_over() {
  skip if running

  if await ask("Start this picture over?", unpoured, "Start again") { session.start_over() }
}

pub action offer_to_carry_on() {
  skip if running

  detail = "This picture has been swept there meanwhile. The sand on this tray won't be kept."
  if await ask("Carry on from the other tab?", detail, "Carry on", decline: "Not now") {
    carry_on()
  }
}

fn carry_on() { session.lay(session.picture) }

pub action offer_to_pour() {
  skip if running

  strays = session.game.tally.strays
  detail = if strays == 0 {
    "Every grain will go with it."
  } else {
    "This ends the sweeping, with {strays.with_noun("grain", "grains")} still astray."
  }

  if await ask("Pour the heap?", detail, "Pour") { session.end_sweeping() }
}
