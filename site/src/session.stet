// The picture that's on the tray, and the game that's being played with it.
import router
import widgets/dialog
import ./holds
import ./picture { Number, Picture }
import ./pouring { Pouring }
import ./sand { Sand }
import ./sweep { Sweep }

// A moment is a sixtieth of a second, however fast the screen is.
const moment_ms = 1000.0 / 60.0

// After a long frame or a hidden tab, the game carries on from where it was, and doesn't leap.
const most_moments_in_a_frame = 3.0

pub var picture = Picture(asked_number() else random_number())
pub var game = Sweep(Sand(@picture.grains()), @picture.route.path())

// Once the heap is being poured, the sweeping is over.
pub var pouring: Pouring? = none

// How much of the next moment has gone by, which lets the brush glide between its steps.
pub var part_moment = 0.0

// An address such as ?picture=12 names a picture.
fn asked_number() -> Number? { Number.of(try (try router.query("picture")).to_int()) }

fn random_number() -> Number { 1 + Random.below(9999) }

pub action offer_to_pour() {
  skip if running

  holds.release_all()
  strays = @game.tally.strays
  detail = if strays == 0 {
    "Every grain will go with it."
  } else {
    "This ends the sweeping, with {strays.with_noun("grain", "grains")} still astray."
  }

  if await dialog.confirm(
    "Pour the heap?",
    detail: detail,
    accept: "Pour",
    decline: "Keep sweeping",
  ) {
    @pouring = Pouring(@game.sand.grains)
  }
}

// Everything waits while a question is open, so that the figures in it stay true.
task pass_time {
  run while not offer_to_pour.running

  var last_frame = await Window.next_frame()
  loop {
    now = await Window.next_frame()
    moments = min((now - last_frame) / moment_ms, most_moments_in_a_frame)
    last_frame = now
    if edit @pouring is some(pouring) { pouring.advance(moments / 60.0) } else { glide(moments) }
  }
}

fn glide(moments: F64) {
  @part_moment += moments
  while @part_moment >= 1.0 {
    @game.advance(holds.hand)
    @part_moment -= 1.0
  }
}
