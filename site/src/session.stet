// The picture that's on the tray, and the game that's being played with it.
import storage
import ./address
import ./grain { Color }
import ./holds
import ./offers
import ./picture { Picture }
import ./pouring { Pouring }
import ./questions
import ./saved_sweeps
import ./saving
import ./scores { Bests, Score }
import ./snapshot
import ./sweep { Sweep }

// A moment is a sixtieth of a second, however fast the screen is.
const moment_ms = 1000.0 / 60.0

// After a long frame or a hidden tab, the game carries on from where it was, and doesn't leap.
const most_moments_in_a_frame = 3.0

const ms_between_saves = 500.0

pub var picture = Picture(address.opening_number())

pub var game = opening_game()

// How many times a picture has been laid on the tray.
pub var layings = 0

// Once the heap is being poured, the sweeping is over.
pub var pouring: Pouring? = none

// The stream has the heap that the player gathered, for as long as it runs.
tested claim if @pouring is some(poured) {
  Color.all.all(
    color => poured.drops.count(drop => drop == color) == @game.tally.heaped[Int(color)]
  )
}

// How much of the next moment has gone by, which lets the brush glide between its steps.
pub var part_moment = 0.0

live bests = storage.slot("bests", Bests {})
pub live all_bests = @bests.value
pub live best = @all_bests.by_picture.get(@picture.number)

// This is only for the page's first moment. Any later game comes from `lay`.
fn opening_game() -> Sweep { resumed_or_fresh(@picture) }

fn resumed_or_fresh(opened: Picture) -> Sweep { saved_sweeps.resumed(opened) else opened.sweep() }

pub fn save() -> saving.Outcome {
  saving.save(@picture.number, @game.progress(), head => snapshot.write(head, @game.sand.grains))
}

task begin_saving { saving.begin(@picture.number, @game.strokes > 0) }

pub fn lay(next: Picture) {
  holds.lift_brush()
  @game = resumed_or_fresh(next)
  @picture = next
  @pouring = none
  @layings += 1
  saving.begin(@picture.number, @game.strokes > 0)
  holds.ignore_second_click()
}

pub fn start_over() {
  saving.remove(@picture.number)
  lay(@picture)
}

pub fn end_sweeping() {
  @pouring = Pouring(@game.sand.grains)
  (number, score) = (@picture.number, Score { strays: @game.tally.strays, strokes: @game.strokes })

  // This comes first, since it makes room for the result.
  saving.finish(number)
  @bests.change(it => it.record(number, score))
}

task pass_time {
  run while not questions.is_open

  var last_frame = await Window.next_frame(), last_save = last_frame
  loop {
    now = await Window.next_frame()
    moments = min((now - last_frame) / moment_ms, most_moments_in_a_frame)
    last_frame = now
    if edit @pouring is some(pouring) { pouring.advance(moments / 60.0) } else { glide(moments) }
    if now - last_save >= ms_between_saves {
      _ = save()
      last_save = now
    }
  }
}

fn glide(moments: F64) {
  @part_moment += moments
  strokes = @game.strokes
  var has_started_saving = false
  while @part_moment >= 1.0 {
    hand = holds.take_hand()
    if hand == :lowering {
      if saving.is_behind(@picture.number) {
        @part_moment = 0.0
        offers.offer_to_carry_on()
        return
      }

      if saving.note_brushing(@picture.number) { has_started_saving = true }
    }

    @game.advance(hand)
    @part_moment -= 1.0
  }

  // Saving at once is what tells another tab that it's behind.
  if has_started_saving or @game.strokes > strokes { _ = save() }
}
