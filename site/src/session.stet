// The picture that's on the tray, and the game that's being played with it. The claims in
// app.stet say who may call each function that changes them.
import storage
import ./address
import ./grain { Color }
import ./holds
import ./picture { Picture }
import ./pouring { Pouring }
import ./saved_sweeps
import ./saving
import ./scores { Bests, Score }
import ./snapshot
import ./sweep { Hand, Sweep }

pub var picture = Picture(address.opening_number())

pub var game = opening_game()

// How many times a picture has been laid on the tray.
pub var layings = 0

// Once the heap is being poured, the sweeping is over.
pub var pouring: Pouring? = none

// The stream has the heap that the player gathered, for as long as it runs.
tested claim if @pouring is some(poured) {
  Color.all.all(
    color => poured.drops.count(drop => drop == color) == @game.tally.heaped[Int(color)]
  )
}

live bests = storage.slot("bests", Bests {})
pub live all_bests = @bests.value
pub live best = @all_bests.by_picture.get(@picture.number)

// This is only for the page's first moment. Any later game comes from `lay`.
fn opening_game() -> Sweep { resumed_or_fresh(@picture) }

fn resumed_or_fresh(opened: Picture) -> Sweep { saved_sweeps.resumed(opened) else opened.sweep() }

pub fn save() -> saving.Outcome {
  saving.save(@picture.number, @game.progress(), head => snapshot.write(head, @game.sand.grains))
}

task begin_saving { saving.begin(@picture.number, @game.strokes > 0) }

pub fn lay(next: Picture) {
  holds.lift_brush()
  @game = resumed_or_fresh(next)
  @picture = next
  @pouring = none
  @layings += 1
  saving.begin(@picture.number, @game.strokes > 0)
  holds.ignore_second_click()
}

// Returns false, and lets no moment pass, if the brush would go down in a tab that's behind.
pub fn pass_moment(hand: Hand) -> Bool {
  if hand == :lowering {
    if saving.is_behind(@picture.number) { return false }
    is_new_stroke = @game.hand != :lowering
    saving.note_brushing(@picture.number, is_new_stroke)
  }

  @game.advance(hand)
  true
}

pub fn start_over() {
  saving.remove(@picture.number)
  lay(@picture)
}

pub fn end_sweeping() {
  @pouring = Pouring(@game.sand.grains)
  (number, score) = (@picture.number, Score { strays: @game.tally.strays, strokes: @game.strokes })

  // This comes first, since it makes room for the result.
  saving.finish(number)
  @bests.change(it => it.record(number, score))
}

pub fn pour_for(seconds: F64) {
  if edit @pouring is some(pouring) { pouring.advance(seconds) }
}
