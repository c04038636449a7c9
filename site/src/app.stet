// The page has two screens: sweeping the picture, and pouring the heap.
import widgets/dialog
import ./grain { Grain }
import ./sand { Sand }
import ./sweep { Sweep }
import ./pouring { Pouring }
import ./scores { Bests }
import ./frames
import ./holds { HoldButton }
import ./leaving
import ./listing_view { MyPictures }
import ./offers
import ./questions
import ./readouts
import ./saving
import ./session
import ./sound
import ./stream_view { Stream }
import ./tray_view { Tray }

// These cover every handler, task and timer of the page, including any that's added later.

// Once a picture is laid, its sand changes only by the moments of its sweep.
claim never uses Sand.new except [session.opening_game, session.lay]
claim never uses Grain.move_to except [Sand.advance]
claim never uses Sand.advance except [Sweep.advance]
claim never uses Sweep.advance except [session.pass_moment]
claim never uses session.pass_moment except [frames.sweep_for]
claim never uses frames.sweep_for except [frames.play_for]
claim never uses frames.play_for except [frames.pass_time]

// The stream, too, runs only as time passes.
claim never uses session.pour_for except [frames.play_for]

// Only a moment can use up a tap, and only a question or a new picture can drop one.
claim never uses holds.take_hand except [frames.sweep_for]

claim never uses holds.drop_tap except [
  holds.take_hand,
  holds.lift_brush,
  questions.ask,
  questions.close_list,
]

claim never uses holds.lift_brush except [questions.ask, questions.open_list, session.lay]

// A pointer is ignored only as a question or the list closes, or a picture is laid. Every question
// is asked in the one place that sees to that.
claim never uses holds.ignore_second_click except [questions.ask, questions.close_list, session.lay]
claim never uses dialog.confirm except [questions.ask]

// There's no time limit. Only the player's buttons can replace a sweep or offer to end it.
claim never uses Sweep.new except [session.opening_game, session.lay]
claim never uses Sweep.resumed except [session.opening_game, session.lay]

claim never uses session.lay except [
  offers.offer_picture,
  offers.offer_to_start_over,
  offers.carry_on,
]

claim never uses offers.offer_picture except [SweepingChoices, PouredChoices, offers.choose_picture]

claim never uses offers.choose_picture except [listing_view.Entry, listing_view.NumberField]
claim never uses offers.offer_to_pour except [SweepingChoices]
claim never uses offers.offer_to_start_over except [SweepingChoices]
claim never uses Pouring.new except [offers.offer_to_pour]
claim never uses Bests.record except [offers.offer_to_pour]

// Nothing else can overwrite the saved bests.
claim never uses Storage.set except [
  offers.offer_to_pour,
  sound.Switch,
  saving.note_brushing,
  saving.save,
  saving.remove,
]

// Only a moment has a tab start saving, apart from going on with it as a picture opens, or as a
// page returns to a sweep that's just as it left it.
claim never uses saving.come_back except [leaving.reopen_on_return]
claim never uses saving.note_brushing except [session.pass_moment]
claim never uses saving.begin except [session.begin_saving, session.lay]

// A tab that's behind neither brushes its sand nor starts saving.
claim before Sweep.advance(_, hand) { hand != :lowering or saving.is_behind returned false }
claim before saving.note_brushing(_, _) { saving.is_behind returned false }

// Its sand gives way to the other tab's only after a yes, to a question that only a moment asks.
claim never uses offers.offer_to_carry_on except [frames.play_for]
claim before offers.offer_to_carry_on() { frames.sweep_for returned false }
claim before offers.carry_on() { dialog.confirm returned true }

// A saved sweep is removed only after a yes, or as its picture opens without it.
claim never uses saving.remove except [saving.finish, session.start_over, saving.begin]
claim never uses saving.finish except [session.end_sweeping]
claim before session.end_sweeping() { dialog.confirm returned true }
claim before session.start_over() { dialog.confirm returned true }

// The heap is poured, and a result recorded, only after the player has said yes.
claim before Pouring.new(_) { dialog.confirm returned true }
claim before Bests.record(_, _, _) { dialog.confirm returned true }

// Nor is a sweep replaced without a yes, unless saving has just said that it can be left.
claim before session.lay(_) {
  dialog.confirm returned true or saving.save returned :saved or saving.save returned :skipped
}

live strays = session.game.tally.strays
live is_begun = session.game.strokes > 0

view Page() {
  <main
    class="dark"
    on.keydown={hear_key(event)}
    on.keyup={holds.release_key(event)}
    on.pointerdown={if not event.touch { sound.wake() }}
    on.pointerup={sound.wake()}
  >
    if session.pouring is none { <SweepingScreen/> } else { <PouredScreen/> }
    if questions.is_listing { <MyPictures/> }
    <dialog.ConfirmDialog/>
  </main>
}

// While there's a brush, Space lowers it wherever the focus is. Enter still presses a button.
fn hear_key(event: KeyEvent) {
  sound.wake()
  if session.pouring is not none { return }
  if event.key == " " { holds.press_key(event, :lowering) }
  if event.key == "ArrowRight" { holds.press_key(event, :hurrying) }
}

view SweepingScreen() {
  <header>
    <h1 tabindex="-1" autofocus={session.layings > 0}>"Sweeping the Sand Picture"</h1>
    <p>
      "Gather it all inside the ring. Hold the brush down along the "
      <em>"gold arrows"</em>
      ", and let go at the "
      <em>"gold bar"</em>
      ". Outward strokes scatter, and a full brush spills. "
      "Take as long as you like."
    </p>
  </header>
  <div class="stage"><Tray key={session.layings}/><readouts.Notices/></div>
  <div class="panel">
    <readouts.Scoreboard/>
    <div class="controls">
      <readouts.BrushState/>
      <HoldButton asked={:lowering} class="primary" aria-label="Hold to sweep">
        "Hold to sweep"<kbd>"Space"</kbd>
      </HoldButton>
      <HoldButton asked={:hurrying} aria-label="Hold to hurry">"Hurry"<kbd>"→"</kbd></HoldButton>
    </div>
    <readouts.Heap title="In the heap"/>
    <SweepingChoices/>
    <footer><readouts.Caption/><sound.Switch/></footer>
  </div>
}

// The claims above let this view and `PouredChoices` off, so they hold nothing but buttons.
view SweepingChoices() {
  <div class="choices">
    <button class.primary={@strays == 0} on.click={offers.offer_to_pour()}>
      "Pour into the stream"
    </button>
    <button class="ghost" on.click={offers.offer_picture(session.picture.next())}>
      "New picture"
    </button>
  </div>
  <div class="choices minor">
    <button class="ghost" on.click={questions.open_list()}>"My pictures"</button>
    if @is_begun {
      <button class="ghost" on.click={offers.offer_to_start_over()}>"Start over"</button>
    }
  </div>
}

view PouredScreen() {
  live heaped = session.game.tally.heaped.sum()

  <header>
    <h1 tabindex="-1" autofocus>{verdict(@strays)}</h1>
    <p>
      "The stream takes {@heaped.with_noun("grain", "grains")}, in the colors that you gathered."
    </p>
  </header>
  <div class="stage"><Stream/></div>
  <div class="panel">
    <readouts.Scoreboard/>
    <readouts.Heap title="Given to the stream"/>
    <PouredChoices/>
    <footer><readouts.Caption/><sound.Switch/></footer>
  </div>
}

view PouredChoices() {
  <div class="choices">
    <button class="primary" on.click={offers.offer_picture(session.picture.next())}>
      "Next picture"
    </button>
    <button on.click={offers.offer_picture(session.picture)}>"Sweep it again"</button>
  </div>
  <div class="choices minor">
    <button class="ghost" on.click={questions.open_list()}>"My pictures"</button>
  </div>
}

table verdict(left: Int) -> Str {
  0          => "Not a grain is left"
  1..=99     => "Almost nothing is left"
  100..=4999 => "A little dust remains"
  else       => "Some of the picture stays"
}
