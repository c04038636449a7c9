// "My pictures": the sweeps that are under way, and the pictures that have been poured.
import widgets/dialog
import ./listing
import ./picture { Number }
import ./saving
import ./scores { Score }
import ./session

pub view MyPictures() {
  var begun = saving.under_way()
  live poured = listing.poured_by_number(session.all_bests)

  <dialog.Dialog class="pictures" aria-label="My pictures" on.close={session.close_list()}>
    <header>
      <h2>"My pictures"</h2>
      <button type="button" on.click={session.close_list()}>"Close"</button>
    </header>
    <NumberField/>
    if @begun.is_empty() and @poured.is_empty() { <p class="nothing">"Nothing swept yet."</p> }
    if not @begun.is_empty() {
      <h3>"Under way"</h3>
      <ul class="under-way">
        for sweep in @begun {
          <Entry number={sweep.number} detail="{strays(sweep.score)}, {strokes(sweep.score)}"/>
        }
      </ul>
    }
    if not @poured.is_empty() {
      <h3>"Poured"</h3>
      <ul class="poured">
        for entry in @poured {
          <Entry
            number={entry.number}
            detail="Best: {strays(entry.best)} in {strokes(entry.best)}"
          />
        }
      </ul>
    }
  </dialog.Dialog>
}

fn strays(score: Score) -> Text { score.strays.with_noun("stray", "strays") }
fn strokes(score: Score) -> Text { score.strokes.with_noun("stroke", "strokes") }

// The claims in app.stet let this view and `NumberField` off, so they have no tasks of their own.
view Entry(number: Number, detail: Str) {
  <li>
    <button type="button" class="plain" on.click={session.choose_picture(number)}>
      <span><strong>"Picture {number}"</strong>" "<small>{detail}</small></span>
    </button>
  </li>
}

view NumberField() {
  var typed = ""
  var is_refused = false

  <form
    on.submit={
      number = listing.typed_number(@typed)
      @is_refused = number is none
      if number is some(chosen) { session.choose_picture(chosen) }
    }
  >
    <label>
      "Picture number"
      <input inputmode="numeric" autocomplete="off" aria-invalid={@is_refused} value={edit @typed}/>
    </label>
    <button>"Open"</button>
    if @is_refused { <p role="alert">"Choose a number from 1 to 99,999."</p> }
  </form>
}
