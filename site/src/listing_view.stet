// "My pictures": the sweeps that are under way, and the pictures that have been poured.
import widgets/dialog
import ./listing
import ./offers
import ./picture { Number }
import ./questions
import ./saved_sweeps
import ./session
import ./thumbnail_view { Thumbnail, image_painter }

pub view MyPictures() {
  var begun = saved_sweeps.under_way()
  live poured = listing.poured_by_number(session.all_bests)
  live painter = image_painter()

  <dialog.Dialog class="pictures" aria-label="My pictures" on.close={questions.close_list()}>
    <header>
      <h2>"My pictures"</h2>
      <button type="button" on.click={questions.close_list()}>"Close"</button>
    </header>
    <NumberField/>
    if @begun.is_empty() and @poured.is_empty() { <p class="nothing">"Nothing swept yet."</p> }
    if not @begun.is_empty() {
      <h3>"Under way"</h3>
      <ul class="under-way">
        for sweep in @begun {
          <Entry number={sweep.number} detail={sweep.score.so_far()}>
            <Thumbnail painter={@painter} number={sweep.number} image={:sand_as_it_lies}/>
          </Entry>
        }
      </ul>
    }
    if not @poured.is_empty() {
      <h3>"Poured"</h3>
      <ul class="poured">
        for entry in @poured {
          <Entry number={entry.number} detail="Best: {entry.best.as_result()}">
            <Thumbnail painter={@painter} number={entry.number} image={:whole_pattern}/>
          </Entry>
        }
      </ul>
    }
  </dialog.Dialog>
}

// The claims in app.stet let this view and `NumberField` off, so they have no tasks of their own.
view Entry(number: Number, detail: Str, children: view()) {
  <li>
    <button type="button" class="plain" on.click={offers.choose_picture(number)}>
      children()
      <span><strong>"Picture {number}"</strong>" "<small>{detail}</small></span>
    </button>
  </li>
}

view NumberField() {
  var typed = ""
  var is_refused = false

  <form
    on.submit={
      number = listing.typed_number(@typed)
      @is_refused = number is none
      if number is some(chosen) { offers.choose_picture(chosen) }
    }
  >
    <label>
      "Picture number"
      <input inputmode="numeric" autocomplete="off" aria-invalid={@is_refused} value={edit @typed}/>
    </label>
    <button>"Open"</button>
    if @is_refused { <p role="alert">"Choose a number from 1 to 99,999."</p> }
  </form>
}
