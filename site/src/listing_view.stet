// "My pictures": the sweeps that are under way, and the pictures that have been poured.
import browser
import widgets/dialog
import ./listing
import ./offers
import ./pens
import ./picture { Number, Picture }
import ./questions
import ./saved_sweeps
import ./session
import ./thumbnail_pixels { spots_in_a_pixel, width }

type Image = sand_as_it_lies | whole_pattern

pub view MyPictures() {
  var begun = saved_sweeps.under_way()
  live poured = listing.poured_by_number(session.all_bests)

  // These are kept so that they can all be put back at once if the browser wipes their canvases.
  var painted = Map<(Number, Image), List<u32>>()

  fn show(canvas: HTMLCanvasElement, number: Number, image: Image) {
    paint(canvas, number, image)
    canvas.on_contextrestored(_ => put_image(canvas, number, image))
  }

  fn put_image(canvas: HTMLCanvasElement, number: Number, image: Image) {
    pen = canvas.get_context("2d") else return
    pens.put_pixels(pen, @painted.get((number, image)) else return, width)
  }

  // One image is painted in each frame, so a long list opens at once.
  action paint(canvas: HTMLCanvasElement, number: Number, image: Image) {
    queue if running

    _ = await Window.next_frame()
    picture = Picture(number)
    grains = match image {
      :sand_as_it_lies => saved_sweeps.load(number)?.grains else return
      :whole_pattern => picture.sketch(spots_in_a_pixel)
    }

    @painted[(number, image)] = thumbnail_pixels.paint(grains, picture.palette)
    put_image(canvas, number, image)
  }

  <dialog.Dialog class="pictures" aria-label="My pictures" on.close={questions.close_list()}>
    <header>
      <h2>"My pictures"</h2>
      <button type="button" on.click={questions.close_list()}>"Close"</button>
    </header>
    <NumberField/>
    if @begun.is_empty() and @poured.is_empty() { <p class="nothing">"Nothing swept yet."</p> }
    if not @begun.is_empty() {
      <h3>"Under way"</h3>
      <ul class="under-way">
        for sweep in @begun {
          <Entry number={sweep.number} detail={sweep.score.so_far()}>
            <Thumbnail on.mount={show(element, sweep.number, :sand_as_it_lies)}/>
          </Entry>
        }
      </ul>
    }
    if not @poured.is_empty() {
      <h3>"Poured"</h3>
      <ul class="poured">
        for entry in @poured {
          <Entry number={entry.number} detail="Best: {entry.best.as_result()}">
            <Thumbnail on.mount={show(element, entry.number, :whole_pattern)}/>
          </Entry>
        }
      </ul>
    }
  </dialog.Dialog>
}

view Thumbnail(...canvas) {<canvas ... width={width} height={width} aria-hidden="true"></canvas>}

// The claims in app.stet let this view and `NumberField` off, so they have no tasks of their own.
view Entry(number: Number, detail: Str, children: view()) {
  <li>
    <button type="button" class="plain" on.click={offers.choose_picture(number)}>
      children()
      <span><strong>"Picture {number}"</strong>" "<small>{detail}</small></span>
    </button>
  </li>
}

view NumberField() {
  var typed = ""
  var is_refused = false

  <form
    on.submit={
      number = listing.typed_number(@typed)
      @is_refused = number is none
      if number is some(chosen) { offers.choose_picture(chosen) }
    }
  >
    <label>
      "Picture number"
      <input inputmode="numeric" autocomplete="off" aria-invalid={@is_refused} value={edit @typed}/>
    </label>
    <button>"Open"</button>
    if @is_refused { <p role="alert">"Choose a number from 1 to 99,999."</p> }
  </form>
}
