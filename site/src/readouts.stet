// The figures beside the tray.
import ./advice { advice_for }
import ./grain { Color }
import ./holds
import ./palettes { Pigment }
import ./saving
import ./session
import ./strokes { capacity }

pub view Scoreboard() {
  live strays = session.game.tally.strays
  live strokes = session.game.strokes

  <dl class="score">
    <div><dt>"Stray grains"</dt><dd class="strays">{@strays.with_commas()}</dd></div>
    <div><dt>"Strokes"</dt><dd class="strokes">{@strokes.with_commas()}</dd></div>
  </dl>
}

pub view Heap(title: Str) {
  <section class="heap">
    <h2>{title}</h2>
    <ul>
      for color in Color.all {
        <Share
          pigment={palettes.pigment(session.picture.palette, color)}
          heaped={session.game.tally.heaped[Int(color)]}
          laid={session.game.sand.laid[Int(color)]}
        />
      }
    </ul>
  </section>
}

view Share(pigment: Pigment, heaped: Int, laid: Int) {
  (red, green, blue) = pigment.channels()

  <li>
    <span>{pigment.name}</span>
    <span class="bar">
      <span
        style.width="{100 * heaped / max(laid, 1)}%"
        style.background-color="rgb({red} {green} {blue})"
      ></span>
    </span>
    <span class="count">{heaped.with_commas()}<small>" of {laid.with_commas()}"</small></span>
  </li>
}

pub view BrushState() {
  live advice = advice_for(session.game, holds.hand)
  live percent = if holds.hand != :lowering or not session.game.pose().is_inward() {
    0
  } else {
    min(100 * session.game.sand.load / capacity, 100)
  }

  <div class="brush-state" data-advice={@advice.name}>
    <p class="advice">{@advice.words}</p>
    <span class="bar" role="meter" aria-label="How full the brush is" aria-valuenow={@percent}>
      <span style.width="{@percent}%"></span>
    </span>
  </div>
}

pub view Notices() {
  <div class="notices" role="status">
    if saving.opening == :resumed { <p>"Carrying on where you left off."</p> }
    if saving.opening == :unreadable { <p class="trouble">"The saved sweep couldn't be read."</p> }
    if saving.has_failed { <p class="trouble">"This sweep isn't being saved."</p> }
  </div>
}

pub view Caption() {
  <p class="caption">
    "Picture {session.picture.number}, swept in {session.picture.route.figure.name}."
    if session.best is some(best) { " Your best is {best.as_result()}." }
  </p>
}
