import ./holds { HoldButton }
import ./readouts
import ./tray_view { Tray }

view Page() {
  <main class="dark" on.keydown={hear_key(event)} on.keyup={holds.release_key(event)}>
    <header>
      <h1>"Sweeping the Sand Picture"</h1>
      <p>
        "Gather it all inside the ring. Hold the brush down along the "<em>"gold arrows"</em>
        ", and let go at the center. Outward strokes scatter, and a full brush spills. Take as long as you like."
      </p>
    </header>
    <div class="stage"><Tray/></div>
    <div class="panel">
      <readouts.Score/>
      <div class="controls">
        <readouts.BrushState/>
        <HoldButton asked={:lowering} class="primary" aria-label="Hold to sweep">
          "Hold to sweep"<kbd>"Space"</kbd>
        </HoldButton>
        <HoldButton asked={:hurrying} aria-label="Hold to hurry">"Hurry"<kbd>"→"</kbd></HoldButton>
      </div>
      <readouts.Heap/>
    </div>
  </main>
}

// Space is the brush wherever the focus is. Enter still presses a button.
fn hear_key(event: KeyEvent) {
  if event.key == " " { holds.press_key(event, :lowering) }
  if event.key == "ArrowRight" { holds.press_key(event, :hurrying) }
}
