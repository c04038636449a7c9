import ./holds { HoldButton }
import ./tray_view { Tray }

view Page() {
  <main class="dark" on.keydown={hear_key(event)} on.keyup={holds.release_key(event)}>
    <div class="stage"><Tray/></div>
    <div class="panel">
      <h1>"Sweeping the Sand Picture"</h1>
      <div class="holds">
        <HoldButton asked={:lowering} class="primary">"Hold to sweep"</HoldButton>
        <HoldButton asked={:hurrying}>"Hold to hurry"</HoldButton>
      </div>
    </div>
  </main>
}

// Space is the brush wherever the focus is. Enter still presses a button.
fn hear_key(event: KeyEvent) {
  if event.key == " " { holds.press_key(event, :lowering) }
  if event.key == "ArrowRight" { holds.press_key(event, :hurrying) }
}
