// The tray. One canvas has the sand, and is painted only when that moves or is wiped. Another lies
// over it, for the brush.
import browser
import ./brush_art
import ./frames
import ./holds
import ./pens
import ./sand_pixels
import ./session

// The brush's canvas is this many spots across, to leave room beyond the rim.
const overlay_spots = 920.0

// On a canvas that's narrower than this, the ring and the marks stop shrinking with the tray.
const roomy_pixels = 760.0

// The brush takes about this long to rise or fall.
const lift_ms = 70.0

// How many times the browser has wiped the sand's canvas, as it does when it restarts its graphics.
var wipes = 0

pub view Tray() {
  <div
    class="tray"
    on.pointerdown={holds.press_pointer(event, :lowering)}
    on.mount={holds.follow_presses(element)}
  >
    <canvas
      class="sand"
      width={sand_pixels.width}
      height={sand_pixels.width}
      role="img"
      aria-label="The sand picture"
      on.mount={await show_sand(element)}
    ></canvas>
    <canvas class="overlay" aria-hidden="true" on.mount={await show_brush(element)}></canvas>
  </div>
}

fn show_sand(canvas: HTMLCanvasElement) {
  pen = canvas.get_context("2d") else return
  canvas.on_contextrestored(_ => @wipes += 1)
  var pixels = List.filled(sand_pixels.width * sand_pixels.width, u32(0))
  loop {
    painted = (session.game.changes, @wipes)
    sand_pixels.paint(edit pixels, session.game.sand, session.picture.palette)
    pens.put_pixels(pen, pixels, sand_pixels.width)
    while (session.game.changes, @wipes) == painted { _ = await Window.next_frame() }
  }
}

fn show_brush(canvas: HTMLCanvasElement) {
  pen = canvas.get_context("2d") else return
  var lift = 1.0, last_frame = await Window.next_frame()
  loop {
    clear_to_fit(canvas, pen)
    boldness = (roomy_pixels / F64(canvas.client_width)).clamp(1.0, 2.2)
    brush_art.draw_ring(pen, session.game, boldness)
    brush_art.circle_strays(pen, session.game.last_strays())
    brush_art.draw_path(pen, session.game, boldness)
    brush_art.draw_brush(pen, session.game, frames.part_moment, lift)

    now = await Window.next_frame()
    change = (now - last_frame) / lift_ms
    lift = (if holds.hand == :lowering { lift - change } else { lift + change }).clamp(0.0, 1.0)
    last_frame = now
  }
}

// Gives the canvas as many pixels as it covers, and measures its pen in spots from the center.
fn clear_to_fit(canvas: HTMLCanvasElement, pen: CanvasRenderingContext2D) {
  pixels = (F64(canvas.client_width) * window.device_pixel_ratio).to_int_clamped(1, 1840)
  if canvas.width != pixels {
    canvas.width = pixels
    canvas.height = pixels
  }

  scale = F64(pixels) / overlay_spots
  pen.reset_transform()
  pen.clear_rect(0, 0, pixels, pixels)
  pen.translate(F64(pixels) / 2.0, F64(pixels) / 2.0)
  pen.scale(scale, scale)
}
