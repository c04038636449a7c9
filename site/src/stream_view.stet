// The stream, in three layers: its bed, its water, and the sand that's poured in.
import browser
import ./pens
import ./session
import ./stream { height, width }
import ./stream_art
import ./stream_pixels

pub view Stream() {
  <div class="stream" role="img" aria-label="A bowl pours the heap into a stream">
    <canvas width={width} height={height} on.mount={show_bed(element)}></canvas>
    <canvas width={width} height={height} on.mount={await show_water(element)}></canvas>
    <canvas
      class="drops"
      width={width}
      height={height}
      on.mount={await show_drops(element)}
    ></canvas>
  </div>
}

fn show_bed(canvas: HTMLCanvasElement) {
  pen = canvas.get_context("2d") else return
  stream_art.draw_bed(pen)
  canvas.on_contextrestored(_ => stream_art.draw_bed(pen))
}

fn show_water(canvas: HTMLCanvasElement) {
  pen = canvas.get_context("2d") else return
  loop {
    stream_art.draw_water(pen, session.pouring else return, session.picture.palette)
    _ = await Window.next_frame()
  }
}

fn show_drops(canvas: HTMLCanvasElement) {
  pen = canvas.get_context("2d") else return
  var pixels = List.filled(width * height, u32(0))
  loop {
    pouring = session.pouring else return
    stream_pixels.paint(edit pixels, pouring, session.picture.palette)
    pens.put_pixels(pen, pixels, width)
    if stream_pixels.has_run_clear(pouring) { return }
    _ = await Window.next_frame()
  }
}
