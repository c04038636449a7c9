// The tray, with the sand on it.
import browser
import ./sand_pixels
import ./session

pub view Tray() {
  <div class="tray">
    <canvas
      class="sand"
      width={sand_pixels.width}
      height={sand_pixels.width}
      role="img"
      aria-label="The sand picture"
      on.mount={show_sand(element)}
    ></canvas>
  </div>
}

fn show_sand(canvas: HTMLCanvasElement) {
  pen = canvas.get_context("2d") else return
  image = pen.create_image_data(sand_pixels.width, sand_pixels.width)
  (sand, palette) = (session.sand, session.picture.palette)
  image.data.update((edit pixels) => sand_pixels.paint(edit pixels, sand, palette))
  pen.put_image_data(image, 0, 0)
}
