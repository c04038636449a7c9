// The small images in "My pictures".
import browser
import ./pens
import ./picture { Number, Picture }
import ./saved_sweeps
import ./thumbnail_pixels { spots_in_a_pixel, width }

pub type Image = sand_as_it_lies | whole_pattern

pub view Thumbnail(painter: image_painter, number: Number, image: Image) {
  <canvas
    width={width}
    height={width}
    aria-hidden="true"
    on.mount={painter.show(element, number, image)}
  ></canvas>
}

// Paints the images of one list, one in each frame, so a long list opens at once.
pub helper image_painter() {
  // These are kept so that they can all be put back at once if the browser wipes their canvases.
  var painted = Map<(Number, Image), List<u32>>()

  pub fn show(canvas: HTMLCanvasElement, number: Number, image: Image) {
    paint(canvas, number, image)
    canvas.on_contextrestored(_ => put_image(canvas, number, image))
  }

  action paint(canvas: HTMLCanvasElement, number: Number, image: Image) {
    queue if running

    _ = await Window.next_frame()
    picture = Picture(number)
    grains = match image {
      :sand_as_it_lies => saved_sweeps.load(number)?.grains else return
      :whole_pattern => picture.sketch(spots_in_a_pixel)
    }

    @painted[(number, image)] = thumbnail_pixels.paint(grains, picture.palette)
    put_image(canvas, number, image)
  }

  fn put_image(canvas: HTMLCanvasElement, number: Number, image: Image) {
    pen = canvas.get_context("2d") else return
    pens.put_pixels(pen, @painted.get((number, image)) else return, width)
  }
}
