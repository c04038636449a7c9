// Small helpers for drawing on a canvas.
import browser

// Strokes the current path.
pub fn outline(pen: CanvasRenderingContext2D, color: Str, width: F64) {
  pen.stroke_style = color
  pen.line_width = width
  pen.line_cap = :round
  pen.line_join = :round
  pen.stroke()
}

// Replaces all that's on the canvas.
pub fn put_pixels(pen: CanvasRenderingContext2D, pixels: [u32], width: Int) {
  pen.put_image_data(ImageData(Uint8ClampedArray(Uint32Array(pixels).buffer), width), 0, 0)
}
