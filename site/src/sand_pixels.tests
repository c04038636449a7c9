import ./grain { Grain }
import ./tray { Spot }

fn painted(sand: Sand) -> List<u8> {
  var pixels = List.filled(4 * width * width, u8(9))
  paint(edit pixels, sand, :ember)
  pixels
}

fn pixel(pixels: [u8], x: Int, y: Int) -> List<Int> {
  at = 4 * ((y + margin) * width + x + margin)
  pixels[at..at + 4].map(byte => Int(byte))
}

test "a grain is painted where it lies, in its own color, and the rest is clear" {
  (x, y) = each((100, -30), (372, 0), (-372, 0), (0, 372), (0, -372))
  pixels = painted(Sand([Grain { color: :bold, at: Spot { x, y } }]))

  // Vermilion is (224, 69, 43), and a grain may glint a little.
  [red, green, blue, opacity] = pixel(pixels, x, y) else panic("a pixel has four bytes")
  expect 215 <= red <= 255 and 65 <= green <= 80 and 40 <= blue <= 50 and opacity == 255
  expect pixels.load_le32s(word => word).count(word => word != 0) == 6
}

test "a heap is lit on its top left, and shaded on its bottom right" {
  var sand = Sand(List.filled(8000, Grain { color: :cool, at: Spot { x: 0, y: 0 } }))
  for _ in 0..200 { _ = sand.advance(none) }
  pixels = painted(sand)
  expect pixel(pixels, -14, -14)[2] > 225 and 100 < pixel(pixels, 14, 14)[2] < 175
}
