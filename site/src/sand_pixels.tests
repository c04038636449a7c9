import ./grain { Grain }
import ./tray { Spot }

fn painted(sand: Sand) -> List<u32> {
  var pixels = List.filled(width * width, u32(9))
  paint(edit pixels, sand, :ember)
  pixels
}

fn pixel(pixels: [u32], x: Int, y: Int) -> List<Int> {
  word = pixels[(y + margin) * width + x + margin]
  [0, 8, 16, 24].map(shift => (Int(word) >> shift) & 255)
}

test "a grain is painted where it lies, in its own color, and the rest is clear" {
  (x, y) = each((100, -30), (372, 0), (-372, 0), (0, 372), (0, -372))
  pixels = painted(Sand([Grain(:bold, Spot { x, y })]))

  // Vermilion is (224, 69, 43), and a grain may glint a little.
  [red, green, blue, opacity] = pixel(pixels, x, y) else panic("a pixel has four bytes")
  expect 215 <= red <= 255 and 65 <= green <= 80 and 40 <= blue <= 50 and opacity == 255
  expect pixels.count(word => word != 0) == 6
}

test "a heap is lit on its top left, and shaded on its bottom right" {
  var sand = Sand(List.filled(8000, Grain(:cool, Spot { x: 0, y: 0 })))
  for _ in 0..200 { _ = sand.advance(none) }
  pixels = painted(sand)
  expect pixel(pixels, -14, -14)[2] > 225 and 100 < pixel(pixels, 14, 14)[2] < 175
}
