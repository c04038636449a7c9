import ./picture { Picture }
import ./tray { Spot }

test "a pixel blends its own grains, and the rest are clear" {
  grains = [
    Grain(:pale, Spot { x: 0, y: 0 }),
    Grain(:deep, Spot { x: 5, y: 5 }),
    Grain(:bold, Spot { x: 372, y: 0 }),
  ]

  // Pearl is f9ecea, Damson 402a78 and Rose de4678, and a pixel has its red in the low byte.
  pixels = paint(grains, :dusk)
  expect pixels[64 * width + 64] == 0xffb18b9c and pixels[64 * width + 126] == 0xff7846de
  expect pixels.count(pixel => pixel != 0) == 2
}

test "a sketch has the picture's own pattern, out to its edge" {
  picture = Picture(each(1, 7, 8, 99999))
  laid = Map.of(picture.grains(), grain => (grain.at(), grain.color))
  sketch = picture.sketch(spots_in_a_pixel)
  shared = sketch.filter(grain => laid.has(grain.at()))
  expect shared.size > 2000 and shared.all(grain => laid.get(grain.at()) == grain.color)

  // The picture has a grain in each square of two by two.
  expect (9 * sketch.size - laid.size).abs() < laid.size / 50
}
