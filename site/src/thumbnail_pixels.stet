// Paints a small image of some sand, for the list of pictures.
import ./grain { Color, Grain }
import ./palettes { Palette }
import ./piles { margin }

pub const spots_in_a_pixel = 6
pub const width = 2 * margin / spots_in_a_pixel

// Each pixel has the blend of the grains that lie in it, and is clear if there are none.
pub fn paint(grains: [Grain], palette: Palette) -> List<u32> {
  pigments = Color.all.map(color => palettes.pigment(palette, color).rgb)
  var blends = List.filled(width * width, Blend {})
  for grain in grains {
    (x, y) = (grain.at().x + margin, grain.at().y + margin)
    blends[y / spots_in_a_pixel * width + x / spots_in_a_pixel].add(pigments[Int(grain.color)])
  }

  blends.map(blend => blend.pixel())
}

type Blend { red: u32 = 0, green: u32 = 0, blue: u32 = 0, grains: u32 = 0 }

fn Blend.add(edit self, rgb: u32) {
  @red += rgb >> 16
  @green += (rgb >> 8) & 255
  @blue += rgb & 255
  @grains += 1
}

fn Blend.pixel(self) -> u32 {
  if @grains == 0 { return 0 }
  0xff000000 | ((@blue / @grains) << 16) | ((@green / @grains) << 8) | (@red / @grains)
}
