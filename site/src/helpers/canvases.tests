// Reads what a test tab has drawn.
import math { tau }
import test_tabs { BrowserTab, TestColor, css }
import ../tray { Spot }

// The color of a canvas that's this many spots across, at a spot of the tray.
pub fn color_of(tab: BrowserTab, canvas: Str, spots: F64, x: Int, y: Int) -> TestColor {
  scale = tab.bounding_box(css(canvas)).width / spots
  tab.color_at(css(canvas), (F64(x) + spots / 2.0) * scale, (F64(y) + spots / 2.0) * scale)
}

// Whether a pixel has Coral, a pigment of picture 1 that's unlike any in the other palettes.
pub fn is_coral(color: TestColor) -> Bool {
  color.r > 220 and 98 < color.g < 125 and 78 < color.b < 100
}

// Whether sand is drawn near the picture's edge, this share of the way round from the top. It looks
// at several spots, since the tray shows between grains.
fn has_sand_at_edge(tab: BrowserTab, share: F64) -> Bool {
  any radius in 346..=350 {
    spot = Spot.nearest(F64(radius) * (tau * share).sin(), F64(-radius) * (tau * share).cos())
    color_of(tab, ".sand", 768.0, spot.x, spot.y).a > 0
  }
}

// Whether the rim is drawn with this many tips, one at the top, and bare tray between them.
pub fn shows_tips(tab: BrowserTab, count: Int) -> Bool {
  every half in 0..2 * count {
    has_sand_at_edge(tab, F64(half) / F64(2 * count)) == (half % 2 == 0)
  }
}
