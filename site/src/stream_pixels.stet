// Paints the heap's own grains as they lie in the bowl, fall, and drift away.
import math { tau }
import ./grain { Color }
import ./luck { Luck }
import ./palettes { Palette }
import ./pouring { Pouring }
import ./sand_pixels { light_steps, ordinary }
import ./stream { Point, height, width }

const fall_seconds = 0.45

// The slowest grain keeps up with this share of the current.
const slowest = 0.8

// The rest of the grains in the bowl are hidden under this many.
const most_seen_in_bowl = 9000

pub fn paint(edit pixels: [u32], pouring: Pouring, palette: Palette) {
  shades = sand_pixels.shades_of(palette)
  pixels.fill(0)
  paint_bowl(edit pixels, pouring, shades)
  paint_fallen(edit pixels, pouring, shades)
}

// Whether even the slowest of the last grains has left the scene.
pub fn has_run_clear(pouring: Pouring) -> Bool {
  (pouring.age_at(1.0) - fall_seconds) * stream.current * slowest > F64(width) - stream.splash.x
}

// The heap shrinks, and slides toward the lip.
fn paint_bowl(edit pixels: [u32], pouring: Pouring, shades: [u32]) {
  drops = pouring.drops
  radius = min(1.5 * F64(drops.size - pouring.fallen()).cbrt(), stream.bowl_radius - 24.0)
  slide = (1.0 - 1.1 * radius / stream.bowl_radius) * (pouring.age_at(0.0) + 1.0).clamp(0.0, 1.0)
  center_x = stream.bowl.x + (stream.lip.x - stream.bowl.x) * slide
  center_y = stream.bowl.y + (stream.lip.y - stream.bowl.y) * slide
  for i in max(pouring.fallen(), drops.size - most_seen_in_bowl)..drops.size {
    luck = Luck(0, i)
    (out, angle) = (
      luck.first.sqrt() * radius * (1.0 + 0.2 * luck.fourth.powi(6)),
      (luck.second + luck.third / 256.0) * tau,
    )
    (dx, dy) = (angle.cos(), angle.sin())
    light = (F64(ordinary - 4) - 9.0 * (dx + dy)).to_int_clamped(0, light_steps - 1)
    at = Point { x: center_x + dx * out, y: center_y + dy * out }
    plot(edit pixels, at, shades[Int(drops[i]) * light_steps + light])
  }
}

fn paint_fallen(edit pixels: [u32], pouring: Pouring, shades: [u32]) {
  ribbons = ribbons_of(pouring)
  for i in 0..pouring.fallen() {
    (color, luck) = (Int(pouring.drops[i]), Luck(1, i))
    age = pouring.age_at(F64(i) / F64(pouring.drops.size))
    at = if age < fall_seconds {
      falling(age / fall_seconds, luck)
    } else {
      ribbons[color].carried(age - fall_seconds, luck) else continue
    }

    // The darkest sand needs more light to show against the water.
    light = ordinary + (i & 15) + (if pouring.drops[i] == :deep { 8 } else { -5 })
    plot(edit pixels, at, shades[color * light_steps + light])
  }
}

fn falling(share: F64, luck: Luck) -> Point {
  (from, to) = (stream.lip, stream.splash)
  Point {
    x: from.x + (to.x - from.x) * share + scatter(luck) * (7.0 - 2.0 * share),
    y: from.y + (to.y - from.y) * share * (0.4 + 0.6 * share),
  }
}

// `ys` has the ribbon's middle at each pixel downstream, which saves working it out for each grain.
type Ribbon { ys: List<F64>, share: F64 }

fn ribbons_of(pouring: Pouring) -> List<Ribbon> {
  Color.all.map(color => Ribbon {
    ys: List.filled_by(width, distance => stream.ribbon_at(color, F64(distance), pouring.seconds)),
    share: pouring.share_of(color),
  })
}

// Where a grain is after this long in the water, unless it has been carried out of sight.
fn Ribbon.carried(self, seconds: F64, luck: Luck) -> Point? {
  distance = seconds * stream.current * (slowest + 0.45 * luck.fourth)
  middle = try @ys.get(distance.to_int_clamped(0, width))
  Point {
    x: stream.splash.x + distance,
    y: middle + scatter(luck) * stream.spread_at(distance, @share),
  }
}

// From -1 to 1, and mostly near 0.
fn scatter(luck: Luck) -> F64 {
  even = luck.first + luck.second - 1.0
  even * (0.3 + 0.7 * luck.third)
}

fn plot(edit pixels: [u32], at: Point, pixel: u32) {
  if not (0.0 <= at.x < F64(width - 1) and 0.0 <= at.y < F64(height - 1)) { return }
  corner = at.y.to_int_clamped(0, height - 2) * width + at.x.to_int_clamped(0, width - 2)
  pixels[corner] = pixel
  pixels[corner + 1] = pixel
  pixels[corner + width] = pixel
}
