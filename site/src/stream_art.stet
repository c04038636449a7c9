// Draws the stream's banks, its water and the bowl.
import browser
import math { tau }
import ./grain { Color }
import ./luck { Luck }
import ./palettes { Palette }
import ./pens { outline }
import ./pouring { Pouring }
import ./stream { half_width, height, middle_at, width }

// All that stays still.
pub fn draw_bed(pen: CanvasRenderingContext2D) {
  pen.fill_style = "#171a16"
  pen.fill_rect(0, 0, width, height)
  for i in 0..900 { draw_grass(pen, Luck(0, i), Luck(1, i)) }

  // Narrower and narrower coats make the water darkest where it's deep.
  trace_course(pen, 0.0, -60.0, F64(width) + 60.0)
  outline(pen, "#1e4048", 2.0 * half_width)
  for coat in 1..=14 {
    outline(pen, "rgb(6 20 33 / 0.13)", 2.0 * half_width - F64(coat) * 22.0)
  }

  for i in 0..170 { draw_stone(pen, i, 125.0, 90.0, 0.22) }
  for i in 170..400 { draw_stone(pen, i, half_width - 8.0, 55.0, 1.0) }
}

fn draw_grass(pen: CanvasRenderingContext2D, place: Luck, look: Luck) {
  (x, y) = (place.first * F64(width), place.second * F64(height))
  pen.begin_path()
  for blade in -2..=2 {
    bend = F64(blade) * (3.0 + 5.0 * look.first) + 6.0
    pen.move_to(x, y)
    pen.quadratic_curve_to(x + bend * 0.3, y - 14.0, x + bend, y - 12.0 - 16.0 * look.second)
  }

  outline(pen, "hsl({85.0 + 50.0 * look.third} 24% {11.0 + 9.0 * look.fourth}%)", 1.3)
}

// A stone lies to one side of the stream's middle, between `nearest` and `nearest + scatter` away.
fn draw_stone(
  pen: CanvasRenderingContext2D,
  stone: Size,
  nearest: F64,
  scatter: F64,
  opacity: F64,
) {
  (place, look) = (Luck(2, stone), Luck(3, stone))
  x = place.first * F64(width)
  y = middle_at(x) + (nearest + scatter * place.second * place.third).copysign(place.fourth - 0.5)
  size = 6.0 + 22.0 * look.first * look.first
  (hue, lightness) = (if look.second < 0.6 { 210 } else { 35 }, 20.0 + 14.0 * look.third)

  shading = pen.create_radial_gradient(x - size * 0.4, y - size * 0.4, 0, x, y, size * 1.1)
  shading.add_color_stop(0, "hsl({hue} 9% {lightness}% / {opacity})")
  shading.add_color_stop(1, "hsl({hue} 12% {lightness * 0.4}% / {opacity})")
  pen.begin_path()
  pen.ellipse(x, y, size, size * 0.72, look.fourth * tau, 0, tau)
  outline(pen, "rgb(0 0 0 / {0.3 * opacity})", 4.0)
  pen.fill_style = shading
  pen.fill()
}

// A line that follows the stream, to one side of its middle.
fn trace_course(pen: CanvasRenderingContext2D, aside: F64, from: F64, to: F64) {
  pen.begin_path()
  pieces = ((to - from) / 12.0).to_int_clamped(2, 200)
  for piece in 0..=pieces {
    x = from + (to - from) * F64(piece) / F64(pieces)
    pen.line_to(x, middle_at(x) + aside)
  }
}

// All that moves, apart from the grains.
pub fn draw_water(pen: CanvasRenderingContext2D, pouring: Pouring, palette: Palette) {
  pen.clear_rect(0, 0, width, height)
  for i in 0..70 { draw_glint(pen, Luck(4, i), pouring.seconds) }
  for color in Color.all { draw_stain(pen, pouring, palette, color) }
  for ring in 0..4 {
    draw_splash(pen, pouring, (pouring.seconds * 0.5 + F64(ring) / 4.0).floor_mod(1.0))
  }

  draw_bowl(pen)
}

fn draw_glint(pen: CanvasRenderingContext2D, luck: Luck, seconds: F64) {
  aside = (2.0 * luck.first - 1.0) * (half_width - 45.0)
  traveled = seconds * stream.current * (1.1 - 0.6 * aside.abs() / half_width)
  x = (luck.second * 1300.0 + traveled).floor_mod(1300.0) - 160.0
  twinkle = 0.5 + 0.5 * (seconds * 1.3 + luck.third * tau).sin()
  trace_course(pen, aside, x, x + 30.0 + 90.0 * luck.fourth)
  outline(pen, "rgb(190 225 240 / {0.16 * twinkle})", 1.4)
}

// A color clouds the water round its ribbon, as strongly as there's sand of that color.
fn draw_stain(pen: CanvasRenderingContext2D, pouring: Pouring, palette: Palette, color: Color) {
  (tail, head) = (pouring.age_at(1.0) - 0.2, pouring.age_at(0.0) - 1.0)
  pen.begin_path()
  for distance in 40..width by 16 {
    if not (tail < F64(distance) / stream.current < head) { continue }
    pen.line_to(
      stream.splash.x + F64(distance),
      stream.ribbon_at(color, F64(distance), pouring.seconds),
    )
  }

  (red, green, blue) = palettes.pigment(palette, color).channels()
  tint = "rgb({red} {green} {blue} / {0.2 * pouring.share_of(color)})"
  for coat in 1..=4 { outline(pen, tint, 24.0 * F64(coat)) }
}

// A ring that spreads from where the sand lands, and is two seconds old when it has faded.
fn draw_splash(pen: CanvasRenderingContext2D, pouring: Pouring, age: F64) {
  if pouring.drops.is_empty() or not (pouring.age_at(1.0) < 2.0 * age + 0.4 < pouring.age_at(0.0)) {
    return
  }

  pen.begin_path()
  pen.ellipse(
    stream.splash.x + 40.0 * age,
    stream.splash.y,
    6.0 + 80.0 * age,
    5.0 + 58.0 * age,
    0,
    0,
    tau,
  )
  outline(pen, "rgb(200 230 245 / {0.4 * (1.0 - age)})", 1.5)
}

fn draw_bowl(pen: CanvasRenderingContext2D) {
  (x, y, radius) = (stream.bowl.x, stream.bowl.y, stream.bowl_radius)
  shadow =
    pen.create_radial_gradient(x + 16.0, y + 26.0, radius * 0.7, x + 16.0, y + 26.0, radius * 1.35)
  shadow.add_color_stop(0, "#000b")
  shadow.add_color_stop(1, "#0000")
  pen.fill_style = shadow
  pen.fill_rect(x - 2.0 * radius, y - 2.0 * radius, 4.0 * radius, 4.0 * radius)

  // The light falls on the outside of the rim at the top left, and inside the bowl across from
  // that.
  fill_disc(pen, radius + 4.0, "#e3c07c", "#6b4d24")
  fill_disc(pen, radius - 4.0, "#24180b", "#8d6b36")
}

fn fill_disc(pen: CanvasRenderingContext2D, radius: F64, top_left: Str, bottom_right: Str) {
  (x, y) = (stream.bowl.x, stream.bowl.y)
  brass = pen.create_linear_gradient(
    x - radius * 0.7,
    y - radius * 0.7,
    x + radius * 0.7,
    y + radius * 0.7,
  )
  brass.add_color_stop(0, top_left)
  brass.add_color_stop(1, bottom_right)
  pen.begin_path()
  pen.arc(x, y, radius, 0, tau)
  pen.fill_style = brass
  pen.fill()
}
