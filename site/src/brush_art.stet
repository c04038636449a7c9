// Draws what lies over the sand: the ring, the path ahead and the brush. Lengths are in spots, from
// the center of the tray.
import browser
import math { tau }
import ./brush { Pose, half_width }
import ./luck { Luck }
import ./marks { mark_at }
import ./path { Path }
import ./pens { outline }
import ./sweep { Sweep }
import ./tray { Spot }

const gold = "255 214 120"
const shadow = "14 12 16"

const circle_radius = 14

// The path is shown for this many steps, with a mark at every few.
const steps_shown = 260
const steps_between_marks = 7

// `boldness` is how much a small tray enlarges its marks. The ring's line thins again as the
// picture goes, so that it doesn't hide the last strays.
pub fn draw_ring(pen: CanvasRenderingContext2D, game: Sweep, boldness: F64) {
  extra = (boldness - 1.0) * share_astray(game)
  pen.begin_path()
  pen.arc(0, 0, tray.ring_radius + 1, 0, tau)
  outline(pen, casing(0.75, boldness), 7.0 + 13.0 * extra)
  outline(pen, "rgb({gold})", 2.0 + 5.5 * extra)
}

fn share_astray(game: Sweep) -> F64 { F64(game.tally.strays) / F64(game.sand.grains.size) }

// The dark edge round a gold line, which is more solid on a small tray.
fn casing(opacity: F64, boldness: F64) -> Text { "rgb({shadow} / {min(opacity * boldness, 0.95)})" }

pub fn circle_strays(pen: CanvasRenderingContext2D, strays: [Spot]) {
  for stray in circle_centers(strays) {
    pen.begin_path()
    pen.arc(stray.x, stray.y, circle_radius, 0, tau)
    outline(pen, "rgb(240 232 215 / 0.4)", 1.2)
  }
}

// Strays that lie close together share a circle.
fn circle_centers(strays: [Spot]) -> List<Spot> {
  // Each stray lies within a circle, and each circle holds a stray.
  claim every stray in strays {
    any center in result {
      (stray.x - center.x) * (stray.x - center.x) + (stray.y - center.y) * (stray.y - center.y)
        < 14 * 14
    }
  }

  claim every center in result { strays.has(center) }

  var centers = List<Spot>()
  for stray in strays {
    if not centers.any(center => is_in_circle(stray, center)) { centers.push(stray) }
  }

  centers
}

fn is_in_circle(spot: Spot, center: Spot) -> Bool {
  (x, y) = (spot.x - center.x, spot.y - center.y)
  x * x + y * y < circle_radius * circle_radius
}

// Gold arrows and a bar mark the inward strokes, and small gray dots the rest.
pub fn draw_path(pen: CanvasRenderingContext2D, game: Sweep, boldness: F64) {
  shade_path(pen, game)
  for after in 1..steps_shown {
    step = game.step + after
    mark = mark_at(game.path, step)
    if mark != :bar and (step % steps_between_marks != 0 or is_beside_bar(game.path, step)) {
      continue
    }

    pose = game.pose(after: after)
    pen.save()
    move_to(pen, F64(pose.at.x), F64(pose.at.y), heading(pose))
    pen.scale(boldness, boldness)
    pen.global_alpha = min(2.5 * (1.0 - F64(after) / F64(steps_shown)), 1.0)
    match mark {
      :arrow => draw_arrow(pen, boldness)
      :bar => draw_bar(pen, boldness)
      :dot => draw_dot(pen)
    }

    pen.restore()
  }
}

// Another mark here would run into the bar.
fn is_beside_bar(path: Path, step: Int) -> Bool {
  any near in max(step - 4, 0)..=step + 4 { mark_at(path, near) == :bar }
}

// A shade along the path, deepest near the brush, lets the marks show against a bright picture.
// It fades as the picture goes.
fn shade_path(pen: CanvasRenderingContext2D, game: Sweep) {
  share = share_astray(game)
  for coat in 1..=6 {
    pen.begin_path()
    for after in 0..steps_shown * (coat + 4) / 10 by 2 {
      at = game.pose(after: after).at
      pen.line_to(at.x, at.y)
    }

    outline(pen, "rgb({shadow} / {0.17 * share * share})", 30.0 - 2.0 * F64(coat))
  }
}

fn draw_arrow(pen: CanvasRenderingContext2D, boldness: F64) {
  pen.begin_path()
  pen.move_to(-3, -6)
  pen.line_to(3, 0)
  pen.line_to(-3, 6)
  outline(pen, casing(0.6, boldness), 7.0)
  outline(pen, "rgb({gold})", 3.4)
}

fn draw_bar(pen: CanvasRenderingContext2D, boldness: F64) {
  pen.begin_path()
  pen.move_to(0, -20)
  pen.line_to(0, 20)
  outline(pen, casing(0.8, boldness), 9.5)
  outline(pen, "rgb({gold})", 5.0)
}

fn draw_dot(pen: CanvasRenderingContext2D) {
  pen.begin_path()
  pen.arc(0, 0, 2.2, 0, tau)
  outline(pen, "rgb({shadow} / 0.8)", 5.0)
  pen.fill_style = "#b9b3ad"
  pen.fill()
}

// `lift` runs from 0, on the sand, to 1, in the air, where the brush is nearer the eye and further
// from its shadow.
pub fn draw_brush(pen: CanvasRenderingContext2D, game: Sweep, part_moment: F64, lift: F64) {
  (from, to) = (game.pose(), game.pose(after: game.steps(game.hand)))
  x = mix(from.at.x, to.at.x, part_moment)
  y = mix(from.at.y, to.at.y, part_moment)
  angle = mix(from.dy, to.dy, part_moment).atan2(mix(from.dx, to.dx, part_moment))

  pen.save()
  move_to(pen, x + 3.0 + 14.0 * lift, y + 4.0 + 20.0 * lift, angle)
  draw_shadow(pen, lift)
  pen.restore()

  pen.save()
  move_to(pen, x, y, angle)
  pen.scale(1.0 + 0.1 * lift, 1.0 + 0.1 * lift)
  draw_bristles(pen, lift)
  draw_stock(pen)
  pen.restore()
}

// A few faint outlines make a soft edge, and cost less than a blur.
fn draw_shadow(pen: CanvasRenderingContext2D, lift: F64) {
  trace_stock(pen)
  pen.rect(-24, -half_width, 20, 2 * half_width)
  pen.fill_style = "rgb({shadow} / {0.4 - 0.15 * lift})"
  pen.fill()
  for ring in 1..=3 {
    outline(pen, "rgb({shadow} / 0.1)", F64(ring) * (2.0 + 4.0 * lift))
  }
}

// The bristles splay when they're pressed on the tray.
fn draw_bristles(pen: CanvasRenderingContext2D, lift: F64) {
  pen.fill_style = "#6b5335"
  pen.fill_rect(-26, 5 - half_width, 17, 2 * half_width - 10)
  for shade, color in ["#a98b58", "#d8c191", "#f1e3bd"] {
    pen.begin_path()
    for bristle in 0..44 {
      luck = Luck(u32(shade), bristle)
      side = ((F64(bristle) + luck.first) / 22.0 - 1.0) * F64(half_width)
      pen.move_to(-26, side * 0.9)
      pen.line_to(
        1.0 - 5.0 * luck.second - 4.0 * lift,
        side * (1.0 - 0.06 * lift) + 2.0 * luck.third - 1.0,
      )
    }

    outline(pen, color, 1.3)
  }
}

fn draw_stock(pen: CanvasRenderingContext2D) {
  wood = pen.create_linear_gradient(-110, 0, -22, 0)
  wood.add_color_stop(0, "#8a5330")
  wood.add_color_stop(0.7, "#6a3a20")
  wood.add_color_stop(1, "#4a2614")
  trace_stock(pen)
  pen.fill_style = wood
  pen.fill()
  outline(pen, "#24120a", 1.5)

  // A line of stitches holds the bristles in.
  pen.begin_path()
  for side in 9 - half_width..half_width - 12 by 9 {
    pen.move_to(-29, side + 1)
    pen.line_to(-29, side + 5)
  }

  outline(pen, "#e5c783", 1.6)
}

// A flat wooden stock, whose shoulders curve in to a short handle.
fn trace_stock(pen: CanvasRenderingContext2D) {
  shoulder = half_width - 4
  pen.begin_path()
  pen.move_to(-23, -shoulder)
  pen.line_to(-35, -shoulder)
  pen.bezier_curve_to(-44, -shoulder, -36, -8, -66, -7)
  pen.bezier_curve_to(-90, -8, -106, -14, -106, 0)
  pen.bezier_curve_to(-106, 14, -90, 8, -66, 7)
  pen.bezier_curve_to(-36, 8, -44, shoulder, -35, shoulder)
  pen.line_to(-23, shoulder)
  pen.close_path()
}

fn move_to(pen: CanvasRenderingContext2D, x: F64, y: F64, angle: F64) {
  pen.translate(x, y)
  pen.rotate(angle)
}

fn heading(pose: Pose) -> F64 { F64(pose.dy).atan2(F64(pose.dx)) }

fn mix(from: Int, to: Int, share: F64) -> F64 { F64(from) + F64(to - from) * share }
