// The ornaments that a picture's bands are filled with. All of them are plain geometry.
import math { pi, tau }

// A motif is drawn in five inks, and its band chooses a color for each.
pub type Ink = ground | line | body | heart | behind

// `aspect` is how wide one repeat likes to be, against the height of its band. Petals, scallops and
// battlements share one, so that a rim has as many of each.
pub table Motif | aspect: F64 {
  rosette       | 1.0
  petals        | 0.85
  fans          | 1.1
  diamonds      | 0.8
  blossoms      | 1.0
  scrolls       | 1.0
  lace          | 0.7
  beads         | 1.0
  teeth         | 1.0
  rope          | 0.9
  rays          | 0.7
  scallops      | 0.85
  battlements   | 0.85
}

// A point in one repeat of a motif, measured in spots. `side` is from the repeat's middle line, and
// `up` is from the band's inner edge.
pub data Place { side: F64, up: F64, half_width: F64, height: F64, inner: F64 }

// How far the point is from its own repeat's middle line, and from the next repeat's edge.
fn Place.off(self) -> F64 { @side.abs() }
fn Place.to_edge(self) -> F64 { @half_width - @off() }

// How far the point is above the middle of the band.
fn Place.rise(self) -> F64 { @up - @height / 2.0 }

// A repeat widens toward the outside of its band.
fn Place.half_width_at(self, up: F64) -> F64 { @half_width * (@inner + up) / (@inner + @up) }

// The point's `off` and `up` along straight lines, for a shape that mustn't bend with its band.
fn Place.straightened(self) -> (F64, F64) {
  radius = @inner + @up
  angle = @off() / radius
  (radius * angle.sin(), radius * angle.cos() - @inner)
}

const line_width = 2.8

pub fn ink_at(motif: Motif, place: Place) -> Ink {
  match motif {
    :rosette => rosette(place)
    :petals => petals(place)
    :fans => fans(place)
    :diamonds => diamonds(place)
    :blossoms => blossoms(place)
    :scrolls => scrolls(place)
    :lace => lace(place)
    :beads => beads(place)
    :teeth => teeth(place)
    :rope => rope(place)
    :rays => rays(place)
    :scallops => scallops(place)
    :battlements => battlements(place)
  }
}

fn beads(place: Place) -> Ink {
  if place.off().hypot(place.rise()) < place.height * 0.29 { :line } else { :ground }
}

fn teeth(place: Place) -> Ink {
  if place.up / place.height < place.to_edge() / place.half_width { :body } else { :ground }
}

fn rope(place: Place) -> Ink {
  twist = place.side / place.half_width + place.up / place.height * 2.0
  if twist.floor_mod(2.0) < 1.0 { :heart } else { :ground }
}

fn rays(place: Place) -> Ink {
  if place.off() < place.half_width * 0.45 { :body } else { :ground }
}

// Fills a shape with an outline, a body, a second line and a heart, by how deep inside it a point
// is.
fn layered(depth: F64, body_width: F64) -> Ink {
  if depth < line_width { return :line }
  if depth < line_width + body_width { return :body }
  if depth < 2.0 * line_width + body_width { :line } else { :heart }
}

// The flower at the very center, whose petals are rounded and grow from a disc.
fn rosette(place: Place) -> Ink {
  disc = place.height * 0.3
  if place.up < disc {
    return if place.up < disc * 0.3 { :line } else { layered(disc - place.up, disc * 0.3) }
  }

  front = place.height * (0.96 - 0.4 * (place.off() / place.half_width).powi(2)) - place.up
  if front < 0.0 { return :ground }
  if front < line_width * 1.4 or place.to_edge() < line_width / 2.0 { return :line }
  if front > place.height * 0.2 and place.to_edge() > place.half_width * 0.6 {
    :heart
  } else {
    :behind
  }
}

// A row of pointed petals, with a second row that shows between them.
fn petals(place: Place) -> Ink {
  front = petal_depth(place, place.off(), place.height)
  if front > 0.0 {
    is_seed = place.off().hypot(place.up - place.height * 0.24) < place.half_width * 0.17
    return if is_seed { :line } else { layered(front, place.half_width * 0.3) }
  }

  back = petal_depth(place, place.to_edge(), place.height * 0.94)
  if back <= 0.0 { :ground } else if back < line_width { :line } else { :behind }
}

fn petal_depth(place: Place, off: F64, height: F64) -> F64 {
  share = place.up / height
  if share >= 1.0 { return -1.0 }
  width = place.half_width * (0.5 + 0.5 * (pi * share.pow(1.7)).cos() + 0.12 * (1.0 - share)) * 0.92

  // An edge that slants is nearer than it seems from straight across.
  slant = place.half_width / height * 2.4 * share.pow(0.7) * (pi * share.pow(1.7)).sin()
  (width - off) / slant.hypot(1.0)
}

// Scallops and blocks stop this far short of their band's edge, which leaves room for a block's
// corners. With the gaps between them, it also leaves about as much tray bare as petals do.
const headroom = 3.0

// A row of round arches, each with two smaller ones inside it, like the growth rings of a shell.
fn scallops(place: Place) -> Ink {
  (off, up) = place.straightened()
  (size, top) = (place.half_width_at(place.height * 0.55) * 0.86, place.height - headroom)
  for (share, ink) in [(0.42, Ink.behind), (0.72, Ink.heart), (1.0, Ink.body)] {
    depth = size * share - off.hypot(max(up - (top - size) * share, 0.0))
    if depth > line_width * share { return ink }
    if depth > 0.0 { return :line }
  }

  :ground
}

// Square blocks on a wall. One border runs round them all, and a pillar stands in each.
fn battlements(place: Place) -> Ink {
  (off, up) = place.straightened()
  size = place.half_width_at(place.height) * 0.62
  block = min(size - off, place.height - headroom - up)
  depth = max(block, place.height * 0.47 - up)
  if depth <= 0.0 { return :ground }
  if depth < line_width { return :line }

  border = line_width + size * 0.26
  if depth < border { return :body }
  if block > border + size * 0.12 { return :heart }
  if block > border or depth < border + size * 0.12 { :line } else { :behind }
}

// Two rows of overlapping arches, like the scales of a fish.
fn fans(place: Place) -> Ink {
  front = place.half_width - place.off().hypot(place.up)
  if front > 0.0 { return layered(front, place.half_width * 0.28) }

  back = place.half_width - place.to_edge().hypot(place.rise() + place.height * 0.04)
  if back > 0.0 {
    return if back.floor_mod(place.half_width * 0.3) < line_width { :line } else { :behind }
  }

  if place.off().hypot(place.up - place.height * 0.86) < 4.0 { :heart } else { :ground }
}

fn diamonds(place: Place) -> Ink {
  (wide, tall) = (place.half_width, place.height / 2.0)
  depth = (wide * tall - place.off() * tall - place.rise().abs() * wide) / wide.hypot(tall)
  if depth > 0.0 {
    layered(depth, wide * 0.22)
  } else if depth < -wide * 0.3 {
    :behind
  } else {
    :ground
  }
}

// A small flower of eight petals, with leaves between it and the next.
fn blossoms(place: Place) -> Ink {
  size = min(place.half_width, place.height / 2.0) - 2.0
  from_middle = place.off().hypot(place.rise())
  if from_middle < size * 0.36 {
    return if from_middle < size * 0.24 { :heart } else { :line }
  }

  depth = size * (0.66 + 0.34 * (4.0 * place.rise().atan2(place.off())).cos().abs()) - from_middle
  if depth > 0.0 {
    return if depth < line_width { :line } else { :body }
  }

  to_corner = place.to_edge() + place.height / 2.0 - place.rise().abs()
  if to_corner < size * 0.55 { :behind } else { :ground }
}

fn scrolls(place: Place) -> Ink {
  size = min(place.half_width, place.height / 2.0) - 1.0
  from_middle = place.side.hypot(place.rise())
  if from_middle > size {
    return if from_middle > size + 5.0 { :behind } else { :ground }
  }

  if from_middle > size - line_width { return :line }

  coil = (from_middle / size * 1.3 + place.rise().atan2(place.side) / tau).floor_mod(1.0)
  if (coil * 2.0).floor_mod(1.0) < 0.27 { :line } else if coil < 0.5 { :body } else { :heart }
}

// Straight lines that touch the band's inner edge and cross each other, like threads between pins.
fn lace(place: Place) -> Ink {
  radius = place.inner + place.up
  var crossed = 0
  for thread in -8..=8 {
    angle = (place.side + 2.0 * F64(thread) * place.half_width) / radius
    beyond = radius * angle.cos() - place.inner - 2.0
    if angle.abs() > pi / 2.0 { continue }
    if beyond.abs() < line_width / 2.0 { return :line }
    if beyond > 0.0 { crossed += 1 }
  }

  inks: [Ink] = [:ground, :heart, :body, :behind]
  inks[crossed % 4]
}
