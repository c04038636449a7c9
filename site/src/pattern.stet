// Invents a picture out of concentric bands, and lays it in grains.
import math { tau }
import random { Rng }
import ./grain { Color, Grain }
import ./motifs { Motif, Place }
import ./tray { Spot }

const picture_radius = 356.0
const trim_height = 15.0

// A pale line of this width runs along the inside of every band.
const seam_width = 2.6

// The outermost band, which gives a picture its outline.
pub table Rim | motif: Motif {
  petals      | :petals
  scallops    | :scallops
  battlements | :battlements
}

type Band { inner: F64, outer: F64, motif: Motif, repeats: Int, colors: List<Color> }

pub fn lay(edit rng: Rng, rim: Rim) -> List<Grain> {
  bands = invent_bands(edit rng, rim)
  var grains = List<Grain>()
  for at in scattered_spots(edit rng) {
    if color_at(bands, at) is some(color) { grains.push(Grain(color, at)) }
  }

  grains
}

// The same pattern as `lay` gives, in far fewer grains, which lie in rows this far apart.
pub fn sketch(edit rng: Rng, rim: Rim, spacing: Int) -> List<Grain> {
  require spacing > 0

  bands = invent_bands(edit rng, rim)
  var grains = List<Grain>()
  for y in spacing / 2 - tray.tray_radius..tray.tray_radius by spacing {
    for x in spacing / 2 - tray.tray_radius..tray.tray_radius by spacing {
      at = Spot { x, y }
      if color_at(bands, at) is some(color) { grains.push(Grain(color, at)) }
    }
  }

  grains
}

// One spot from each square of two by two, so that the sand is level but doesn't lie in rows. They
// are shuffled because later grains are drawn on top, and a heap should show a fair sample.
fn scattered_spots(edit rng: Rng) -> List<Spot> {
  var spots = List<Spot>()
  for y in -tray.tray_radius..tray.tray_radius by 2 {
    for x in -tray.tray_radius..tray.tray_radius by 2 {
      nudge = rng.below(4)
      spots.push(Spot { x: x + nudge % 2, y: y + nudge / 2 })
    }
  }

  rng.shuffle(edit spots)
  spots
}

// A flower in the middle and a rim round the edge, with three wide bands between, and a narrow
// trim after each.
fn invent_bands(edit rng: Rng, rim: Rim) -> List<Band> {
  symmetry = rng.choice([8, 8, 10, 12]) else panic("there are symmetries to choose from")
  wide: List<Motif> = rng.sample([:petals, :fans, :diamonds, :blossoms, :scrolls, :lace], 3)
  trims: List<Motif> = rng.sample([:beads, :teeth, :rope, :rays], 4)

  var bands: List<Band> = []
  add_band(edit bands, :rosette, F64(rng.between(52, 64)), symmetry, edit rng)
  for i, motif in wide {
    add_band(edit bands, trims[i], trim_height, symmetry, edit rng)
    add_band(edit bands, motif, F64(rng.between(56, 66)), symmetry, edit rng)
  }

  add_band(edit bands, trims[3], trim_height, symmetry, edit rng)
  add_band(edit bands, rim.motif, picture_radius - bands[bands.size - 1].outer, symmetry, edit rng)
  bands
}

fn add_band(edit bands: List<Band>, motif: Motif, height: F64, symmetry: Int, edit rng: Rng) {
  inner = bands.last()?.outer else 0.0
  fitting = tau * (inner + height / 2.0) / (height * motif.aspect)
  repeats = symmetry * (fitting / F64(symmetry)).round().to_int_clamped(1, 100)

  // The ground is often the darkest color, against which the others glow.
  var colors: List<Color> = [:warm, :bold, :cool, :fresh]
  rng.shuffle(edit colors)
  colors.insert(rng.choice([0, 0, 3]) else panic("there are places to choose from"), :deep)
  bands.push(Band { inner, outer: inner + height, motif, repeats, colors })
}

// It's none where the tray is left bare.
fn color_at(bands: [Band], spot: Spot) -> Color? {
  radius = spot.distance()
  band = try bands.first_where(each => radius < each.outer)
  if band.inner > 0.0 and radius < band.inner + seam_width { return :pale }

  match motifs.ink_at(band.motif, band.place_of(spot)) {
    :line => :pale
    :ground => if band.outer >= picture_radius { none } else { band.colors[0] }
    :body => band.colors[1]
    :heart => band.colors[2]
    :behind => band.colors[3]
  }
}

fn Band.place_of(self, spot: Spot) -> Place {
  radius = spot.distance()
  repeat_angle = tau / F64(@repeats)

  // Angles start from the top, so that every picture stands upright.
  angle = F64(spot.x).atan2(F64(-spot.y))
  Place {
    side: ((angle + repeat_angle / 2.0).floor_mod(repeat_angle) - repeat_angle / 2.0) * radius,
    up: radius - @inner,
    half_width: repeat_angle / 2.0 * radius,
    height: @outer - @inner,
    inner: @inner,
  }
}
