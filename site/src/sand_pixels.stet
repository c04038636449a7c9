// Paints the sand, grain by grain, into the pixels of a canvas. One pixel is one spot.
import ./grain { Color }
import ./luck
import ./palettes { Palette }
import ./piles { cells_across, margin }
import ./sand { Sand }

pub const width = 2 * margin

// Light comes in this many steps, and level sand is at the one that's `ordinary`.
pub const light_steps = 64
pub const ordinary = 40

// `pixels` is left clear wherever there's no sand.
pub fn paint(edit pixels: [u32], sand: Sand, palette: Palette) {
  shades = shades_of(palette)
  lights = lights_of(sand.depths)
  pixels.fill(0)
  for i, grain in sand.grains {
    // Each grain has a glint of its own, and borrows the light of a spot nearby, which hides the
    // edges of the cells.
    quirks = Int(luck.scrambled(0, u32.wrap(i)) & 127)
    (x, y) = (grain.at().x + margin, grain.at().y + margin)
    cell = ((y + (quirks & 3) - 1) >> 2) * cells_across + ((x + ((quirks >> 2) & 3) - 1) >> 2)
    shade = Int(grain.color) * light_steps + lights[cell] + (quirks >> 4) - 3

    at = y * width + x
    pixels[at] = shades[shade + 2]
    pixels[at - 1] = shades[shade + 1]
    pixels[at + 1] = shades[shade]
    pixels[at - width] = shades[shade + 1]
    pixels[at + width] = shades[shade - 1]
    pixels[at + width + 1] = shades[shade - 4]
  }
}

// The pixel for each color under each step of light.
pub fn shades_of(palette: Palette) -> List<u32> {
  Color.all.flat_map(color => {
    pigment = palettes.pigment(palette, color)
    List.filled_by(light_steps, step => pigment.lit(1.0 + F64(step - ordinary) * 0.02))
  })
}

// The step of light for each cell. The lamp is at the top left, so it lights slopes that face
// there.
fn lights_of(depths: [u32]) -> List<u8> {
  var lights = List.filled(piles.cell_count, u8(ordinary))
  for cell in 2 * cells_across + 2..piles.cell_count - 2 * cells_across - 2 {
    if depths[cell] == 0 { continue }
    rise = corner_depth(depths, cell, 1) - corner_depth(depths, cell, -1)
    lights[cell] = u8(ordinary + (rise / if rise > 0 { 7 } else { 5 }).clamp(-22, 12))
  }

  lights
}

// The sand in four cells toward the bottom right of this one, or toward its top left.
fn corner_depth(depths: [u32], cell: Int, way: Int) -> Int {
  (across, down) = (way, way * cells_across)
  depths[cell + across]
    + depths[cell + down]
    + depths[cell + across + down]
    + depths[cell + 2 * across + 2 * down]
}
