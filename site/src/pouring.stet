// The heap on its way into the stream.
import ./grain { Color, Grain }
import ./tally { heaped_in }

// The bowl is still for a little while, and then takes this long to empty.
const pause_seconds = 1.5
const pour_seconds = 10.0

// `drops` has the color of each grain of the heap, in the order that they fall.
pub type Pouring {
  pub readonly drops: List<Color>,
  pub readonly seconds: F64 = 0.0,
  counts: List<Int>,
}
  // Each color's ribbon is as wide as its true share.
  claim @counts.size == Color.all.size
  claim every color: Color { @counts[Int(color)] == @drops.count(drop => drop == color) }
  claim every method { @drops == old @drops }

pub fn Pouring.new(grains: [Grain]) -> Pouring {
  // The stream gets just what's in the heap: every grain of each color, and no stray.
  claim every color: Color {
    result.drops.count(drop => drop == color) == heaped_in(grains, color)
  }

  drops = grains.filter(grain => grain.at().is_in_ring()).map(grain => grain.color)
  Pouring { counts: Color.all.map(color => drops.count(drop => drop == color)), drops }
}

// The share of the heap that has this color.
pub fn Pouring.share_of(self, color: Color) -> F64 {
  F64(@counts[Int(color)]) / F64(max(@drops.size, 1))
}

pub fn Pouring.advance(edit self, seconds: F64) { @seconds += seconds }

// How long ago this share of the heap had left the bowl. It's negative until then.
pub fn Pouring.age_at(self, share: F64) -> F64 { @seconds - pause_seconds - share * pour_seconds }

// The share of the heap that has left the bowl.
pub fn Pouring.progress(self) -> F64 { (@age_at(0.0) / pour_seconds).clamp(0.0, 1.0) }

// How many grains have left the bowl.
pub fn Pouring.fallen(self) -> Int {
  (@progress() * F64(@drops.size)).to_int_clamped(0, @drops.size)
}
