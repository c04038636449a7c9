// How much sand is in the heap, and how much is astray.
import ./grain { Color, Grain }

// `heaped` has a count for each color.
pub data Tally { heaped: List<Int>, strays: Int }

pub spec fn Tally.is_of(self, grains: [Grain]) -> Bool {
  @strays == grains.count(grain => not grain.at().is_in_ring())
    and @heaped.size == Color.all.size
    and every color: Color { @heaped[Int(color)] == heaped_in(grains, color) }
}

pub spec fn heaped_in(grains: [Grain], color: Color) -> Int {
  grains.count(grain => grain.color == color and grain.at().is_in_ring())
}

pub fn Tally.new(grains: [Grain]) -> Tally {
  claim result.is_of(grains)

  var heaped = List.filled(Color.all.size, 0), strays = 0
  for grain in grains {
    if grain.at().is_in_ring() { heaped[Int(grain.color)] += 1 } else { strays += 1 }
  }

  Tally { heaped, strays }
}
