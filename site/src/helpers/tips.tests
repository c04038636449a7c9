// Finds the tips of a picture's rim among its grains.
import math { tau }
import ../tray { Spot }

// How far round the rim a spot is, clockwise from the top.
pub fn way_round(spot: Spot) -> F64 { F64(spot.x).atan2(F64(-spot.y)).floor_mod(tau) * 350.0 }

// The clumps of sand beyond 348 spots that have bare tray between them, clockwise from the top.
pub fn tips_of(spots: [Spot]) -> List<List<Spot>> {
  outer = spots.filter(spot => spot.distance() > 348.0).sorted_by(way_round)
  var tips = List<List<Spot>>()
  for i, spot in outer {
    if i == 0 or way_round(spot) - way_round(outer[i - 1]) > 6.0 { tips.push([]) }
    tips[tips.size - 1].push(spot)
  }

  // The sorting cut the top one in two.
  left_half = tips.pop() else panic("the rim has sand")
  tips[0].append(left_half)
  tips
}
