// All the sand on the tray. Only this file can move a grain.
import ./grain { Color, Grain }
import ./luck { Luck }
import ./piles { cell_of, depth_at }
import ./tray { Spot }

pub type Sand {
  pub readonly grains: List<Grain>,
  // How many grains of each color the picture was made with.
  pub readonly laid: List<Int>,
  // How many grains are in each cell of the tray.
  pub readonly depths: List<Int>,
  turn: Int = 0,
}
  // The number of grains of each color never changes.
  claim @laid.size == Color.all.size
  claim every color: Color {
    @grains.count(grain => grain.color == color) == @laid[Int(color)]
  }
  claim @depths.size == piles.cell_count
  claim every cell in 0..piles.cell_count { @depths[cell] == depth_at(@grains, cell) }

pub fn Sand.new(take grains: List<Grain>) -> Sand {
  claim result.grains == old grains

  laid = Color.all.map(color => grains.count(grain => grain.color == color))
  Sand { depths: piles.depths_of(grains), laid, grains }
}

// Whether the other grains could push one from here to there: it's close by, and the pile that the
// grain leaves is much deeper than the one that it joins.
pub spec fn is_crowded_off(grains: [Grain], from: Spot, to: Spot) -> Bool {
  from.is_on_tray()
    and to.is_on_tray()
    and piles.is_beside(from, to)
    and depth_at(grains, cell_of(from)) > depth_at(grains, cell_of(to)) + piles.steepest_slope
}

// Lets a moment pass, and returns how many grains moved.
pub fn Sand.advance(edit self) -> Int {
  spec before = old @grains
  claim @laid == old @laid and @grains.size == before.size
  claim every i in 0..before.size { @grains[i].color == before[i].color }

  // A grain moves only when other grains push it.
  claim every i in 0..before.size {
    @grains[i].at == before[i].at or is_crowded_off(before, before[i].at, @grains[i].at)
  }

  var moved = 0
  for i, edit grain in @grains {
    if @depths[cell_of(grain.at)] <= piles.steepest_slope { continue }
    grain.at = piles.slide(grain.at, @depths, Luck(@turn, i)) else continue
    moved += 1
  }

  @depths = piles.depths_of(@grains)
  @turn += 1
  moved
}
