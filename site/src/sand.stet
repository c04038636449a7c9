// All the sand on the tray. Only this file can move a grain.
import ./brush { Pose }
import ./grain { Color, Grain }
import ./load { cells_add_up, load_on }
import ./luck { Luck }
import ./piles { cell_of, depth_at }
import ./strokes
import ./tray { Spot }

pub type Sand {
  pub readonly grains: List<Grain>,
  // How many grains of each color the picture was made with.
  pub readonly laid: List<Int>,
  // How many grains are in each cell of the tray.
  pub readonly depths: List<u32>,
  // How many grains the brush had in front of it at the latest moment.
  pub readonly load: Int = 0,
  // How many moments the sand has been through, which decides its luck in the next.
  pub readonly turn: u32,
}
  // The number of grains of each color never changes.
  claim @laid.size == Color.all.size
  claim every color: Color {
    @grains.count(grain => grain.color == color) == @laid[Int(color)]
  }
  claim @depths.size == piles.cell_count
  claim every cell in 0..piles.cell_count { @depths[cell] == depth_at(@grains, cell) }

pub fn Sand.new(take grains: List<Grain>, turn: u32 = 0) -> Sand {
  claim result.grains == old grains and result.turn == turn

  laid = Color.all.map(color => grains.count(grain => grain.color == color))
  Sand { depths: piles.depths_of(grains), laid, grains, turn }
}

// Whether the other grains could push one from here to there: it's close by, and the pile that the
// grain leaves is much deeper than the one that it joins.
pub spec fn is_crowded_off(grains: [Grain], from: Spot, to: Spot) -> Bool {
  from.is_on_tray()
    and to.is_on_tray()
    and piles.is_beside(from, to)
    and depth_at(grains, cell_of(from)) > depth_at(grains, cell_of(to)) + piles.steepest_slope
}

// Whether the brush could push a grain from here to there: it's lowered, and it touches the grain.
pub spec fn is_brushed(lowered: Pose?, load: Int, from: Spot, to: Spot) -> Bool {
  lowered is some(pose) and pose.touches(from) and strokes.may_push(pose, load, from, to)
}

// Lets a moment pass, with the brush lowered somewhere or else lifted. It returns how many grains
// were pushed.
pub fn Sand.advance(edit self, lowered: Pose?) -> Int {
  spec before = old @grains
  claim @laid == old @laid and @grains.size == before.size
  claim every i in 0..before.size { @grains[i].color == before[i].color }

  // The load is a true count of the sand that the brush found in front of it.
  claim @load == if lowered is some(pose) { load_on(pose, before) } else { 0 }

  // The count is 0 only if nothing has moved.
  claim if result == 0 { @grains == before }

  // A grain moves only when the brush or other grains push it.
  claim every i in 0..before.size {
    @grains[i].at() == before[i].at()
      or is_brushed(lowered, @load, before[i].at(), @grains[i].at())
      or is_crowded_off(before, before[i].at(), @grains[i].at())
  }

  @load = if lowered is some(pose) { strokes.load_of(pose, @depths) } else { 0 }
  proof if lowered is some(pose) { cells_add_up(pose, before, @depths, piles.cell_count) }

  var pushed = 0
  for i, edit grain in @grains {
    // The grains before this one have had their turn, and the rest are as they were.
    invariant every later in i..before.size { @grains[later] == before[later] }

    // Each of those that moved was pushed. The prover can find this itself, but far more slowly.
    invariant every done in 0..i {
      @grains[done].at() == before[done].at()
        or is_brushed(lowered, @load, before[done].at(), @grains[done].at())
        or is_crowded_off(before, before[done].at(), @grains[done].at())
    }

    from = grain.at()
    depth = @depths[cell_of(from)]
    if lowered is some(pose) and pose.touches(from) {
      grain.move_to(strokes.push(pose, @load, from, depth, Luck(@turn, i)) else continue)
      pushed += 1
    } else if depth > piles.steepest_slope {
      grain.move_to(piles.slide(from, @depths, Luck(@turn, i)) else continue)
      pushed += 1
    }
  }

  @depths = piles.depths_of(@grains)
  @turn +%= 1
  pushed
}
