// A game: the sand, and the brush on its way round. It has no clock, and never ends by itself.
import json { Json }
import ./brush { Pose }
import ./grain { Grain }
import ./load { load_on }
import ./path { Path }
import ./piles { cell_of, depth_at }
import ./sand { Sand, is_brushed, is_crowded_off }
import ./tally { Tally }
import ./tray { Spot }
import ./turns { is_near_turn, is_turn_coming }

// What the player is doing with the brush. It can be hurried only while it's lifted.
pub type Hand = lifting | lowering | hurrying

// Once no grain has moved for this many moments, the sand is left alone until it's brushed again.
const moments_to_settle = 12

pub type Sweep {
  pub readonly sand: Sand,
  pub readonly tally: Tally,
  pub readonly path: Path,
  pub readonly step: Int = 0,
  pub readonly hand: Hand = :lifting,
  // How many times the brush has been lowered.
  pub readonly strokes: Int = 0,
  // This goes up whenever any sand has moved, which tells the page to paint it again.
  pub readonly changes: Int = 0,
  calm_moments: Int = 0,
}
  claim 0 <= @step < @path.poses.size
  claim @tally.is_of(@sand.grains)
  // These hold of every way to change a sweep, including any that's added later. The path stays,
  // and so do the grains, each in its own color.
  claim every method {
    identical(@path, old @path)
      and @sand.laid == old @sand.laid
      and @sand.grains.size == old @sand.grains.size
      and every i, grain in old @sand.grains { @sand.grains[i].color == grain.color }
  }
  // A grain moves only when the lowered brush or other grains push it.
  claim every method {
    every i, grain in old @sand.grains {
      @sand.grains[i].at() == grain.at()
        or is_brushed(@lowered(), @sand.load, grain.at(), @sand.grains[i].at())
        or is_crowded_off(old @sand.grains, grain.at(), @sand.grains[i].at())
    }
  }
  // The page is told of every move, so it never goes on showing sand that has gone.
  claim every method { @changes > old @changes or @sand.grains == old @sand.grains }

pub fn Sweep.new(take sand: Sand, take path: Path) -> Sweep {
  claim identical(result.sand, sand) and identical(result.path, path)
  claim result.step == 0 and result.hand == :lifting and result.strokes == 0

  Sweep { tally: Tally(sand.grains), sand, path }
}

// All that a sweep needs to go on, besides its grains and its path.
pub data Progress { step: Int, strokes: Int, turn: u32, calm_moments: Int }
Progress is Json

pub fn Sweep.progress(self) -> Progress {
  Progress { step: @step, strokes: @strokes, turn: @sand.turn, calm_moments: @calm_moments }
}

// Takes a sweep up again, with the brush lifted. It's none if no begun sweep could be like that.
pub fn Sweep.resumed(take grains: List<Grain>, take path: Path, progress: Progress) -> Sweep? {
  claim (result is not none) == (0 <= progress.step < old path.poses.size and progress.strokes > 0)
  claim if result is some(game) {
    game.sand.grains == old grains
      and identical(game.path, old path)
      and game.progress() == progress
      and game.hand == :lifting
  }

  Progress { step, strokes, turn, calm_moments } = progress
  if not (0 <= step < path.poses.size and strokes > 0) { return none }
  Sweep { tally: Tally(grains), sand: Sand(grains, turn: turn), path, step, strokes, calm_moments }
}

// Nothing that decides how a sweep goes on is left out of its progress. `changes` is only for the
// painter, and the sand's load is counted afresh at every moment.
pub proof fn resuming_forgets_nothing(game: Sweep) {
  require game.strokes > 0
  claim if Sweep.resumed(game.sand.grains, game.path, game.progress()) returns resumed {
    resumed is some(again)
      and again.sand.grains == game.sand.grains
      and again.sand.turn == game.sand.turn
      and again == Sweep { ..game, sand: again.sand, hand: :lifting, changes: 0 }
  }
}

// Where the brush will be after this many more steps.
pub fn Sweep.pose(self, after: Size = 0) -> Pose { @path.poses[(@step + after) % @path.poses.size] }

// How many steps the brush would take in the next moment.
pub fn Sweep.steps(self, hand: Hand) -> Size {
  claim result == if hand == :hurrying and not is_near_turn(@path, @step) { 4 } else { 1 }
  claim every skipped in 1..result { not is_turn_coming(@path, @step + skipped) }

  if hand == :hurrying { turns.hurried_pace(@path, @step) } else { 1 }
}

// A lone grain is easy to miss, so the page points out the strays once there are this few.
const most_pointed_out = 150

pub fn Sweep.last_strays(self) -> List<Spot> {
  spec strays = @sand.grains.filter(grain => not grain.at().is_in_ring())
  claim result == if strays.size <= 150 { strays.map(grain => grain.at()) } else { [] }

  if @tally.strays > most_pointed_out { return [] }
  @sand.grains.filter_map(grain => if grain.at().is_in_ring() { none } else { grain.at() })
}

// Where the brush is on the sand, unless it's lifted.
fn Sweep.lowered(self) -> Pose? {
  claim result == if @hand == :lowering { some(@path.poses[@step]) } else { none }

  if @hand == :lowering { @pose() } else { none }
}

// Lets a moment pass.
pub fn Sweep.advance(edit self, hand: Hand) {
  spec before = old @sand.grains
  claim @hand == hand

  // The brush takes its steps, and goes round for ever.
  claim @step == (old @step + (old self).steps(hand)) % @path.poses.size

  // It never skips a step of the warning before an inward turn, which so lasts its 20 moments.
  claim every skipped in 1..(@step - old @step).floor_mod(@path.poses.size) {
    not is_turn_coming(@path, old @step + skipped)
  }

  // Each lowering is one stroke, however long it's held, and nothing else is.
  claim @strokes == old @strokes + Int(hand == :lowering and old @hand != :lowering)

  // The load that a push is judged by is the sand that lay in front of the brush.
  claim if @lowered() is some(pose) { @sand.load == load_on(pose, before) }

  // Waiting costs nothing: under a lifted brush, sand that isn't piled up stays where it is.
  claim every i in 0..before.size {
    if hand != :lowering and depth_at(before, cell_of(before[i].at())) <= piles.steepest_slope {
      @sand.grains[i].at() == before[i].at()
    }
  }

  if hand == :lowering and @hand != :lowering { @strokes += 1 }
  if hand == :lowering { @calm_moments = 0 }
  @hand = hand
  @step = (@step + @steps(hand)) % @path.poses.size
  if @calm_moments >= moments_to_settle { return }

  if @sand.advance(@lowered()) == 0 {
    @calm_moments += 1
  } else {
    @calm_moments = 0
    @changes += 1
    @tally = Tally(@sand.grains)
  }
}
