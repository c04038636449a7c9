// What the page says about the brush.
import ./strokes
import ./sweep { Hand, Sweep }

pub table Advice | words: Str {
  wait           | "Let it glide for now."
  lower          | "Heading in. Hold to gather."
  gathering      | "Gathering."
  spilling       | "Full, and spilling at the edges."
  arrived        | "At the center. Let go."
  turning        | "About to turn outward. Let go."
  scattering     | "Scattering. Let go."
  done           | "Every grain is in the heap."
}

// A person needs this many moments to read the advice and let go.
const moments_to_let_go = 20

pub fn advice_for(game: Sweep, hand: Hand) -> Advice {
  spec poses = game.path.poses
  spec has_time = every after in 0..=20 { poses[(game.step + after) % poses.size].is_inward() }

  // The page calls for the brush to be down just while it will head inward for another third of a
  // second, so a player who takes that long to let go scatters nothing.
  claim (result is :lower | :gathering | :spilling)
    == (has_time and (hand == :lowering or game.tally.strays != 0))

  pose = game.pose()
  stays_inward = every after in 0..=moments_to_let_go { game.pose(after: after).is_inward() }
  if hand != :lowering {
    if game.tally.strays == 0 { return :done }
    return if stays_inward { :lower } else { :wait }
  }

  match strokes.stroke_of(pose, game.sand.load) {
    :scattering => :scattering
    _ if not stays_inward => if pose.at.is_in_ring() { :arrived } else { :turning }
    :spilling => :spilling
    :gathering => :gathering
  }
}
