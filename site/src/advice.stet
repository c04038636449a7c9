// What the page says about the brush.
import ./strokes
import ./sweep { Hand, Sweep }

pub table Advice | words: Str {
  wait           | "Let it glide for now."
  ready          | "About to turn inward. Hold to gather."
  lower          | "Heading in. Hold to gather."
  gathering      | "Gathering."
  spilling       | "Full, and spilling at the edges."
  arrived        | "At the center. Let go."
  turning        | "About to turn outward. Let go."
  scattering     | "Scattering. Let go."
  done           | "Every grain is in the heap."
}

// A person needs this many moments to read the advice, and then press or let go.
const moments_to_react = 20

// The warning is longer at the center, where a brush that's lifted late knocks sand out of a full
// ring. At 30, a quick player lifts too soon to finish in four rounds.
const moments_before_center = 27

spec fn heads_in(game: Sweep, after: Int) -> Bool {
  game.path.poses[(game.step + after) % game.path.poses.size].is_inward()
}

pub fn advice_for(game: Sweep, hand: Hand) -> Advice {
  spec is_done = hand != :lowering and game.tally.strays == 0
  spec is_coming = not heads_in(game, 0) and any after in 1..=20 { heads_in(game, after) }
  spec is_at_center = game.path.poses[game.step].at.is_in_ring()
  spec has_time = every after in 0..=(if is_at_center { 27 } else { 20 }) { heads_in(game, after) }

  // The page calls for the brush to be down from a third of a second before it turns inward, until
  // as long before it turns outward, or 27 steps at the center. So a player who takes a third
  // of a second misses no sand at the rim, and scatters none at the end of the stroke.
  claim (result is :ready | :lower | :gathering | :spilling)
    == ((is_coming or has_time) and not is_done)
  claim (result == :ready) == (is_coming and not is_done)
  claim (result == :done) == is_done

  if hand != :lowering and game.tally.strays == 0 { return :done }

  pose = game.pose()
  is_inward_soon = any after in 1..=moments_to_react { game.pose(after: after).is_inward() }
  if is_inward_soon and not pose.is_inward() { return :ready }

  warning = if pose.at.is_in_ring() { moments_before_center } else { moments_to_react }
  stays_inward = every after in 0..=warning { game.pose(after: after).is_inward() }
  prove stays_inward == has_time and pose.is_inward() == heads_in(game, 0)
  if hand != :lowering {
    return if stays_inward { :lower } else { :wait }
  }

  match strokes.stroke_of(pose, game.sand.load) {
    :scattering => :scattering
    _ if not stays_inward => if pose.at.is_in_ring() { :arrived } else { :turning }
    :spilling => :spilling
    :gathering => :gathering
  }
}
