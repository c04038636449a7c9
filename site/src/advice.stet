// What the page says about the brush.
import ./strokes
import ./sweep { Hand, Sweep }
import ./turns { heads_in, is_inward_at, is_turn_coming }

pub table Advice | words: Str {
  wait           | "Let it glide for now."
  ready          | "About to turn inward. Hold to gather."
  lower          | "Heading in. Hold to gather."
  gathering      | "Gathering."
  spilling       | "Full, and spilling at the edges."
  arrived        | "At the center. Let go."
  turning        | "About to turn outward. Let go."
  scattering     | "Scattering. Let go."
  done           | "Every grain is in the heap."
}

// The advice changes this many steps before a turn. At a step a moment, that's the third of a
// second that a person needs to read it, and then press or let go.
const warning_steps = 20

// The warning is longer at the center, where a brush that's lifted late knocks sand out of a full
// ring. At 30, a quick player lifts too soon to finish in four rounds.
const warning_steps_at_center = 27

pub fn advice_for(game: Sweep, hand: Hand) -> Advice {
  spec is_done = hand != :lowering and game.tally.strays == 0
  spec is_coming = is_turn_coming(game.path, game.step)
  spec is_at_center = game.path.poses[game.step].at.is_in_ring()
  spec has_time = every after in 0..=(if is_at_center { 27 } else { 20 }) {
    heads_in(game.path, game.step + after)
  }

  // The page calls for the brush to be down from a third of a second before it turns inward, until
  // as long before it turns outward, or 27 steps at the center. So a player who takes a third
  // of a second misses no sand at the rim, and scatters none at the end of the stroke.
  claim (result is :ready | :lower | :gathering | :spilling)
    == ((is_coming or has_time) and not is_done)
  claim (result == :ready) == (is_coming and not is_done)
  claim (result == :done) == is_done

  if hand != :lowering and game.tally.strays == 0 { return :done }

  pose = game.pose()
  is_inward_soon = any after in 1..=warning_steps { is_inward_at(game.path, game.step + after) }
  if is_inward_soon and not pose.is_inward() { return :ready }

  warning = if pose.at.is_in_ring() { warning_steps_at_center } else { warning_steps }
  stays_inward = every after in 0..=warning { is_inward_at(game.path, game.step + after) }
  prove stays_inward == has_time and pose.is_inward() == heads_in(game.path, game.step)
  if hand != :lowering {
    return if stays_inward { :lower } else { :wait }
  }

  match strokes.stroke_of(pose, game.sand.load) {
    :scattering => :scattering
    _ if not stays_inward => if pose.at.is_in_ring() { :arrived } else { :turning }
    :spilling => :spilling
    :gathering => :gathering
  }
}
