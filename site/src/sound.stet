// The hiss of the brush, the water, and a bell. All of it is made here, from noise and sine waves.
import browser
import icons { Icon }
import storage
import ./holds
import ./luck { Luck }
import ./session
import ./strokes { capacity }

type Voices { context: AudioContext, volume: GainNode, brush: GainNode, water: GainNode }

var voices: Voices? = none
live setting = storage.slot("sound", true)
live is_on = @setting.value
live is_all_gathered = session.game.tally.strays == 0
live is_pouring = session.pouring is not none

pub view Switch() {
  <button
    class="ghost icon"
    aria-label="Sound"
    aria-pressed={@is_on}
    on.click={@setting.set(not @is_on)}
  >
    <Icon name={if @is_on { icons.volume_2 } else { icons.volume_x }}/>
  </button>
}

// A browser allows sound only from a key, a click or a finger's lifting, so the page calls this at
// each.
pub action wake() {
  overlap if running

  if @voices is none and window.supports("AudioContext") { @voices = make_voices() }
  context = @voices?.context else return

  // If the browser refuses, the game is silent until the next press.
  if context.state != :running {
    await context.resume() catch _ {}
  }
}

fn make_voices() -> Voices {
  context = AudioContext()
  volume = GainNode(context, gain: 0)
  volume.connect(context.destination)

  samples = List.filled_by(96000, i => F32(Luck(0, i).first * 2.0 - 1.0))
  noise = AudioBuffer(length: samples.size, sample_rate: 48000)
  noise.copy_to_channel(Float32Array(samples), 0)
  brush = filtered(context, noise, 4200.0, volume)
  Voices { water: filtered(context, noise, 520.0, volume), context, volume, brush }
}

// Endless noise round one pitch, which is silent until its gain is raised.
fn filtered(context: AudioContext, noise: AudioBuffer, pitch: F64, output: GainNode) -> GainNode {
  source = AudioBufferSourceNode(context, buffer: noise, loop_value: true)
  filter = BiquadFilterNode(context, type: :bandpass, frequency: pitch, q: 0.7)
  gain = GainNode(context, gain: 0)
  source.connect(filter)
  filter.connect(gain)
  gain.connect(output)
  source.start()
  gain
}

task follow_the_game {
  run while @voices is not none

  playing = @voices else return
  loop {
    steer(playing.context, playing.volume, if @is_on { 1.0 } else { 0.0 })
    steer(playing.context, playing.brush, brush_level())
    steer(playing.context, playing.water, water_level())
    _ = await Window.next_frame()
  }
}

// The sound dies away unless this is called again, as when the tab is hidden and gets no frames.
fn steer(context: AudioContext, node: GainNode, level: F64) {
  now = context.current_time
  node.gain.cancel_scheduled_values(now)
  node.gain.set_target_at_time(level, now, 0.05)
  node.gain.set_target_at_time(0, now + 0.3, 0.1)
}

fn brush_level() -> F64 {
  if @is_pouring or holds.hand != :lowering { return 0.0 }
  0.012 + 0.06 * min(F64(session.game.sand.load) / F64(capacity), 1.0).sqrt()
}

fn water_level() -> F64 {
  seconds = session.pouring?.seconds else return 0.0
  min(seconds / 2.0, 1.0) * (0.11 + 0.02 * (seconds * 1.7).sin() + 0.015 * (seconds * 4.3).sin())
}

task ring_at_the_end {
  run while @is_all_gathered or @is_pouring
  restart on @is_pouring

  playing = @voices else return
  pitch = if @is_pouring { 196.0 } else { 294.0 }

  // A metal bowl's overtones aren't whole multiples, and its lowest two beat against each other.
  for (ratio, level) in [(1.0, 0.08), (1.006, 0.05), (2.76, 0.035), (5.2, 0.012)] {
    ring(playing, pitch * ratio, level, 8.0 / ratio.sqrt())
  }
}

fn ring(playing: Voices, pitch: F64, level: F64, seconds: F64) {
  now = playing.context.current_time
  (tone, gain) = (OscillatorNode(playing.context, frequency: pitch), GainNode(playing.context))
  gain.gain.set_value_at_time(0, now)
  gain.gain.linear_ramp_to_value_at_time(level, now + 0.02)
  gain.gain.exponential_ramp_to_value_at_time(0.0001, now + seconds)
  tone.connect(gain)
  gain.connect(playing.volume)
  tone.start(now)
  tone.stop(now + seconds)
}
