// What she hears through her suit: thumps, the countdown and a Geiger counter.
import browser
import storage
import ./rules/logbook { Event }
import ./rules/ticks
import ./rules/walk { Walk }

live setting = storage.slot("sound", true)
pub live is_on = @setting.value

// A browser allows sound only after a click or a key press, so this is made for the first note.
var audio: AudioContext? = none

pub fn toggle() { @setting.set(not @is_on) }

pub fn play_event(event: Event) {
  match event {
    :kicked(_, _, _) => note(170.0, 0.3, slide_to: 45.0, volume: 0.4)
    :caught(_) => note(260.0, 0.12, slide_to: 120.0, volume: 0.25)
    :burst_began(_) => note(70.0, 2.5, slide_to: 160.0, volume: 0.3)
    :repaired(_) => tune([659.0, 988.0])
    :ended(:home) => tune([523.0, 659.0, 784.0, 1047.0])
    :ended(_) => tune([330.0, 262.0, 196.0])
  }
}

pub fn play_tick(walk: Walk) {
  if walk.exposure() > 0 and Random.below(3) == 0 { note(2600.0, 0.012) }
  if walk.outlook() is :coming(burst) {
    left = burst.start - walk.tick()
    if left <= 3 * ticks.per_second and left % ticks.per_second == 0 { note(880.0, 0.15) }
  }
}

fn tune(pitches: [F64]) {
  for i, pitch in pitches { note(pitch, 0.6, delay: 0.13 * F64(i)) }
}

fn note(pitch: F64, seconds: F64, slide_to: F64? = none, volume: F64 = 0.1, delay: F64 = 0.0) {
  if not @is_on { return }
  if @audio is none and window.supports("AudioContext") { @audio = AudioContext() }
  context = @audio else return
  start = context.current_time + delay
  tone = OscillatorNode(context, type: :triangle)
  tone.frequency.set_value_at_time(pitch, start)
  tone.frequency.exponential_ramp_to_value_at_time(slide_to else pitch, start + seconds)
  fade = GainNode(context)
  fade.gain.set_value_at_time(volume, start)
  fade.gain.exponential_ramp_to_value_at_time(0.001, start + seconds)
  tone.connect(fade)
  fade.connect(context.destination)
  tone.start(start)
  tone.stop(start + seconds)
}
