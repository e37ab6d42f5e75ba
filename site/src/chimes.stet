// The bell, and a run of notes for each ring that closes.
import browser
import storage
import ./rules/playback { Frame }
import ./rules/seats { all_seats }

const bell_partials = [392.0, 784.0, 940.0, 1568.0]
const pentatonic = [523.25, 659.25, 783.99, 880.0, 1046.5, 1318.5]

live muting = storage.slot("muted", false)
pub live is_muted = @muting.value

// A browser allows sound only after a press, so this is made for the first note.
var audio: AudioContext? = none

pub fn toggle() { @muting.set(not @is_muted) }

// The more apprentices are in rings, the higher the run climbs.
pub fn accompany(frame: Frame) {
  if frame.turn == 0 and frame.beat == :hands_go_up {
    for frequency in bell_partials { strike(frequency, 0.0) }
  } else if frame.beat == :rings_glow {
    for note in 0..all_seats.count(seat => frame.is_glowing(seat)) {
      strike(pentatonic[note], 0.09 * F64(note))
    }
  }
}

fn strike(frequency: F64, delay_seconds: F64) {
  if @is_muted { return }
  if @audio is none and window.supports("AudioContext") { @audio = AudioContext() }
  context = @audio else return

  start = context.current_time + delay_seconds
  tone = OscillatorNode(context, frequency: frequency)
  volume = GainNode(context, gain: 0.0)
  volume.gain.set_value_at_time(0.05, start)
  volume.gain.exponential_ramp_to_value_at_time(0.0005, start + 1.2)
  tone.connect(volume)
  volume.connect(context.destination)
  tone.start(start)
  tone.stop(start + 1.2)
}
