// The game's sounds, which are all made on the spot from sliding tones.
import browser
import storage
import ../rules/ground { Cell }
import ./playback { Cue }

pub live is_muted = storage.slot("muted", false)

// A browser allows sound only after a click or a key press, so this is made for the first throw.
var audio: AudioContext? = none

pub fn toggle() { @is_muted.set(not @is_muted.value) }

pub fn whoosh() { tone(260.0, 780.0, seconds: 0.25, volume: 0.12) }

// The harder the rock, the deeper it bubbles.
table bubble_pitch(rock: Cell) -> F64 {
  :iron => 150.0
  :clay => 330.0
  else  => 700.0
}

pub fn bubble(rock: Cell) {
  pitch = bubble_pitch(rock) * (0.8 + F64(Random.below(50)) / 100.0)
  tone(pitch, pitch * 1.9, seconds: 0.09, volume: 0.05)
}

// Each treasure has its own note of a major chord, so any haul is in tune.
const chord: List<F64> = [523.25, 659.25, 783.99, 1046.5, 1318.5]

pub fn play(cue: Cue) {
  match cue {
    :drop_gone => tone(900.0, 1800.0, seconds: 0.12, volume: 0.08)
    :lost(_) => tone(300.0, 55.0, seconds: 0.6, volume: 0.2)
    :recovered(index) =>
      tone(chord[index % chord.size], chord[index % chord.size], seconds: 1.4, volume: 0.14)
    :over => {}
  }
}

fn tone(from_hertz: F64, to_hertz: F64, seconds: F64 = 0.1, volume: F64 = 0.1) {
  if @is_muted.value { return }
  if @audio is none and window.supports("AudioContext") { @audio = AudioContext() }
  context = @audio else return
  now = context.current_time

  wave = OscillatorNode(context, type: :sine)
  wave.frequency.set_value_at_time(from_hertz, now)
  wave.frequency.exponential_ramp_to_value_at_time(to_hertz, now + seconds)

  envelope = GainNode(context)
  envelope.gain.set_value_at_time(0.0001, now)
  envelope.gain.exponential_ramp_to_value_at_time(volume, now + 0.01)
  envelope.gain.exponential_ramp_to_value_at_time(0.0001, now + seconds)

  wave.connect(envelope)
  envelope.connect(context.destination)
  wave.start(now)
  wave.stop(now + seconds)
}
