// Plays each cue as a few plain tones.
import browser
import ./cues { Cue }

pub var is_on = true

// A browser allows sound only after a click or a key press, so this is made at the first of those.
var audio: AudioContext? = none

pub fn wake() {
  if @audio is none and window.supports("AudioContext") { @audio = AudioContext() }
}

pub fn toggle() { @is_on = not @is_on }

pub fn play(cue: Cue) {
  if not @is_on { return }
  variety = 1.0 + F64(Random.below(60)) / 100
  match cue {
    :plop => tone(170 * variety, 0.1, 0.18, slide: 1.9)
    :pop => tone(700 * variety, 0.025, 0.06, slide: 2)
    :thud(force) => tone(130, min(0.08 + F64(force) / 1000, 0.45), 0.25, slide: 0.35)
    :bell => tone(1760, 0.12, 1.6)
    :trolley_bell => for delay in [0.0, 0.14, 0.28] { tone(2350, 0.12, 0.35, delay: delay) }
    :applause(stars) if stars < 4 => tone(260, 0.15, 1.4, slide: 0.5)
    :applause(stars) => for k, pitch in [
      392.0, 440.0, 523.3, 587.3, 659.3, 784.0, 880.0, 987.8, 1046.5,
    ] {
      if k < stars { tone(pitch, 0.08, 0.7, delay: F64(k) * 0.09) }
    }
  }
}

// `slide` is how many times higher the pitch ends than it starts.
fn tone(pitch: F64, loudness: F64, seconds: F64, slide: F64 = 1, delay: F64 = 0) {
  context = @audio else return
  start = context.current_time + delay
  (voice, volume) = (OscillatorNode(context, type: :sine), GainNode(context))
  voice.frequency.set_value_at_time(pitch, start)
  voice.frequency.exponential_ramp_to_value_at_time(pitch * slide, start + seconds)
  volume.gain.set_value_at_time(loudness, start)
  volume.gain.exponential_ramp_to_value_at_time(0.001, start + seconds)
  voice.connect(volume)
  volume.connect(context.destination)
  voice.start(start)
  voice.stop(start + seconds)
}
