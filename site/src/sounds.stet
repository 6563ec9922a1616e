// The thud of earth, the knock of wood and the ring of steel.
import browser
import storage
import ./rules/body { Knock, Material }

live muted = storage.slot("muted", false)
pub live is_muted = @muted.value

// A browser allows sound only after a click or a key press, so this is made for the first throw.
var audio: AudioContext? = none

pub fn toggle() { @muted.set(not @is_muted) }

pub fn wake() {
  if @audio is none and window.supports("AudioContext") { @audio = AudioContext() }
}

// The pitches that a material rings at, and for how many seconds.
table voice(material: Material) -> (List<F64>, F64) {
  :earth => ([62.0, 97.0, 151.0, 233.0], 0.16)
  :wood  => ([410.0, 690.0, 1130.0], 0.07)
  :steel => ([2140.0, 3370.0, 4810.0, 6230.0], 0.2)
}

pub fn play(knock: Knock) {
  if @is_muted { return }
  context = @audio else return
  (pitches, seconds) = voice(knock.material)
  loudness = (knock.speed / 6.0).clamp(0.05, 1.0)
    * if knock.material == :earth { 0.2 } else { 0.09 }

  now = context.current_time
  volume = GainNode(context)
  volume.gain.set_value_at_time(loudness, now)
  volume.gain.exponential_ramp_to_value_at_time(0.0005, now + seconds)
  volume.connect(context.destination)
  for pitch in pitches {
    tone = OscillatorNode(context, frequency: pitch)
    tone.connect(volume)
    tone.start(now)
    tone.stop(now + seconds)
  }
}
