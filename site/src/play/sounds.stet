// Every sound is a tone or two, made on the spot.
import browser
import storage
import ./beats { Beat }

live muted = storage.slot("noodles-muted", false)
pub live is_muted = @muted.value

// A browser allows sound only after a click or a key press, so this is made for the first tone.
var audio: AudioContext? = none

pub fn toggle() { @muted.set(not @is_muted) }

// A tone that glides between two pitches, which are in hertz.
fn glide(from: F64, to: F64, seconds: F64, after: F64 = 0.0, volume: F64 = 0.16) {
  if @is_muted or not window.supports("AudioContext") { return }
  if @audio is none { @audio = AudioContext() }
  context = @audio else return
  start = context.current_time + after
  tone = OscillatorNode(context, type: :triangle)
  tone.frequency.set_value_at_time(from, start)
  tone.frequency.exponential_ramp_to_value_at_time(to, start + seconds)
  loudness = GainNode(context)
  loudness.gain.set_value_at_time(0.0, start)
  loudness.gain.linear_ramp_to_value_at_time(volume, start + 0.005)
  loudness.gain.exponential_ramp_to_value_at_time(0.002, start + seconds)
  tone.connect(loudness)
  loudness.connect(context.destination)
  tone.start(start)
  tone.stop(start + seconds)
}

pub fn tick() { glide(900.0, 500.0, 0.04, volume: 0.08) }

pub fn fanfare() {
  for i, pitch in [523.25, 659.25, 783.99, 1046.5] { glide(pitch, pitch, 0.5, after: 0.1 * F64(i)) }
}

// A run of little gulps that climb, and a pop as the meatball goes in.
fn slurp(seconds: F64) {
  gulps = 12
  for i in 0..gulps {
    along = F64(i) / F64(gulps)
    pitch = 200.0 + 600.0 * along * along
    glide(pitch, pitch * 1.9, 0.12, after: seconds * along, volume: 0.1)
  }

  glide(950.0, 180.0, 0.12, after: seconds, volume: 0.25)
}

pub fn accompany(beat: Beat) {
  if beat.is_rewinding { return }
  match beat.act {
    :spin(_, _, _) => {}
    :slurp => slurp(beat.seconds)
    :slide => glide(170.0, 70.0, 0.18, after: beat.seconds * 0.85, volume: 0.25)
    :kiss => {
      glide(700.0, 2000.0, 0.09, after: beat.seconds * 0.33)
      glide(440.0, 415.0, 0.25, after: beat.seconds * 0.5)
      glide(349.0, 311.0, 0.45, after: beat.seconds * 0.65)
    }
  }
}
