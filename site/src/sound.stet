// The game's sounds, which are made up on the spot.
import browser
import icons { Icon }
import ./settings

// This is a port so that a test can hear what's played.
pub port Speaker {
  play(pitch: F64, seconds: F64, slide_to: F64, delay: F64)
}

pub fn ratchet(notch: Int) { note(500.0 + 25.0 * F64(notch), seconds: 0.04) }

pub fn zip(strength: Int) {
  note(180.0, seconds: 0.35, slide_to: 260.0 + 7.0 * F64(strength))
}

pub fn clamp() { note(240.0, seconds: 0.09, slide_to: 90.0) }

pub fn cheer() {
  for i, pitch in [523.25, 659.25, 783.99, 1046.5] {
    note(pitch, seconds: 0.5, delay: 0.15 + 0.11 * F64(i))
  }
}

fn note(pitch: F64, seconds: F64, slide_to: F64? = none, delay: F64 = 0.0) {
  if settings.has_sound { Speaker.play(pitch, seconds, slide_to else pitch, delay) }
}

// A browser allows sound only after a click or a key press, so this is made for the first note.
var audio: AudioContext? = none

// A reopened trip can end before any click. Its notes would be held back, and come out too late.
fn is_sound_allowed() -> Bool {
  window.supports("AudioContext")
    and (not window.supports("UserActivation") or window.navigator.user_activation.has_been_active)
}

pub data WebAudio {}

pub WebAudio is Speaker {
  fn play(self, pitch: F64, seconds: F64, slide_to: F64, delay: F64) {
    if sound.audio is none and is_sound_allowed() { sound.audio = AudioContext() }
    context = sound.audio else return
    start = context.current_time + delay
    tone = OscillatorNode(context, frequency: pitch, type: :triangle)
    tone.frequency.set_value_at_time(pitch, start)
    tone.frequency.exponential_ramp_to_value_at_time(slide_to, start + seconds)
    volume = GainNode(context)
    volume.gain.set_value_at_time(0.14, start)
    volume.gain.exponential_ramp_to_value_at_time(0.001, start + seconds)
    tone.connect(volume)
    volume.connect(context.destination)
    tone.start(start)
    tone.stop(start + seconds)
  }
}

pub view SoundButton() {
  <button
    class="ghost icon"
    aria-label={if settings.has_sound { "Turn sound off" } else { "Turn sound on" }}
    on.click={settings.set_sound(not settings.has_sound)}
  >
    <Icon name={if settings.has_sound { icons.volume_2 } else { icons.volume_x }}/>
  </button>
}
