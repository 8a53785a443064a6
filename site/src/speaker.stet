// Plays the run's sounds, and has the button that silences them.
import browser
import icons { Icon }
import storage
import ./tune { Sound }

// A browser allows sound only after a click or a key press, so this is made then.
var audio: AudioContext? = none
live is_on = storage.slot("sound", true, shows_notice: false)

pub fn wake() {
  if @audio is none and window.supports("AudioContext") { @audio = AudioContext() }
}

pub fn play(sound: Sound) {
  if not @is_on.value { return }
  context = @audio else return
  match sound {
    :clack => ring(context, 1250.0, 0.06, 0.05, bend: 0.7)
    :slap => ring(context, 170.0, 0.4, 0.13, bend: 0.3)
    :pluck(pitch, is_ringing) => {
      seconds = if is_ringing { 1.8 } else { 0.25 }
      for harmonic in [1.0, 2.0, 3.0, 4.0] {
        ring(context, pitch * harmonic, 0.16 / harmonic.pow(1.4), seconds / harmonic.sqrt())
      }
    }
    :gong => {
      for pitch in [98.0, 149.0, 213.0, 287.0, 412.0] { ring(context, pitch, 0.1, 4.0, bend: 0.96) }
    }
  }
}

// A pure tone that's struck and dies away, as its pitch is multiplied by `bend`.
fn ring(context: AudioContext, pitch: F64, loudness: F64, seconds: F64, bend: F64 = 1.0) {
  now = context.current_time
  (tone, volume) = (OscillatorNode(context), GainNode(context))
  tone.frequency.set_value_at_time(pitch, now)
  tone.frequency.exponential_ramp_to_value_at_time(pitch * bend, now + seconds)
  volume.gain.set_value_at_time(loudness, now)
  volume.gain.exponential_ramp_to_value_at_time(0.0005, now + seconds)
  tone.connect(volume)
  volume.connect(context.destination)
  tone.start(now)
  tone.stop(now + seconds)
}

fn toggle() { @is_on.set(not @is_on.value) }

pub view SoundButton() {
  <button
    class="sound ghost icon"
    aria-label="Sound"
    aria-pressed={@is_on.value}
    on.click={toggle()}
  >
    <Icon name={if @is_on.value { icons.volume_2 } else { icons.volume_x }}/>
  </button>
}
