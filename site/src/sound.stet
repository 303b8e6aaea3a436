// Plays the game's sounds, unless they've been turned off.
import browser
import icons { Icon }
import storage
import ./rules/cues { Cue }
import ./tunes { Note }

// A setting that can't be saved lasts until the page is closed. A notice would cover the buttons.
live is_muted = storage.slot("muted", false, shows_notice: false)

var audio: AudioContext? = none

// A browser allows sound only once this has been called for a click or a key press.
pub fn wake() {
  if @audio is none and window.supports("AudioContext") { @audio = AudioContext() }
}

pub fn play(cue: Cue) {
  claim if old @is_muted.value { sound never called }

  context = @audio else return
  if @is_muted.value { return }
  for note in tunes.notes(cue) { sound(context, note) }
}

fn sound(context: AudioContext, note: Note) {
  start = context.current_time + note.delay
  end = start + note.length
  tone = OscillatorNode(context, type: if note.voice == :horn { :sawtooth } else { :triangle })
  tone.frequency.set_value_at_time(note.pitch, start)
  tone.frequency.exponential_ramp_to_value_at_time(note.pitch * note.bend, end)

  loudness = if note.voice == :horn { 0.05 } else { 0.13 }
  volume = GainNode(context)
  volume.gain.set_value_at_time(0.0, start)
  volume.gain.linear_ramp_to_value_at_time(loudness, start + 0.01)
  volume.gain.set_value_at_time(loudness, start + note.length * 0.6)
  volume.gain.linear_ramp_to_value_at_time(0.0, end)

  tone.connect(volume)
  volume.connect(context.destination)
  tone.start(start)
  tone.stop(end)
}

pub view MuteButton() {
  <button
    class="patch"
    aria-label={if @is_muted.value { "Unmute" } else { "Mute" }}
    on.click={@is_muted.set(not @is_muted.value)}
  >
    <Icon name={if @is_muted.value { icons.volume_x } else { icons.volume_2 }}/>
  </button>
}
