import browser
import icons { Icon }
import ./music { Note }

var is_on = false

// A browser allows sound only after a click or a key press, so this is made for the first note.
var audio: AudioContext? = none

pub view SoundSwitch() {
  <button class="ghost icon" aria-label="Sound" aria-pressed={@is_on} on.click={toggle()}>
    <Icon name={if @is_on { icons.volume_2 } else { icons.volume_x }}/>
  </button>
}

fn toggle() {
  @is_on = not @is_on
  play(music.rhythm(2400, :three_to_two))
}

pub fn play(notes: [Note]) {
  if not @is_on { return }
  if @audio is none and window.supports("AudioContext") { @audio = AudioContext() }
  context = @audio else return
  for note in notes { strike(context, note) }
}

fn strike(context: AudioContext, note: Note) {
  start = context.current_time + note.start
  tone = OscillatorNode(context, frequency: note.hertz, type: :triangle)
  volume = GainNode(context, gain: 0.0)
  volume.gain.set_value_at_time(0.0, start)
  volume.gain.linear_ramp_to_value_at_time(0.12, start + 0.01)
  volume.gain.exponential_ramp_to_value_at_time(0.001, start + note.length)
  tone.connect(volume)
  volume.connect(context.destination)
  tone.start(start)
  tone.stop(start + note.length)
}
