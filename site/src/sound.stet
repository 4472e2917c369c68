// The game's sounds, which are all made of a few plain tones.
import browser
import ./settings

pub type Cue = release | clean_stow | costly_stow | bad_drop | horn | charge | delivery

// A tone slides from one pitch to another, in hertz. `delay` and `length` are in seconds.
data Tone { from: F64, to: F64, length: F64, volume: F64, delay: F64 = 0.0 }

const thud = Tone { from: 150.0, to: 45.0, length: 0.22, volume: 0.5 }

fn note(pitch: F64, delay: F64, length: F64 = 0.25) -> Tone {
  Tone { from: pitch, to: pitch, length, volume: 0.12, delay }
}

fn tones_of(cue: Cue) -> List<Tone> {
  match cue {
    :release => [Tone { from: 900.0, to: 500.0, length: 0.06, volume: 0.1 }]
    :clean_stow => [thud, note(659.0, 0.06), note(988.0, 0.14)]
    :costly_stow => [thud, note(392.0, 0.06), note(330.0, 0.18)]
    :bad_drop => [thud, note(196.0, 0.1), note(185.0, 0.1), note(147.0, 0.3, length: 0.4)]
    :horn => [110.0, 165.0, 220.0, 277.0].map(pitch => note(pitch, 0.0, length: 1.6))
    :charge => [note(392.0, 0.0), note(330.0, 0.12)]
    :delivery => [note(784.0, 0.0, length: 0.15)]
  }
}

// A browser allows sound only after a click or a key press, so this is made for the first cue.
var audio: AudioContext? = none

pub fn play(cue: Cue) {
  if settings.is_muted or not window.supports("AudioContext") { return }
  if @audio is none { @audio = AudioContext() }
  context = @audio else return
  for tone in tones_of(cue) { sound_tone(context, tone) }
}

fn sound_tone(context: AudioContext, tone: Tone) {
  start = context.current_time + tone.delay
  end = start + tone.length
  wave = OscillatorNode(context, type: :triangle)
  wave.frequency.set_value_at_time(tone.from, start)
  wave.frequency.exponential_ramp_to_value_at_time(tone.to, end)

  volume = GainNode(context)
  volume.gain.set_value_at_time(tone.volume, start)
  volume.gain.exponential_ramp_to_value_at_time(0.001, end)
  wave.connect(volume)
  volume.connect(context.destination)
  wave.start(start)
  wave.stop(end)
}
