// Plays each cue as a few plain tones.
import browser
import storage
import ./cues { Cue }

live muted = storage.slot("muted", false)

pub live is_muted = @muted.value

pub fn toggle() { @muted.set(not @is_muted) }

// Its pitch glides between two frequencies. The times are in seconds.
data Tone { from: F64, to: F64, volume: F64, length: F64, delay: F64 = 0.0 }

fn tones(cue: Cue) -> List<Tone> {
  match cue {
    :rung => [Tone { from: 420.0, to: 300.0, volume: 0.04, length: 0.05 }]
    :knock => [Tone { from: 190.0, to: 70.0, volume: 0.3, length: 0.14 }]
    :skid => [Tone { from: 1100.0, to: 1500.0, volume: 0.03, length: 0.25 }]
    :fall => [Tone { from: 440.0, to: 90.0, volume: 0.18, length: 0.6 }]
    :sign => chime([659.3, 987.8])
    :finish => chime([523.3, 659.3, 784.0, 1046.5, 1318.5])
  }
}

fn chime(pitches: [F64]) -> List<Tone> {
  List.filled_by(pitches.size, i => Tone {
    from: pitches[i],
    to: pitches[i],
    volume: 0.13,
    length: 0.7,
    delay: F64(i) * 0.11,
  })
}

// A browser allows sound only after a click or a key press, so this is made for the first cue.
var audio: AudioContext? = none

pub fn play(cue: Cue) {
  if @is_muted { return }
  if @audio is none and window.supports("AudioContext") { @audio = AudioContext() }
  context = @audio else return
  if context.state == :suspended { return wake(context) }

  for tone in tones(cue) {
    start = context.current_time + tone.delay
    voice = OscillatorNode(context, frequency: tone.from, type: :triangle)
    voice.frequency.exponential_ramp_to_value_at_time(tone.to, start + tone.length)
    volume = GainNode(context)
    volume.gain.set_value_at_time(tone.volume, start)
    volume.gain.exponential_ramp_to_value_at_time(0.001, start + tone.length)
    voice.connect(volume)
    volume.connect(context.destination)
    voice.start(start)
    voice.stop(start + tone.length)
  }
}

// A finger that's still down doesn't count as a press, so on a phone the sound starts out asleep.
action wake(context: AudioContext) {
  restart if running

  await context.resume() catch _ { return }
}
