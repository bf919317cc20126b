// The game's sounds, each a few gliding notes.
import browser
import storage
import ./cues { Cue }

live muted = storage.slot("muted", false)
pub live is_muted = @muted.value

// A browser allows sound only after a click or a key press, so this is made for the first throw.
var audio: AudioContext? = none

pub fn toggle() { @muted.set(not @is_muted) }

// The pitches are in hertz, and the times in seconds.
data Note { from: F64, to: F64, length: F64, volume: F64 = 0.12, delay: F64 = 0.0 }

fn notes_of(cue: Cue) -> List<Note> {
  match cue {
    :whoosh => [Note { from: 220.0, to: 760.0, length: 0.4, volume: 0.07 }]
    :knock => [Note { from: 260.0, to: 70.0, length: 0.13, volume: 0.3 }]
    :rustle => [
      Note { from: 2500.0 + F64(Random.below(2500)), to: 1500.0, length: 0.04, volume: 0.02 },
    ]
    :creak => [Note { from: 130.0, to: 190.0, length: 0.06, volume: 0.1 }]
    :caught => tune([523.3, 784.0], 0.1)
    :groan => [Note { from: 240.0, to: 130.0, length: 0.55 }]
    :chatter =>
      List.filled_by(5, i => Note { from: 900.0, to: 1700.0, length: 0.08, delay: 0.1 * F64(i) })
    :fanfare => tune([523.3, 659.3, 784.0, 880.0, 784.0, 1046.5], 0.12)
  }
}

fn tune(pitches: [F64], beat: F64) -> List<Note> {
  List.filled_by(pitches.size, i => Note {
    from: pitches[i],
    to: pitches[i],
    length: 0.45,
    delay: beat * F64(i),
  })
}

pub fn play(cue: Cue) {
  if @is_muted { return }
  if @audio is none and window.supports("AudioContext") { @audio = AudioContext() }
  context = @audio else return
  for note in notes_of(cue) { play_note(context, note) }
}

fn play_note(context: AudioContext, note: Note) {
  start = context.current_time + note.delay
  end = start + note.length
  tone = OscillatorNode(context, type: :triangle)
  tone.frequency.set_value_at_time(note.from, start)
  tone.frequency.exponential_ramp_to_value_at_time(note.to, end)

  // It fades in quickly, or it would begin with a click.
  volume = GainNode(context, gain: 0.0)
  volume.gain.set_value_at_time(0.001, start)
  volume.gain.exponential_ramp_to_value_at_time(note.volume, start + 0.01)
  volume.gain.exponential_ramp_to_value_at_time(0.001, end)
  tone.connect(volume)
  volume.connect(context.destination)
  tone.start(start)
  tone.stop(end)
}
