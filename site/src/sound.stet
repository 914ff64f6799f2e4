// The piano plays the next note of a tune each time that it's pushed, and the rest of the house
// makes small noises. Pitches are MIDI numbers, in which 60 is middle C.
import browser
import storage
import ./game { Outcome }

// The opening of Für Elise.
const tune: List<Int> = [
  76, 75, 76, 75, 76, 71, 74, 72, 69, 60, 64, 69, 71, 64, 68, 71, 72, 64,
  76, 75, 76, 75, 76, 71, 74, 72, 69, 60, 64, 69, 71, 64, 72, 71, 69,
]

live saved = storage.slot("missing-rooms-sound", true)
pub live is_on = @saved.value

// A browser allows sound only after a click or a key press, so this is made for the first note.
var audio: AudioContext? = none
var notes_played = 0

pub fn toggle() { @saved.set(not @is_on) }

pub fn accompany(outcome: Outcome) {
  match outcome {
    :walked => return
    :pushed(:piano) => piano_note()
    :pushed(_) => strike(43, ring: 0.15)
    :tucked | :restored => fold(outcome == :tucked)
  }
}

fn piano_note() {
  strike(tune[@notes_played % tune.size], ring: 1.4)
  @notes_played += 1
}

pub fn refusal() {
  for pitch in [45, 46] { strike(pitch, ring: 0.3) }
}

// A run of notes goes down as a strip is tucked, and up as it's restored.
fn fold(is_tucking: Bool) {
  for i, pitch in [57, 60, 64, 69] {
    strike(pitch, ring: 0.3, delay: 0.07 * F64(if is_tucking { 3 - i } else { i }))
  }
}

pub fn fanfare() {
  for i, pitch in [45, 52, 57, 61, 64, 69, 73, 76, 81] {
    strike(pitch, ring: 2.2, delay: 0.45 + 0.09 * F64(i))
  }
}

// `ring` and `delay` are in seconds.
fn strike(pitch: Int, ring: F64, delay: F64 = 0.0) {
  if not @is_on { return }
  if @audio is none and window.supports("AudioContext") { @audio = AudioContext() }
  context = @audio else return

  start = context.current_time + delay
  tone =
    OscillatorNode(context, frequency: 440.0 * (2.0).pow(F64(pitch - 69) / 12.0), type: :triangle)
  volume = GainNode(context, gain: 0)
  volume.gain.set_value_at_time(0, start)
  volume.gain.linear_ramp_to_value_at_time(0.12, start + 0.006)
  volume.gain.exponential_ramp_to_value_at_time(0.001, start + ring)
  tone.connect(volume)
  volume.connect(context.destination)
  tone.start(start)
  tone.stop(start + ring)
}
