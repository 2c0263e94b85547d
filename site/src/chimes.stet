// The booth's sounds. Each color has a note, so every view plays its own small tune.
import browser
import storage
import ./game
import ./rules/glass { Color }
import ./rules/receipt { Receipt }

live sound_choice = storage.slot("sound", true)
pub live is_on = @sound_choice.value

pub fn toggle() {
  // It saves the choice of sound, and leaves the saved game alone.
  claim never uses game.saved

  @sound_choice.set(not @is_on)
}

// A browser allows sound only after a click or a key press, so this is made for the first note.
var audio: AudioContext? = none

// The notes are pentatonic, so that any of them go together. Dearer glass rings higher.
table pitch(color: Color) -> F64 {
  :green  => 392.0
  :amber  => 440.0
  :aqua   => 523.25
  :lemon  => 587.33
  :rose   => 659.25
  :cobalt => 783.99
  :violet => 880.0
  :opal   => 1046.5
  :ruby   => 1174.66
}

const thud = 110.0

// A note for each clear color, and then a thud if much of the view was mud.
fn tune(receipt: Receipt) -> List<F64> {
  receipt.lines.filter_map(line => match line.reason {
    :clear(color) => some(pitch(color))
    :mud(percent) if percent >= 25 => some(thud)
    else => none
  })
}

pub fn play_tune(receipt: Receipt) {
  for i, frequency in tune(receipt) {
    ring(frequency, delay: F64(i) * 0.075, length: 1.1, volume: 0.08)
  }
}

// The tinkle of glass sliding over glass.
pub fn rattle(seconds: F64) {
  for _ in 0..(seconds * 8.0).to_int_clamped(1, 20) {
    delay = seconds * F64(Random.below(80)) / 100.0
    ring(F64(2400 + Random.below(2600)), delay: delay, length: 0.09, volume: 0.018)
  }
}

pub fn ring_till() {
  ring(1568.0, delay: 0.0, length: 0.15, volume: 0.05)
  ring(2093.0, delay: 0.08, length: 0.5, volume: 0.05)
}

fn ring(frequency: F64, delay: F64, length: F64, volume: F64) {
  if not @is_on { return }
  if @audio is none and window.supports("AudioContext") { @audio = AudioContext() }
  context = @audio else return
  start = context.current_time + delay
  tone = OscillatorNode(context, frequency: frequency, type: :sine)
  envelope = GainNode(context, gain: 0)
  envelope.gain.set_value_at_time(0, start)
  envelope.gain.linear_ramp_to_value_at_time(volume, start + 0.005)
  envelope.gain.exponential_ramp_to_value_at_time(0.0001, start + length)
  tone.connect(envelope)
  envelope.connect(context.destination)
  tone.start(start)
  tone.stop(start + length)
}
