// The sound of one plucked string, as a sum of sine waves that each die away at their own rate.
// Unlike a delay line, this is exactly in tune at any pitch.
import math { pi, tau }
import ./pitch { Pitch, frequency }

pub const sample_rate = 44_100

// One note, from the sample `start` until just before `end`. It's damped over its last `fade`
// samples, so the string is silent by the time that it's needed again.
pub data Voice {
  string: Size,
  pitch: Pitch,
  semitones_up: Int,  // How far above the open string the note is.
  strength: F64,
  start: Int,
  end: Int,
  fade: Int,
}

// `decay` is the rate at which it dies away: the amplitude falls to 1/e in 1/decay seconds.
data Mode { hertz: F64, amplitude: F64, decay: F64 }

const harmonic_count = 32
const highest_hertz = 18_000.0
const inaudible = 0.000_001

// Where an open string is plucked, as a fraction of its length from the bridge.
const pluck_point = 0.11

// A fingertip soaks up more of the vibration than the nut does.
const pressed_damping = 1.4

// The knock of the pick, heard through the instrument's body.
const knock: List<Mode> = [
  Mode { hertz: 215.0, amplitude: 0.12, decay: 60.0 },
  Mode { hertz: 470.0, amplitude: 0.10, decay: 90.0 },
  Mode { hertz: 1330.0, amplitude: 0.07, decay: 160.0 },
  Mode { hertz: 3170.0, amplitude: 0.05, decay: 300.0 },
]

fn Voice.modes(self) -> List<Mode> {
  fundamental = frequency(@pitch)

  // The picking hand stays where it is, so a higher fret puts it nearer the middle of what
  // vibrates, which sounds rounder. Past the middle, the player would move it.
  point = min(pluck_point * (F64(@semitones_up) / 12.0).exp2(), 0.45)
  damping = if @semitones_up == 0 { 1.0 } else { pressed_damping }

  var modes = copy knock
  for number in 1..=harmonic_count {
    harmonic = F64(number)
    hertz = fundamental * harmonic
    if hertz > highest_hertz { break }
    amplitude = (harmonic * pi * point).sin() / (harmonic * (pi * point).sin().sqrt())
    decay = damping * (0.7 + 0.002 * hertz + 0.000_000_4 * hertz * hertz)
    modes.push(Mode { hertz, amplitude, decay })
  }

  modes
}

// Steps a dying sine wave along by one sample, from its last two values.
data Oscillator { value: F64, previous: F64, value_weight: F64, previous_weight: F64 }

// Returns none if the mode has died away after `age` samples.
fn Mode.oscillator(self, age: Int) -> Oscillator? {
  angle = tau * @hertz / F64(sample_rate)
  loss = @decay / F64(sample_rate)
  level = @amplitude * (-loss * F64(age)).exp()
  if level.abs() < inaudible { return none }
  kept = (-loss).exp()
  Oscillator {
    value: level * (angle * F64(age)).sin(),
    previous: level / kept * (angle * F64(age - 1)).sin(),
    value_weight: 2.0 * kept * angle.cos(),
    previous_weight: kept * kept,
  }
}

fn Oscillator.next(edit self) -> F64 {
  current = @value
  @value = @value_weight * current - @previous_weight * @previous
  @previous = current
  current
}

// Adds this voice to a block of samples, the first of which is sample number `first`.
pub fn Voice.add_to(self, edit block: [F64], first: Int) {
  from = max(@start, first)
  until = min(@end, first + block.size)
  var oscillators = @modes().filter_map(mode => mode.oscillator(from - @start))
  if oscillators.is_empty() { return }
  for sample in from..until {
    var sum = 0.0
    for edit oscillator in oscillators { sum += oscillator.next() }
    block[sample - first] += sum * @strength * @undamped_share(sample)
  }
}

fn Voice.undamped_share(self, sample: Int) -> F64 {
  left = @end - sample
  if left >= @fade { return 1.0 }
  0.5 - 0.5 * (pi * F64(left) / F64(@fade)).cos()
}
