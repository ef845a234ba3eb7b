// Measures sound, for the tests.
import math { tau }

// The amplitude of the sine wave at this frequency, in samples at 44,100 a second.
pub fn level_at(samples: [F64], hertz: F64) -> F64 {
  var real = 0.0, imaginary = 0.0
  for at, sample in samples {
    window = 1.0 - (tau * F64(at) / F64(samples.size)).cos()
    angle = tau * hertz * F64(at) / 44_100.0
    real += sample * window * angle.cos()
    imaginary += sample * window * angle.sin()
  }

  2.0 * real.hypot(imaginary) / F64(samples.size)
}
