// The equations of a unity-gain Sallen-Key low-pass filter, with an ideal amplifier.
//
//     in ── R1 ──┬── R2 ──┬── buffer ──┬── out
//                │        C2           │
//                │      ground         │
//                └──────── C1 ─────────┘

import math { tau }
import extra/dual { Dual }

import ./series { Value }

// A filter's four components.
pub data Parts {
  // The resistor at the input.
  r1_milliohms: Value,
  // The resistor from R1 to the amplifier.
  r2_milliohms: Value,
  // The feedback capacitor, from between the resistors to the output.
  c1_femtofarads: Value,
  // The capacitor from the amplifier's input to ground.
  c2_femtofarads: Value,
}

// The sensitivity of Q to each thing x, which is (x / Q) · ∂Q/∂x. So at 0.5, a part that's 1% high
// raises Q by about 0.5%. Each is rounded to 12 decimal places.
pub data Sensitivities {
  r1: F64,
  r2: F64,
  c1: F64,
  c2: F64,
  // To the amplifier's gain, which a real one keeps slightly below 1.
  gain: F64,
}

// The magnitude of Q's sensitivity to either capacitor, whatever the parts are.
pub const capacitor_sensitivity = 0.5

// A milliohm times a femtofarad is an attosecond.
const attoseconds_per_second = 1e18

// Each resistance is multiplied by a capacitance first. Designs that differ only in impedance,
// such as 1k with 100n and 10k with 10n, then get the very same floats, and so they tie.
fn time_constant<T: Float>(r1: T, r2: T, c1: T, c2: T) -> T { ((r1 * c1) * (r2 * c2)).sqrt() }

fn quality<T: Float>(r1: T, r2: T, c1: T, c2: T, gain: T) -> T {
  time_constant(r1, r2, c1, c2) / (r1 * c2 + r2 * c2 + (1.0 - gain) * (r1 * c1))
}

fn Parts.floats(self) -> [F64; 4] {
  [F64(@r1_milliohms), F64(@r2_milliohms), F64(@c1_femtofarads), F64(@c2_femtofarads)]
}

// Returns the natural frequency, which never rises when a part's value does.
pub fn Parts.cutoff_hz(self) -> F64 {
  [r1, r2, c1, c2] = @floats()
  attoseconds_per_second / (tau * time_constant(r1, r2, c1, c2))
}

pub fn Parts.q(self) -> F64 {
  [r1, r2, c1, c2] = @floats()
  quality(r1, r2, c1, c2, 1.0)
}

pub fn Parts.sensitivities(self) -> Sensitivities {
  [r1, r2, c1, c2] = @floats()
  [dual_r1, dual_r2, dual_c1, dual_c2, dual_gain] = Dual.variables([r1, r2, c1, c2, 1.0])
  q = quality(dual_r1, dual_r2, dual_c1, dual_c2, dual_gain)

  Sensitivities {
    r1: without_noise(r1 * q.d[0] / q.v),
    r2: without_noise(r2 * q.d[1] / q.v),
    c1: without_noise(c1 * q.d[2] / q.v),
    c2: without_noise(c2 * q.d[3] / q.v),
    gain: without_noise(q.d[4] / q.v),
  }
}

// Rounds to 12 decimal places, so that a figure that's exactly at its limit isn't rejected at
// random, as when 0.5 is computed as 0.5000000000000001. Adding zero turns -0 into 0.
pub fn without_noise(figure: F64) -> F64 { (figure * 1e12).round() / 1e12 + 0.0 }
