// The equations of a unity-gain Sallen-Key stage, with an ideal amplifier.
//
//     Low-pass                                        High-pass
//     in ── R1 ──┬── R2 ──┬── buffer ──┬── out        in ── C1 ──┬── C2 ──┬── buffer ──┬── out
//                │        C2           │                         │        R2           │
//                │      ground         │                         │      ground         │
//                └──────── C1 ─────────┘                         └──────── R1 ─────────┘
//
// A low-pass stage's source may have a resistance of its own, which is in series with R1.

part proofs/circuit

import math { tau }
import extra/dual { Dual }

import ./series { Value }

// Which frequencies get through: those below the cutoff, or those above it.
pub type Response = low_pass | high_pass

// The resistance of whatever drives a stage, in milliohms. A perfect source has none.
pub type Source = Int where 0 <= it <= 1_000_000_000, "must be from 0 to 1 MΩ"

// How a stage's parts are wired and driven. The high-pass equations are only for a perfect source.
//
// It's a record for speed, though the rule would suit a choice of two cases. The search reads it at
// every try, and no test guards that speed, so time a search before you change its shape.
pub data Setup { response: Response, source: Source } where response is :low_pass or source == 0

pub fn Setup.with_perfect_source(response: Response) -> Setup { Setup { response, source: 0 } }

// These have a perfect source.
pub const low_pass = Setup { response: :low_pass, source: 0 }
pub const high_pass = Setup { response: :high_pass, source: 0 }

// A second-order stage's four components.
pub data Parts {
  // Low-pass: at the input. High-pass: from between the capacitors to the output.
  r1_milliohms: Value,
  // Low-pass: from R1 to the amplifier. High-pass: from the amplifier's input to ground.
  r2_milliohms: Value,
  // Low-pass: from between the resistors to the output. High-pass: at the input.
  c1_femtofarads: Value,
  // Low-pass: from the amplifier's input to ground. High-pass: from C1 to the amplifier.
  c2_femtofarads: Value,
}

// The sensitivity of Q to each thing x, which is (x / Q) · ∂Q/∂x. So at 0.5, a part that's 1% high
// raises Q by about 0.5%. Each is rounded to 12 decimal places, or fewer if it's above 100.
pub data Sensitivities {
  r1: F64,
  r2: F64,
  c1: F64,
  c2: F64,
  // To the amplifier's gain, which a real one keeps slightly below 1.
  gain: F64,
}

// The magnitude of Q's sensitivity to either capacitor of a low-pass stage, and to either resistor
// of a high-pass stage, whatever the parts are.
pub const fixed_sensitivity = 0.5

// A milliohm times a femtofarad is an attosecond.
const attoseconds_per_second = 1e18

// Each resistance is multiplied by a capacitance first. Designs that differ only in impedance,
// such as 1k with 100n and 10k with 10n, then get the very same floats, and so they tie.
fn time_constant<T: Float>(r1: T, r2: T, c1: T, c2: T) -> T { ((r1 * c1) * (r2 * c2)).sqrt() }

fn quality<T: Float>(r1: T, r2: T, c1: T, c2: T, gain: T) -> T {
  time_constant(r1, r2, c1, c2) / (r1 * c2 + r2 * c2 + (1.0 - gain) * (r1 * c1))
}

// Returns the values that go into the equations, where R1 and the source count as one resistor.
fn Parts.floats(self, source: Source) -> [F64; 4] {
  [F64(@r1_milliohms + source), F64(@r2_milliohms), F64(@c1_femtofarads), F64(@c2_femtofarads)]
}

// Returns the natural frequency.
pub fn Parts.cutoff_hz(self, setup: Setup) -> F64 {
  [r1, r2, c1, c2] = @floats(setup.source)
  attoseconds_per_second / (tau * time_constant(r1, r2, c1, c2))
}

// Returns the frequency of a first-order stage, which is one resistor and one capacitor. The
// source is in series with the resistor.
pub fn first_order_hz(r_milliohms: Value, c_femtofarads: Value, source: Source) -> F64 {
  attoseconds_per_second / (tau * (F64(r_milliohms + source) * F64(c_femtofarads)))
}

// Larger resistors never raise the cutoff, even by a rounding error. The search relies on this to
// skip values.
pub proof fn cutoff_falls(smaller: Parts, larger: Parts, setup: Setup) {
  require smaller.r1_milliohms <= larger.r1_milliohms, smaller.r2_milliohms <= larger.r2_milliohms
  require smaller.c1_femtofarads == larger.c1_femtofarads
  require smaller.c2_femtofarads == larger.c2_femtofarads

  claim 0.0 < larger.cutoff_hz(setup) <= smaller.cutoff_hz(setup) <= 1e18

  [r1, r2, c1, c2] = smaller.floats(setup.source)
  [larger_r1, larger_r2, _, _] = larger.floats(setup.source)
  time_constant_grows(r1, r2, larger_r1, larger_r2, c1, c2)
  frequency_falls(time_constant(r1, r2, c1, c2), time_constant(larger_r1, larger_r2, c1, c2))
}

// A source does to the cutoff and Q just what a resistor that's larger by as much would.
pub proof fn source_counts_as_resistance(parts: Parts, source: Source, larger: Value) {
  require larger == parts.r1_milliohms + source

  spec driven = Setup { response: :low_pass, source }
  spec merged = Parts { ..parts, r1_milliohms: larger }

  claim identical(parts.cutoff_hz(driven), merged.cutoff_hz(low_pass))
  claim identical(parts.q(driven), merged.q(low_pass))
  claim identical(
    first_order_hz(parts.r1_milliohms, parts.c1_femtofarads, source),
    first_order_hz(larger, parts.c1_femtofarads, 0),
  )
}

// A high-pass stage's Q is √(R1 R2 C1 C2) / (R1 (C1 + C2) + (1 - gain) R2 C2). That's the low-pass
// equation with R1 and C2 trading places, and likewise R2 and C1, so the one serves for both.
//
// Both cases start from the same floats as the cutoff, so that a search shares its square root.
pub fn Parts.q(self, setup: Setup) -> F64 {
  [r1, r2, c1, c2] = @floats(setup.source)
  match setup.response {
    :low_pass => quality(r1, r2, c1, c2, 1.0)
    :high_pass => quality(c2, c1, r2, r1, 1.0)
  }
}

// Returns the low-pass parts that have this high-pass stage's Q.
fn Parts.mirrored(self) -> Parts {
  Parts {
    r1_milliohms: @c2_femtofarads,
    r2_milliohms: @c1_femtofarads,
    c1_femtofarads: @r2_milliohms,
    c2_femtofarads: @r1_milliohms,
  }
}

// A figure, with its derivatives by R1, R2, C1, C2 and the gain.
type Sloped = Dual<F64, 5>

fn sloped_q(r1: F64, r2: F64, c1: F64, c2: F64) -> Sloped {
  [dual_r1, dual_r2, dual_c1, dual_c2, dual_gain] = Dual.variables([r1, r2, c1, c2, 1.0])
  quality(dual_r1, dual_r2, dual_c1, dual_c2, dual_gain)
}

pub fn Parts.sensitivities(self, setup: Setup) -> Sensitivities {
  // So no design meets a lower limit, and the search needn't look for one.
  claim if setup.response is :low_pass { result.c1 == fixed_sensitivity }
  claim if setup.response is :high_pass { result.r2 == fixed_sensitivity }

  match setup.response {
    :low_pass => @low_pass_sensitivities(setup.source)
    :high_pass => {
      mirror = @mirrored().low_pass_sensitivities(0)
      Sensitivities {
        r1: mirror.c2,
        r2: mirror.c1,
        c1: mirror.r2,
        c2: mirror.r1,
        gain: mirror.gain,
      }
    }
  }
}

fn Parts.low_pass_sensitivities(self, source: Source) -> Sensitivities {
  claim result.c1 == fixed_sensitivity

  // Q depends only on ratios and halving is exact, so this changes no figure. It keeps the product
  // of the four values below 1e60, which is as far as the prover follows rounding errors.
  whole = @floats(source)
  [r1, r2, c1, c2] = [whole[0] / 2.0, whole[1] / 2.0, whole[2] / 2.0, whole[3] / 2.0]
  q = sloped_q(r1, r2, c1, c2)
  proof c1_sensitivity_is_half(r1, r2, c1, c2)

  // A resistor that's 1% high doesn't make the source's resistance any higher.
  r1_alone = F64(@r1_milliohms) / 2.0
  Sensitivities {
    r1: without_noise(r1_alone * q.d[0] / q.v),
    r2: without_noise(r2 * q.d[1] / q.v),
    c1: without_noise(c1 * q.d[2] / q.v),
    c2: without_noise(c2 * q.d[3] / q.v),
    gain: without_noise(q.d[4] / q.v),
  }
}

// Rounds a figure, so that one that's exactly at its limit isn't rejected at random, as when 0.5 is
// computed as 0.5000000000000001. Adding zero turns -0 into 0.
pub fn without_noise(figure: F64) -> F64 {
  // The rounding can't hide a figure that's well over its limit.
  claim if figure.abs() <= 100.0 { (result - figure).abs() <= 1e-12 }
  claim if 100.0 < figure.abs() <= 1e14 { (result - figure).abs() <= 1e-13 * figure.abs() }
  claim if figure.abs() > 1e14 { result == figure }

  if figure.abs() > 1e14 { return figure }

  scale = rounding_scale(figure.abs())
  (figure * scale).round() / scale + 0.0
}

// Returns 10 to the power of how many decimal places to keep. That's 12, or fewer if they'd make
// more than 14 digits, since a larger figure has more noise.
fn rounding_scale(size: F64) -> F64 {
  claim if size <= 100.0 { result == 1e12 }
  claim if 100.0 < size <= 1e14 { 0.09 <= result <= 1e12 and size * result >= 9e12 }

  if size <= 100.0 { return 1e12 }

  var scale = 1e12
  for _ in 0..12 {
    // A place is only dropped from more than 14 digits, so about 13 are always left.
    invariant if 100.0 < size <= 1e14 { 0.09 <= scale <= 1e12 and size * scale >= 9e12 }

    if size * scale > 1e14 { scale /= 10.0 } else { break }
  }

  scale
}
