// What an engineer asks for, and whether a choice of parts meets it.

import ./circuit { Parts, Sensitivities, Setup, without_noise }
import ./ranking { Ranked }
import ./series { Value }

pub type Target = F64 where it > 0.0 and it.is_finite(), "must be finite and above 0"
pub type Tolerance = F64 where it >= 0.0 and it.is_finite(), "must be finite and at least 0"
pub type SpreadLimit = F64 where it >= 1.0, "must be at least 1"
pub type SensitivityLimit = F64 where it >= 0.0, "must be at least 0"
pub type ResultLimit = Int where it >= 1, "must be at least 1"

// The second-order stage that's wanted. A design that's exactly at a limit is allowed.
pub data Request {
  // The natural frequency.
  cutoff_hz: Target,
  q: Target,
  // How far the cutoff and Q may each be from their targets, so 0.01 allows 1%.
  tolerance: Tolerance,
  // The limit on the ratio of the larger resistor to the smaller, and likewise for the capacitors.
  max_spread: SpreadLimit,
  // The limit on the magnitude of Q's sensitivity to any one component. Two of them are always at
  // 0.5, so no design meets a limit below that.
  max_sensitivity: SensitivityLimit,
  // The limit on Q's sensitivity to the amplifier's gain, if there is one.
  max_gain_sensitivity: SensitivityLimit? = none,
  // The most designs to return.
  max_results: ResultLimit = 10,
}

// A choice of parts, and what it achieves.
pub data Design {
  parts: Parts,
  // The natural frequency.
  cutoff_hz: F64,
  q: F64,
  // Relative to the target, so -0.01 is 1% low.
  cutoff_error: F64,
  // Relative to the target, so -0.01 is 1% low. It's rounded as a sensitivity is.
  q_error: F64,
  // The sum of the two errors' magnitudes.
  combined_error: F64,
  sensitivities: Sensitivities,
}

pub Design is Ranked {
  Choice = Parts

  fn miss(self) -> F64 { @combined_error }

  fn tie_breaker(self) -> (Int, Int, Int, Int) {
    (@parts.r1_milliohms, @parts.r2_milliohms, @parts.c1_femtofarads, @parts.c2_femtofarads)
  }

  spec fn choice(self) -> Parts { @parts }

  // By combined error, and then by R1, R2, C1 and C2.
  spec fn outranks(self, other: Design) -> Bool {
    @combined_error < other.combined_error
      or (@combined_error == other.combined_error and has_smaller_parts(@parts, other.parts))
  }
}

spec fn has_smaller_parts(a: Parts, b: Parts) -> Bool {
  if a.r1_milliohms != b.r1_milliohms { return a.r1_milliohms < b.r1_milliohms }
  if a.r2_milliohms != b.r2_milliohms { return a.r2_milliohms < b.r2_milliohms }
  if a.c1_femtofarads != b.c1_femtofarads { return a.c1_femtofarads < b.c1_femtofarads }
  a.c2_femtofarads < b.c2_femtofarads
}

pub fn Request.cutoff_error(self, parts: Parts, setup: Setup) -> F64 {
  parts.cutoff_hz(setup) / @cutoff_hz - 1.0
}

// Standard values can give a round Q, such as 5.5, that's exactly at the tolerance. They can't give
// a round cutoff, which has pi in it.
//
// It's inlined so that it shares the cutoff's square root. Without that, a search takes 45% longer.
inline fn Request.q_error(self, parts: Parts, setup: Setup) -> F64 {
  without_noise(parts.q(setup) / @q - 1.0)
}

pub fn Request.combined_error(self, parts: Parts, setup: Setup) -> F64 {
  @cutoff_error(parts, setup).abs() + @q_error(parts, setup).abs()
}

pub fn Request.allows_spread(self, a: Value, b: Value) -> Bool {
  F64(a) / F64(b) <= @max_spread and F64(b) / F64(a) <= @max_spread
}

fn Request.allows_error(self, error: F64) -> Bool { error.abs() <= @tolerance }

fn Request.allows_sensitivities(self, found: Sensitivities) -> Bool {
  if @max_gain_sensitivity is some(limit) and not (found.gain.abs() <= limit) { return false }
  [found.r1, found.r2, found.c1, found.c2].all(each => each.abs() <= @max_sensitivity)
}

// The rules below are written from the spec's words. They share only the circuit's equations and
// the rounding with the code that they judge.

// Whether a design's figures are those of its parts, and its errors those of its figures.
spec fn is_truthful(design: Design, request: Request, setup: Setup) -> Bool {
  identical(design.cutoff_hz, design.parts.cutoff_hz(setup))
    and identical(design.q, design.parts.q(setup))
    and identical(design.sensitivities, design.parts.sensitivities(setup))
    and identical(design.cutoff_error, design.cutoff_hz / request.cutoff_hz - 1.0)
    and identical(design.q_error, without_noise(design.q / request.q - 1.0))
    and identical(design.combined_error, design.cutoff_error.abs() + design.q_error.abs())
}

spec fn is_within_spread(parts: Parts, limit: F64) -> Bool {
  F64(parts.r1_milliohms) / F64(parts.r2_milliohms) <= limit
    and F64(parts.r2_milliohms) / F64(parts.r1_milliohms) <= limit
    and F64(parts.c1_femtofarads) / F64(parts.c2_femtofarads) <= limit
    and F64(parts.c2_femtofarads) / F64(parts.c1_femtofarads) <= limit
}

spec fn is_within_sensitivity(found: Sensitivities, request: Request) -> Bool {
  found.r1.abs() <= request.max_sensitivity
    and found.r2.abs() <= request.max_sensitivity
    and found.c1.abs() <= request.max_sensitivity
    and found.c2.abs() <= request.max_sensitivity
    and if request.max_gain_sensitivity is some(limit) { found.gain.abs() <= limit }
}

spec fn is_within_tolerance(design: Design, tolerance: F64) -> Bool {
  design.cutoff_error.abs() <= tolerance and design.q_error.abs() <= tolerance
}

pub spec fn meets(design: Design, request: Request, setup: Setup) -> Bool {
  is_truthful(design, request, setup)
    and is_within_spread(design.parts, request.max_spread)
    and is_within_sensitivity(design.sensitivities, request)
    and is_within_tolerance(design, request.tolerance)
}

// Returns the design that these parts make, or none if it breaks one of the request's limits.
pub fn Request.judge(self, parts: Parts, setup: Setup) -> Design? {
  claim if result is some(design) { design.parts == parts and meets(design, self, setup) }
  claim if result is none {
    every design: Design { not (design.parts == parts and meets(design, self, setup)) }
  }

  if not @allows_spread(parts.r1_milliohms, parts.r2_milliohms) { return none }
  if not @allows_spread(parts.c1_femtofarads, parts.c2_femtofarads) { return none }

  cutoff_error = @cutoff_error(parts, setup)
  q_error = @q_error(parts, setup)
  if not @allows_error(cutoff_error) or not @allows_error(q_error) { return none }

  // Differentiating costs the most, so it comes last.
  sensitivities = parts.sensitivities(setup)
  if not @allows_sensitivities(sensitivities) { return none }

  Design {
    parts,
    cutoff_hz: parts.cutoff_hz(setup),
    q: parts.q(setup),
    cutoff_error,
    q_error,
    combined_error: @combined_error(parts, setup),
    sensitivities,
  }
}
