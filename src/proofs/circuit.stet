// Lemmas that follow the circuit's equations through their rounding, one operation at a time.

part of circuit

// The largest resistor, with the largest source.
const largest_r1 = 1e15 + 1e9

proof fn product_grows(a: F64, larger_a: F64, b: F64, larger_b: F64) {
  require 1.0 <= a <= larger_a <= 1.01e30, 1.0 <= b <= larger_b <= 1.01e30

  claim 1.0 <= a * b <= larger_a * larger_b <= 1.1e60

  prove a * b <= larger_a * b <= larger_a * larger_b
  prove larger_a * larger_b <= 1.01e30 * larger_b <= 1.01e30 * 1.01e30
}

proof fn root_grows(x: F64, larger: F64) {
  require 1.0 <= x <= larger <= 1.1e60

  claim 1.0 <= x.sqrt() <= larger.sqrt() <= 1e31
}

proof fn time_constant_grows(r1: F64, r2: F64, larger_r1: F64, larger_r2: F64, c1: F64, c2: F64) {
  require 1.0 <= r1 <= larger_r1 <= largest_r1, 1.0 <= r2 <= larger_r2 <= 1e15
  require 1.0 <= c1 <= 1e15, 1.0 <= c2 <= 1e15

  claim 1.0 <= time_constant(r1, r2, c1, c2) <= time_constant(larger_r1, larger_r2, c1, c2) <= 1e31

  product_grows(r1 * c1, larger_r1 * c1, r2 * c2, larger_r2 * c2)
  root_grows((r1 * c1) * (r2 * c2), (larger_r1 * c1) * (larger_r2 * c2))
}

proof fn frequency_falls(time: F64, longer: F64) {
  require 1.0 <= time <= longer <= 1e31

  claim 0.0
    < attoseconds_per_second / (tau * longer)
    <= attoseconds_per_second / (tau * time)
    <= 1e18
}

spec fn sensitivity_to_c1(figure: Sloped, c1: F64) -> F64 { c1 * figure.d[2] / figure.v }

// R1 C1, times something that doesn't depend on C1, is in proportion to C1.
proof fn product_follows_c1(r1: F64, c1: F64, r1_c1: Sloped, other: Sloped) {
  spec product = r1_c1 * other

  require 0.5 <= r1 <= largest_r1 / 2.0, 0.5 <= c1 <= 5e14, r1_c1.v == r1 * c1, r1_c1.d[2] == r1
  require 0.25 <= other.v <= 3e29, other.d[2] == 0.0

  claim 0.06 <= product.v <= 1e59, 0.1 <= product.d[2] <= 2e44
  claim (sensitivity_to_c1(product, c1) - 1.0).abs() <= 1e-14

  prove 0.25 <= r1_c1.v <= 3e29
  prove (sensitivity_to_c1(r1_c1, c1) - 1.0).abs() <= 1e-15
}

proof fn root_halves_sensitivity(figure: Sloped, c1: F64) {
  spec root = figure.sqrt()

  require 0.5 <= c1 <= 5e14, 0.06 <= figure.v <= 1e59, 0.1 <= figure.d[2] <= 2e44
  require (sensitivity_to_c1(figure, c1) - 1.0).abs() <= 1e-14

  claim 0.2 <= root.v <= 4e29, 1e-31 <= root.d[2] <= 1e45
  claim (sensitivity_to_c1(root, c1) - 0.5).abs() <= 1e-14
}

proof fn quotient_keeps_sensitivity(figure: Sloped, divisor: Sloped, c1: F64) {
  require 0.5 <= c1 <= 5e14, 0.2 <= figure.v <= 4e29, 1e-31 <= figure.d[2] <= 1e45
  require (sensitivity_to_c1(figure, c1) - 0.5).abs() <= 1e-14
  require 0.25 <= divisor.v <= 1e30, divisor.d[2] == 0.0

  claim (sensitivity_to_c1(figure / divisor, c1) - 0.5).abs() <= 1e-13

  prove 1e-16 <= figure.d[2] <= 1e30
}

proof fn noise_is_removed(figure: F64) {
  require (figure - 0.5).abs() <= 1e-13

  claim without_noise(figure) == 0.5
}

// At unity gain, C1 counts only under Q's square root.
proof fn c1_sensitivity_is_half(r1: F64, r2: F64, c1: F64, c2: F64) {
  require 0.5 <= r1 <= largest_r1 / 2.0, 0.5 <= r2 <= 5e14, 0.5 <= c1 <= 5e14, 0.5 <= c2 <= 5e14

  claim without_noise(sensitivity_to_c1(sloped_q(r1, r2, c1, c2), c1)) == 0.5

  [dual_r1, dual_r2, dual_c1, dual_c2, gain] = Dual.variables([r1, r2, c1, c2, 1.0])
  r1_c1 = dual_r1 * dual_c1
  r2_c2 = dual_r2 * dual_c2
  prove r1_c1.d[2] == r1 and r2_c2.d[2] == 0.0
  prove 0.25 <= r1_c1.v <= 3e29 and 0.25 <= r2_c2.v <= 3e29
  product_follows_c1(r1, c1, r1_c1, r2_c2)
  root_halves_sensitivity(r1_c1 * r2_c2, c1)

  divisor = dual_r1 * dual_c2 + r2_c2 + (1.0 - gain) * r1_c1
  prove divisor.d[2] == 0.0
  prove ((1.0 - gain) * r1_c1).v == 0.0
  prove 0.25 <= divisor.v <= 1e30
  quotient_keeps_sensitivity((r1_c1 * r2_c2).sqrt(), divisor, c1)
  noise_is_removed(sensitivity_to_c1(sloped_q(r1, r2, c1, c2), c1))
}
