fn parts_of(r1: Value, r2: Value, c1: Value, c2: Value) -> Parts {
  Parts { r1_milliohms: r1, r2_milliohms: r2, c1_femtofarads: c1, c2_femtofarads: c2 }
}

fn is_near(actual: F64, expected: F64) -> Bool {
  (actual - expected).abs() <= 1e-12 * max(1.0, expected.abs())
}

test "10k, 10k, 2n and 1n make a Butterworth filter at 11.25 kHz" {
  parts = parts_of(10_000_000, 10_000_000, 2_000_000, 1_000_000)
  expect is_near(parts.cutoff_hz(low_pass), 11_253.953951963826)
  expect is_near(parts.q(low_pass), 0.7071067811865476)
  expect parts.sensitivities(low_pass)
    == Sensitivities { r1: 0.0, r2: 0.0, c1: 0.5, c2: -0.5, gain: 1.0 }
}

test "unequal resistors lower Q, and make it sensitive to them" {
  parts = parts_of(1_000_000, 4_000_000, 100_000_000, 1_000_000)
  expect is_near(parts.cutoff_hz(low_pass), 7_957.747154594767)
  expect is_near(parts.q(low_pass), 4.0)
  expect parts.sensitivities(low_pass)
    == Sensitivities { r1: 0.3, r2: -0.3, c1: 0.5, c2: -0.5, gain: 20.0 }
}

// The amplifier holds the output at C2's voltage. At 1 V there, the current through C2 and R2
// gives the middle node's voltage, and the currents out of that node give the input's. They flow
// through the source too, which gives its open-circuit voltage.
test "the circuit lags 90 degrees at its cutoff, with a gain of Q" (parts: Parts, source: Source) {
  setup = each(low_pass, Setup { ..low_pass, source })
  omega = tau * parts.cutoff_hz(setup)
  r1 = F64(parts.r1_milliohms) / 1e3
  r2 = F64(parts.r2_milliohms) / 1e3
  through_c2 = omega * F64(parts.c2_femtofarads) / 1e15  // Imaginary, as is the drop across R2.
  across_r2 = through_c2 * r2
  through_c1 = -omega * F64(parts.c1_femtofarads) / 1e15 * across_r2  // Real.

  input_real = 1.0 + r1 * through_c1
  input_imaginary = across_r2 + r1 * through_c2
  source_ohms = F64(setup.source) / 1e3
  expect is_near(input_real + source_ohms * through_c1, 0.0)
  expect is_near((input_imaginary + source_ohms * through_c2) * parts.q(setup), 1.0)
}

// The same steps, with the current through R2 and C2.
test "a high-pass stage leads 90 degrees at its cutoff, with a gain of Q" (parts: Parts) {
  omega = tau * parts.cutoff_hz(high_pass)
  across_c1_per_amp = 1e15 / (omega * F64(parts.c1_femtofarads))        // Imaginary and negative.
  through_r2 = 1e3 / F64(parts.r2_milliohms)                            // Real.
  across_c2 = -through_r2 * 1e15 / (omega * F64(parts.c2_femtofarads))  // Imaginary.
  through_r1 = across_c2 * 1e3 / F64(parts.r1_milliohms)                // Imaginary.

  input_real = 1.0 + across_c1_per_amp * through_r1
  input_imaginary = across_c2 - across_c1_per_amp * through_r2
  expect is_near(input_real, 0.0)
  expect is_near(input_imaginary * parts.q(high_pass), -1.0)
}

fn expect_low_pass_sensitivities(parts: Parts, source: Source) {
  setup = Setup { ..low_pass, source }
  [r1, r2, c1, c2] = parts.floats(0)
  both = r1 + F64(source)
  found = parts.sensitivities(setup)
  expect is_near(found.r1, 0.5 * r1 / both - r1 / (both + r2)) and found.r1.abs() <= 0.5
  expect is_near(found.r2, 0.5 - r2 / (both + r2)) and found.r2.abs() <= 0.5
  expect found.c1 == 0.5 and found.c2 == -0.5
  expect is_near(found.gain, both * c1 / (c2 * (both + r2)))
  expect is_near(found.gain, parts.q(setup) * parts.q(setup) * (1.0 + both / r2))
}

fn expect_high_pass_sensitivities(parts: Parts) {
  [r1, r2, c1, c2] = parts.floats(0)
  found = parts.sensitivities(high_pass)
  expect found.r1 == -0.5 and found.r2 == 0.5
  expect is_near(found.c1, 0.5 - c1 / (c1 + c2)) and found.c1.abs() <= 0.5
  expect is_near(found.c2, 0.5 - c2 / (c1 + c2)) and found.c2.abs() <= 0.5
  expect is_near(found.gain, r2 * c2 / (r1 * (c1 + c2)))
}

test "the sensitivities agree with the textbook's formulas" (parts: Parts) {
  expect_low_pass_sensitivities(parts, 0)
  expect_high_pass_sensitivities(parts)
}

test "the sensitivities agree with the textbook's formulas at the ends of the range" {
  values: List<Value> = [1, 4_700_000, 1_000_000_000_000_000]
  parts = parts_of(each(values), each(values), each(values), each(values))
  expect_low_pass_sensitivities(parts, 0)
  expect_high_pass_sensitivities(parts)
}

test "600 ohms bring 3.4k, 19.1k, 39n and 10n down from 1,000 Hz to 922" {
  parts = parts_of(3_400_000, 19_100_000, 39_000_000, 10_000_000)
  expect parts.cutoff_hz(low_pass).round() == 1_000.0
  expect parts.cutoff_hz(Setup { ..low_pass, source: 600_000 }).round() == 922.0
}

// 400 ohms and the source make 1k. With an R2 of 4k, Q's sensitivity to that sum is 0.3.
test "Q's sensitivity to R1 leaves out the source's share" {
  parts = parts_of(400_000, 4_000_000, 100_000_000, 1_000_000)
  expect parts.sensitivities(Setup { ..low_pass, source: 600_000 })
    == Sensitivities { r1: 0.12, r2: -0.3, c1: 0.5, c2: -0.5, gain: 20.0 }
}

test "with a source, the sensitivities agree with the formulas" (source: Source, parts: Parts) {
  expect_low_pass_sensitivities(parts, source)
}

test "the sensitivities agree with the formulas when R1 and the source exceed any one part" {
  values: List<Value> = [1, 4_700_000, 1_000_000_000_000_000]
  parts = parts_of(each(values), each(values), each(values), each(values))
  expect_low_pass_sensitivities(parts, each(1, 1_000_000_000))
}

test "scaling the impedance changes nothing" {
  low = parts_of(1_130_000, 4_990_000, 330_000_000, 47_000_000)
  high = parts_of(113_000_000, 499_000_000, 3_300_000, 470_000)
  setup = each(low_pass, high_pass)
  expect low.cutoff_hz(setup) == high.cutoff_hz(setup) and low.q(setup) == high.q(setup)
}

test "halving the values changes no sensitivity" (parts: Parts) {
  [r1, r2, c1, c2] = parts.floats(0)
  q = sloped_q(r1, r2, c1, c2)
  found = parts.sensitivities(low_pass)
  expect found.r1 == without_noise(r1 * q.d[0] / q.v)
  expect found.r2 == without_noise(r2 * q.d[1] / q.v)
  expect found.c2 == without_noise(c2 * q.d[3] / q.v)
  expect found.gain == without_noise(q.d[4] / q.v)
}

test "rounding barely moves a large figure" (digits: Value) {
  figure = F64(digits) / 7.0 * each(1e-3, -1.0, 1e30)
  expect is_near(without_noise(figure), figure)
}

// Q's sensitivities to R1, R2 and the gain. Once rounded, equal figures may be a last place apart.
fn Parts.unrounded(self) -> (F64, F64, F64) {
  [r1, r2, c1, c2] = @floats(0)
  q = sloped_q(r1, r2, c1, c2)
  (r1 * q.d[0] / q.v, r2 * q.d[1] / q.v, q.d[4] / q.v)
}

// With a perfect source, a search covers only R1 <= R2. This is why that loses no circuit.
fn expect_smaller_first_is_as_good(parts: Parts) {
  (a, b) = (parts.r1_milliohms, parts.r2_milliohms)
  listed = Parts { ..parts, r1_milliohms: min(a, b), r2_milliohms: max(a, b) }
  swapped = Parts { ..parts, r1_milliohms: max(a, b), r2_milliohms: min(a, b) }
  expect is_near(listed.cutoff_hz(low_pass) / swapped.cutoff_hz(low_pass), 1.0)
  expect is_near(listed.q(low_pass) / swapped.q(low_pass), 1.0)

  (r1, r2, gain) = listed.unrounded()
  (swapped_r1, swapped_r2, swapped_gain) = swapped.unrounded()
  expect is_near(r1, swapped_r2) and is_near(r2, swapped_r1)
  expect gain <= swapped_gain or is_near(gain, swapped_gain)
}

test "the smaller resistor as R1 gives the same filter, and no more sensitive" (parts: Parts) {
  expect_smaller_first_is_as_good(parts)
}

test "the smaller resistor as R1 is as good when a sensitivity is halfway between two roundings" {
  expect_smaller_first_is_as_good(parts_of(494_618_650_073_648, 196_611, 260_316_963_651_928, 252))
}

// A high-pass search covers only C2 <= C1. This is why that loses no circuit.
test "the smaller capacitor as C2 gives the same high-pass, and no more sensitive" (parts: Parts) {
  (a, b) = (parts.c1_femtofarads, parts.c2_femtofarads)
  listed = Parts { ..parts, c1_femtofarads: max(a, b), c2_femtofarads: min(a, b) }
  swapped = Parts { ..parts, c1_femtofarads: min(a, b), c2_femtofarads: max(a, b) }
  expect is_near(listed.cutoff_hz(high_pass) / swapped.cutoff_hz(high_pass), 1.0)
  expect is_near(listed.q(high_pass) / swapped.q(high_pass), 1.0)

  gain = listed.sensitivities(high_pass).gain
  swapped_gain = swapped.sensitivities(high_pass).gain
  expect gain <= swapped_gain or is_near(gain, swapped_gain)
}
