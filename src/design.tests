import ./circuit { high_pass, low_pass }

// 1k, 4k, 100n and 1n give 7957.7 Hz, a Q of 4 and a gain sensitivity of 20.
const sample = Parts {
  r1_milliohms: 1_000_000,
  r2_milliohms: 4_000_000,
  c1_femtofarads: 100_000_000,
  c2_femtofarads: 1_000_000,
}

const loose = Request {
  cutoff_hz: 8_000.0,
  q: 3.2,
  tolerance: 1_000.0,
  max_spread: 1_000.0,
  max_sensitivity: 1.0,
}

fn Request.accepts(self, parts: Parts, setup: Setup = low_pass) -> Bool {
  @judge(parts, setup) is not none
}

test "a design reports what it achieves, and its signed errors" {
  design = loose.judge(sample, low_pass) else panic("the sample meets the request")
  expect design.parts == sample and design.sensitivities.gain == 20.0
  expect design.cutoff_hz.to_fixed(3) == "7957.747" and design.q == 4.0
  expect design.cutoff_error.to_fixed(6) == "-0.005282" and design.q_error == 0.25
  expect design.combined_error.to_fixed(6) == "0.255282"
}

test "the tolerance applies to each error by itself, on both sides" {
  expect Request { ..loose, tolerance: 0.25 }.accepts(sample)
  expect not Request { ..loose, tolerance: 0.249 }.accepts(sample)
  expect not Request { ..loose, tolerance: 0.25, q: 5.4 }.accepts(sample)
  expect not Request { ..loose, tolerance: 0.25, cutoff_hz: each(6_300.0, 10_700.0) }.accepts(
    sample
  )
}

test "a Q of exactly 5.5 is within 10% of 5" {
  parts = Parts {
    r1_milliohms: 18_000_000,
    r2_milliohms: 22_000_000,
    c1_femtofarads: 220_000_000,
    c2_femtofarads: 1_800_000,
  }

  expect Request { ..loose, cutoff_hz: 440.0, q: 5.0, tolerance: 0.1 }.accepts(parts)
}

test "a spread may be exactly at the limit, whichever part is larger" {
  (a, b) = each((2_200_000, 10_340_000), (10_340_000, 2_200_000))
  parts = each(
    Parts { r1_milliohms: a, r2_milliohms: b, c1_femtofarads: a, c2_femtofarads: a },
    Parts { r1_milliohms: a, r2_milliohms: a, c1_femtofarads: a, c2_femtofarads: b },
  )

  expect Request { ..loose, max_spread: 4.7 }.accepts(parts)
  expect not Request { ..loose, max_spread: 4.699999 }.accepts(parts)
}

test "a component sensitivity of 0.5 is always met, and less never is" (parts: Parts) {
  open = Request { ..loose, tolerance: 1e30, max_spread: F64.infinity() }
  setup = each(low_pass, high_pass)
  expect Request { ..open, max_sensitivity: 0.5 }.accepts(parts, setup)
  expect not Request { ..open, max_sensitivity: 0.499999 }.accepts(parts, setup)
}

test "the gain sensitivity has a limit of its own" {
  expect Request { ..loose, max_gain_sensitivity: 20.0 }.accepts(sample)
  expect not Request { ..loose, max_gain_sensitivity: 19.999 }.accepts(sample)
}

test "2k, 2.7k, 470n and 100p meet a limit of 2,000 on gain sensitivity, which is just theirs" {
  parts = Parts {
    r1_milliohms: 2_000_000,
    r2_milliohms: 2_700_000,
    c1_femtofarads: 470_000_000,
    c2_femtofarads: 100_000,
  }

  expect Request { ..loose, max_spread: 4_700.0, max_gain_sensitivity: 2_000.0 }.accepts(parts)
}

test "an error in Q that's huge is still within a larger tolerance" {
  expect Request { ..loose, q: 1e-300, tolerance: 1e305 }.accepts(sample)
}

type Digits = Int where 1 <= it <= 999
type Decade = Int where 0 <= it <= 8

// Returns the float that a caller gets by writing this many thousandths as a decimal.
fn thousandths(count: Int) -> F64 { F64(count) / 1_000.0 }

const unlimited = Request { ..loose, tolerance: F64.max_value(), max_spread: F64.infinity() }

// The gain sensitivity is R1 C1 / (C2 (R1 + R2)), so these capacitors make it just the limit.
test "a gain sensitivity of any size may be at its limit, and not above it" (
  r1: Digits,
  r2: Digits,
  digits: Digits,
  decade: Decade,
) {
  count = digits * Int(10).pow(decade)
  parts = Parts {
    r1_milliohms: r1 * 1_000,
    r2_milliohms: r2 * 1_000,
    c1_femtofarads: count * (r1 + r2),
    c2_femtofarads: r1 * 1_000,
  }

  expect Request { ..unlimited, max_gain_sensitivity: thousandths(count) }.accepts(parts)
  expect not Request { ..unlimited, max_gain_sensitivity: thousandths(count - 1) }.accepts(parts)
}

// With equal resistors, Q is half the root of C1 / C2. The target is Q / 10^decade.
test "an error in Q of any size may be at the tolerance, and not above it" (
  r: Digits,
  c: Digits,
  q: Digits,
  decade: Decade,
) {
  parts = Parts {
    r1_milliohms: r * 1_000,
    r2_milliohms: r * 1_000,
    c1_femtofarads: 4 * q * q * c,
    c2_femtofarads: c,
  }

  times = F64(Int(10).pow(decade))
  request = Request { ..unlimited, cutoff_hz: parts.cutoff_hz(low_pass), q: F64(q) / times }
  expect Request { ..request, tolerance: times - 1.0 }.accepts(parts)
  expect decade == 0 or not Request { ..request, tolerance: times - 1.001 }.accepts(parts)
}

test "the spread is that of the resistors that are bought, without the source" {
  setup = Setup { ..low_pass, source: 3_000_000 }  // With R1, this makes 4k, the same as R2.
  parts = Parts { ..sample, c1_femtofarads: 1_000_000 }
  expect Request { ..loose, max_spread: 4.0 }.accepts(parts, setup)
  expect not Request { ..loose, max_spread: 3.999 }.accepts(parts, setup)

  equal = Parts { ..parts, r1_milliohms: 4_000_000 }
  expect Request { ..loose, max_spread: 1.0 }.accepts(equal, setup)
}
