import random

import ./family { Family }

test "a first-order section is at half power at its frequency, and a second-order one has gain Q" {
  expect gain_db([:first_order(3.0)], 3.0).is_near(half_power_db, 1e-14)
  expect gain_db([:second_order(3.0, 10.0)], 3.0).is_near(20.0, 1e-14)
}

test "Butterworth and Bessel filters are at half power at the cutoff" {
  expect half_power(each(Family.butterworth, Family.bessel).sections(each(1..=10)))
    .is_near(1.0, 1e-12)
}

test "a Chebyshev filter is at half power where its polynomial says" {
  (order, ripple_db) = (each(1..=10), each(0.01, 1.0, 3.0))
  peak = F64(10).pow(ripple_db / 10.0)
  allowed = if order % 2 == 0 { 2.0 * peak - 1.0 } else { 1.0 }
  expected = ((allowed / (peak - 1.0)).sqrt().acosh() / F64(order)).cosh()
  expect half_power(Family.chebyshev(ripple_db).sections(order)).is_near(expected, 1e-9)
}

// At 1,000 the first section has lost 60 dB, so a Q of 707.107 brings the gain back to half power.
test "a narrow peak in the stopband counts if it reaches half power, however barely" {
  expect half_power([:first_order(1.0), :second_order(1_000.0, 707.107)]).is_near(1_000.0, 0.001)
  expect half_power([:first_order(1.0), :second_order(1_000.0, 707.106)]).is_near(1.0, 0.001)
}

// These are as far as any parts can be from a target.
test "half power is found for the most extreme sections" {
  frequency = each(1e-22, 1.0, 1e22)
  expect (half_power([:first_order(frequency)]) / frequency).is_near(1.0, 1e-12)
  expect (half_power([:second_order(frequency, 1e-15)]) / frequency).is_near(1e-15, 1e-27)
  expect (half_power([:second_order(frequency, 2e7)]) / frequency).is_near(1.553773974, 1e-9)
}

// Returns sections from a hundredth of the cutoff to 100 times it, with Qs from 0.01 to a million.
fn wild_sections(edit rng: random.Rng) -> List<Section> {
  var sections = List<Section>()
  if rng.below(2) == 0 {
    sections.push(:first_order(F64(10).pow(4.0 * rng.float() - 2.0)))
  }

  for _ in 0..=rng.below(4) {
    frequency = F64(10).pow(4.0 * rng.float() - 2.0)
    sections.push(:second_order(frequency, F64(10).pow(8.0 * rng.float() - 2.0)))
  }

  sections
}

// Returns a fixed grid, and a finer one across each resonance.
fn probes(sections: [Section]) -> List<F64> {
  var found = List.filled_by(4_000, i => F64(10).pow(F64(i - 3_000) / 400.0))
  for section in sections {
    if section is :second_order(frequency, q) and q > 2.0 {
      for i in -400..=400 { found.push(frequency * (1.0 + F64(i) / (200.0 * q))) }
    }
  }

  found
}

test "the gain crosses half power there, and never comes back to it" (seed: u64) {
  var rng = random.new(seed)
  sections = wild_sections(edit rng)
  found = half_power(sections)
  expect gain_db(sections, found * (1.0 - 1e-9)) > half_power_db
  expect probes(sections)
    .all(at => at <= found * (1.0 + 1e-9) or gain_db(sections, at) < half_power_db)
}

test "the gain never bulges more than a step allows for" (seed: u64) {
  var rng = random.new(seed)
  sections = wild_sections(edit rng)
  share = each(0.002, 0.25)
  for at in probes(sections) {
    step = share * distance_to_pole(sections, at)
    line = (gain_db(sections, at) + gain_db(sections, at - step)) / 2.0
    expect gain_db(sections, at - step / 2.0).is_near(line, bulge_db(sections.size, share))
  }
}

test "the deviation's steps are a tenth of its promised accuracy" {
  expect bulge_db(10, deviation_share) < 0.0001
}

test "a filter doesn't deviate from itself" {
  sections = Family.chebyshev(3.0).sections(10)
  expect deviation_db(sections, sections) == 0.0
}

test "the deviation counts either way, up to the cutoff and no further" {
  (a, b) = each((1.0, 2.0), (2.0, 1.0))
  expected = 10.0 * F64(2.0 / 1.25).log10()
  expect deviation_db([:first_order(a)], [:first_order(b)]).is_near(expected, 1e-12)
}

// The two differ only in Q, so they're furthest apart at their frequency, by the ratio of their Qs.
test "the deviation takes in a peak of any sharpness, anywhere in the passband" {
  (frequency, q) = (each(1e-22, 0.001, 0.777, 0.999_999), each(0.01, 100.0, 1e7))
  found = deviation_db([:second_order(frequency, 2.0 * q)], [:second_order(frequency, q)])
  expect found.is_near(20.0 * F64(2).log10(), 0.0001)
}

test "the deviation is the largest that fine sampling finds" (seed: u64) {
  var rng = random.new(seed)
  built = wild_sections(edit rng)
  ideal = Family.chebyshev(0.01 + 2.99 * rng.float()).sections(1 + rng.below(10))

  var sampled = 0.0
  for at in probes(built + ideal) + List.filled_by(10_001, i => F64(i) / 10_000.0) {
    if at <= 1.0 {
      sampled = max(sampled, (gain_db(built, at) - gain_db(ideal, at)).abs())
    }
  }

  expect deviation_db(built, ideal).is_near(sampled, 0.001)
}
