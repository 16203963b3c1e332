// Checks each family's sections against its definition, which says nothing of poles.

import ./cascade { gain_db }

const families: List<Family> = [:butterworth, :bessel, :chebyshev(0.01), :chebyshev(3.0)]
const frequencies = [0.0, 0.1, 0.25, 0.4, 0.55, 0.7, 0.85, 0.95, 1.0, 1.05, 1.5, 3.0, 1e6]

test "an odd order begins with its one first-order section, and Q rises from there" {
  order = each(1..=10)
  sections = each(families).sections(order)
  expect sections.size == (order + 1) / 2
  expect (sections[0] is :first_order(_)) == (order % 2 == 1)

  var last_q = 0.5
  for section in sections[order % 2..] {
    :second_order(_, q) = section else panic("only the first may be first-order")
    expect q > last_q
    last_q = q
  }
}

test "a Butterworth filter's loss is 1 + f^2n" {
  order = each(1..=10)
  for at in frequencies {
    expected = -10.0 * (1.0 + at.powi(2 * order)).log10()
    expect gain_db(Family.butterworth.sections(order), at).is_near(expected, 1e-11)
  }
}

fn chebyshev_polynomial(order: Order, x: F64) -> F64 {
  var before = 1.0, value = x
  for _ in 1..order { (before, value) = (value, 2.0 * x * value - before) }
  value
}

fn expect_chebyshev(order: Order, ripple_db: Ripple) {
  epsilon_squared = F64(10).pow(ripple_db / 10.0) - 1.0
  peak_db = if order % 2 == 0 { ripple_db } else { 0.0 }
  sections = Family.chebyshev(ripple_db).sections(order)
  for at in frequencies {
    loss = 1.0 + epsilon_squared * chebyshev_polynomial(order, at).powi(2)
    expect gain_db(sections, at).is_near(peak_db - 10.0 * loss.log10(), 1e-11)
  }
}

test "a Chebyshev filter follows its polynomial, above 0 dB if it's even and below if it's odd" {
  expect_chebyshev(each(1..=10), each(0.01, 0.5, 1.0, 3.0))
}

test "a Chebyshev filter follows its polynomial for any ripple" (order: Order, ripple_db: Ripple) {
  expect_chebyshev(order, ripple_db)
}

// Returns the coefficients of the transfer function's denominator, lowest power first.
fn multiplied_out(sections: [Section]) -> List<F64> {
  var product: List<F64> = [1.0]
  for section in sections {
    factor: List<F64> = match section {
      :first_order(frequency) => [1.0, 1.0 / frequency]
      :second_order(frequency, q) => [1.0, 1.0 / (frequency * q), 1.0 / (frequency * frequency)]
    }

    var next = List.filled(product.size + factor.size - 1, 0.0)
    for i, a in product {
      for j, b in factor { next[i + j] += a * b }
    }

    product = next
  }

  product
}

fn factorial(n: Int) -> F64 { F64(n + 1).gamma() }

test "a Bessel filter has the reverse Bessel polynomial, and half power at its cutoff" {
  n = each(1..=10)
  sections = Family.bessel.sections(n)
  expect gain_db(sections, 1.0).is_near(10.0 * F64(0.5).log10(), 1e-12)

  // The polynomial's first two coefficients are equal, so ours show how it was scaled.
  found = multiplied_out(sections)
  expected = List.filled_by(n + 1, k => {
    factorial(2 * n - k) / (F64(2).powi(n - k) * factorial(k) * factorial(n - k))
  })

  expect found.size == expected.size
  for k, coefficient in found {
    expect (coefficient / found[1].powi(k) / (expected[k] / expected[0])).is_near(1.0, 1e-13)
  }
}
