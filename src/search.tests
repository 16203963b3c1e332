import random
import tasks

import ./circuit { Source, high_pass, low_pass }

const e6 = [10, 15, 22, 33, 47, 68]

// Returns the E6 values in `count` decades, of which the lowest is 10 times `unit`.
fn decades(unit: Int, count: Int) -> List<Value> {
  var values = List<Value>()
  for decade in 0..count {
    for digits in e6 { values.push(digits * unit * Int(10).pow(decade)) }
  }

  values
}

const resistors = decades(100_000, 2)   // 1k to 68k
const capacitors = decades(100_000, 2)  // 1n to 68n

const butterworth = Request {
  cutoff_hz: 1_000.0,
  q: 0.7071,
  tolerance: 0.05,
  max_spread: 10.0,
  max_sensitivity: 0.5,
}

// Tries every combination, with no window, no shortlist and no threads.
fn plain_search(rs: [Value], cs: [Value], request: Request, setup: Setup) -> List<Design> {
  var designs = List<Design>()
  for r1 in rs {
    for r2 in rs.filter(r => setup != low_pass or r >= r1) {
      for c1 in cs {
        for c2 in cs.filter(c => setup.response is :low_pass or c <= c1) {
          parts = Parts {
            r1_milliohms: r1,
            r2_milliohms: r2,
            c1_femtofarads: c1,
            c2_femtofarads: c2,
          }

          if request.judge(parts, setup) is some(design) { designs.push(design) }
        }
      }
    }
  }

  // The sort is stable, so ties stay in the order of the loops.
  designs.sort_by(design => design.combined_error)
  designs.truncate(request.max_results)
  designs
}

test "the search finds a Butterworth filter" {
  setup = each(low_pass, high_pass)
  found = best_designs(resistors, capacitors, butterworth, setup)
  expect not found.is_empty() and found == plain_search(resistors, capacitors, butterworth, setup)
}

fn pick<T: Copy>(edit rng: random.Rng, choices: [T]) -> T { choices[rng.below(choices.size)] }

test "the search finds just what trying every combination does, from E6 values" (seed: u64) {
  var rng = random.new(seed)
  var rs = List<Value>(), cs = List<Value>()
  for r in resistors {
    if rng.below(4) > 0 { rs.push(r) }
  }

  for c in capacitors {
    if rng.below(4) > 0 { cs.push(c) }
  }

  request = Request {
    cutoff_hz: 30.0 * F64(2_000).pow(rng.float()),
    q: 0.2 + 2.0 * rng.float(),
    tolerance: pick(edit rng, [0.02, 0.1, 0.3, 1.0, 50.0]),
    max_spread: pick(edit rng, [1.0, 4.7, 10.0, 22.0, F64.infinity()]),
    max_sensitivity: 0.5,
    max_gain_sensitivity: pick<F64?>(edit rng, [none, none, 1.0, 3.0]),
    max_results: pick(edit rng, [1, 2, 10, 10_000]),
  }

  source = pick<Source>(edit rng, [1, 50_000, 500_000, 20_000_000, 1_000_000_000])
  setup = each(low_pass, high_pass, Setup { ..low_pass, source })
  expected = plain_search(rs, cs, request, setup)
  expect best_designs(rs, cs, request, setup) == expected

  // With turns this short, each branch pauses often, or after every try.
  tries_per_turn = pick(edit rng, [0, 10, 100])
  expect best_designs(rs, cs, request, setup, tries_per_turn) == expected
}

type FewValues = List<Value> where it.size <= 5

test "the search finds just what trying every combination does, for any values and request" (
  rs: FewValues,
  cs: FewValues,
  request: Request,
  source: Source,
) {
  r_series = series.in_order(rs)
  c_series = series.in_order(cs)
  setup = each(low_pass, high_pass, Setup { ..low_pass, source })
  expect best_designs(r_series, c_series, request, setup)
    == plain_search(r_series, c_series, request, setup)
}

test "an exact match is found with no tolerance, and its ties come smallest resistors first" {
  parts = Parts {
    r1_milliohms: 10_000_000,
    r2_milliohms: 10_000_000,
    c1_femtofarads: 2_200_000,
    c2_femtofarads: 1_000_000,
  }

  request = Request {
    ..butterworth,
    cutoff_hz: parts.cutoff_hz(low_pass),
    q: parts.q(low_pass),
    tolerance: 0.0,
  }

  found = best_designs(resistors, capacitors, request, low_pass)
  expect found.map(design => design.parts.r1_milliohms) == [1_000_000, 10_000_000]
  expect found[1].parts == parts
}

test "a request that nothing meets has no designs" {
  request = each(
    Request { ..butterworth, cutoff_hz: 1e9 },
    Request { ..butterworth, max_spread: 1.5 },
    Request { ..butterworth, max_sensitivity: 0.4 },
    Request { ..butterworth, max_gain_sensitivity: 0.4 },
  )

  expect best_designs(resistors, capacitors, request, low_pass).is_empty()
}

test "a canceled search fails, and doesn't pass off what it has as the best" {
  setup = each(low_pass, high_pass)
  _ = tasks.within(1s, () => {
    _ = tasks.sleep(2s)
    expect best_designs(resistors, capacitors, butterworth, setup) fails Canceled {}
  })
}
