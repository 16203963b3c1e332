import tasks

const resistors: List<Value> = [1_000_000, 2_200_000, 10_000_000]   // 1k, 2.2k and 10k
const capacitors: List<Value> = [1_000_000, 2_200_000, 10_000_000]  // 1n, 2.2n and 10n

const near_7_khz = PairRequest {
  frequency_hz: 7_200.0,
  tolerance: 0.01,
  max_results: 10,
  source: 0,
}

fn values_of(pairs: [Pair]) -> List<(Int, Int)> {
  pairs.map(pair => (pair.r_milliohms, pair.c_femtofarads))
}

test "a pair has its frequency and signed error, and ties come smallest resistor first" {
  found = best_pairs(resistors, capacitors, near_7_khz)
  expect values_of(found) == [(2_200_000, 10_000_000), (10_000_000, 2_200_000)]
  expect found[0].frequency_hz.to_fixed(3) == "7234.316"
    and found[0].error.to_fixed(6) == "0.004766"

  high = best_pairs(resistors, capacitors, PairRequest { ..near_7_khz, frequency_hz: 7_300.0 })
  expect high[0].error.to_fixed(6) == "-0.008998"
}

test "a source adds to the resistor, which is still listed as the one to buy" {
  found = best_pairs(resistors, capacitors, PairRequest { ..near_7_khz, source: 1_200_000 })
  expect values_of(found) == [(1_000_000, 10_000_000)]
  expect found[0].frequency_hz.to_fixed(3) == "7234.316"
}

test "a pair may be exactly at the tolerance, and not beyond it" {
  error = best_pairs(resistors, capacitors, near_7_khz)[0].error
  at_limit = PairRequest { ..near_7_khz, tolerance: error }
  expect best_pairs(resistors, capacitors, at_limit).size == 2

  beyond = PairRequest { ..near_7_khz, tolerance: error.nextafter(0.0) }
  expect best_pairs(resistors, capacitors, beyond).is_empty()
}

// Lists every pair, and sorts them once.
fn plain_search(rs: [Value], cs: [Value], request: PairRequest) -> List<(Int, Int)> {
  var found = List<(F64, Int, Int)>()
  for r in rs {
    for c in cs {
      error = (first_order_hz(r, c, request.source) / request.frequency_hz - 1.0).abs()
      if error <= request.tolerance { found.push((error, r, c)) }
    }
  }

  // The sort is stable, so ties stay in the order of the loops.
  found.sort_by(each => each.0)
  found.first_items(request.max_results).map(((_, r, c)) => (r, c))
}

test "the search finds just what sorting every pair does" (
  rs: List<Value>,
  cs: List<Value>,
  request: PairRequest,
) {
  (r_series, c_series) = (series.in_order(rs), series.in_order(cs))
  expect values_of(best_pairs(r_series, c_series, request))
    == plain_search(r_series, c_series, request)
}

test "the search finds just what sorting every pair does, when many tie and the list overflows" {
  values: List<Value> = List.filled_by(12, i => (i + 1) * 1_000_000)
  request = PairRequest {
    frequency_hz: each(1_000.0, 13_263.0, 1e6),
    tolerance: each(0.01, 0.5, 1e3),
    max_results: each(1, 2, 7, 100, Int.max_value()),
    source: each(0, 1_000_000),
  }

  expect values_of(best_pairs(values, values, request)) == plain_search(values, values, request)
}

test "a canceled search fails, and doesn't pass off what it has as the best" {
  _ = tasks.within(1s, () => {
    _ = tasks.sleep(2s)
    expect best_pairs(resistors, capacitors, near_7_khz) fails Canceled {}
  })
}
