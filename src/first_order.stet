// Finds a resistor and a capacitor for the buffered first-order stage of an odd-order filter.

part proofs/first_order

import ./cancel { Canceled, may_go_on }
import ./circuit { Source, first_order_hz }
import ./design { ResultLimit, Target, Tolerance }
import ./series { Series, Value, all_ascend, is_before }

// The first-order stage that's wanted. Spread and sensitivity don't limit one.
pub data PairRequest {
  frequency_hz: Target,
  tolerance: Tolerance,
  max_results: ResultLimit,
  source: Source,
}

// A first-order stage's parts, and what they achieve. For low-pass, the resistor leads from the
// input to the buffer, and the capacitor from there to ground. For high-pass, they trade places.
pub data Pair {
  r_milliohms: Value,
  c_femtofarads: Value,
  // 1 / (2π R C), with any source's resistance added to R.
  frequency_hz: F64,
  // Relative to the target, so -0.01 is 1% low.
  error: F64,
}

// Whether a pair is made of the listed values, has their figures, and is within the tolerance.
spec fn qualifies(
  pair: Pair,
  resistors: [Value],
  capacitors: [Value],
  request: PairRequest,
) -> Bool {
  hz = first_order_hz(pair.r_milliohms, pair.c_femtofarads, request.source)
  resistors.has(pair.r_milliohms)
    and capacitors.has(pair.c_femtofarads)
    and identical(pair.frequency_hz, hz)
    and identical(pair.error, pair.frequency_hz / request.frequency_hz - 1.0)
    and pair.error.abs() <= request.tolerance
}

// Whether one pair is listed ahead of another: by the error's magnitude, and then by R and C.
spec fn outranks(a: Pair, b: Pair) -> Bool {
  if a.error.abs() != b.error.abs() { return a.error.abs() < b.error.abs() }
  if a.r_milliohms != b.r_milliohms { return a.r_milliohms < b.r_milliohms }
  a.c_femtofarads < b.c_femtofarads
}

spec fn is_ranked(pairs: [Pair]) -> Bool {
  every j in 0..pairs.size {
    every i in 0..j { outranks(pairs[i], pairs[j]) }
  }
}

spec fn is_listed(pair: Pair, pairs: [Pair]) -> Bool {
  any listed in pairs { identical(listed, pair) }
}

// Whether these pairs qualify and are in order, and none is left out unless the list is full of
// better ones.
pub spec fn are_the_best_pairs(
  pairs: [Pair],
  resistors: [Value],
  capacitors: [Value],
  request: PairRequest,
) -> Bool {
  (every pair in pairs { qualifies(pair, resistors, capacitors, request) })
    and is_ranked(pairs)
    and pairs.size <= request.max_results
    and every pair: Pair {
      if qualifies(pair, resistors, capacitors, request) and not is_listed(pair, pairs) {
        pairs.size == request.max_results and every listed in pairs { outranks(listed, pair) }
      }
    }
}

// There are few enough pairs to try them all.
pub fn best_pairs(resistors: Series, capacitors: Series, request: PairRequest) -> List<Pair>
    fails Canceled {
  claim if succeeds { are_the_best_pairs(result, resistors, capacitors, request) }
  claim succeeds or may_go_on returned false

  proof all_ascend(resistors)
  proof all_ascend(capacitors)
  var pairs = List<Pair>()
  for round, c in capacitors {
    invariant has_tried(pairs, resistors, capacitors, request, round, 0)

    if not may_go_on() { fail Canceled {} }

    for at, r in resistors {
      invariant has_tried(pairs, resistors, capacitors, request, round, at)

      frequency_hz = first_order_hz(r, c, request.source)
      error = frequency_hz / request.frequency_hz - 1.0
      if error.abs() <= request.tolerance {
        pairs.push(Pair { r_milliohms: r, c_femtofarads: c, frequency_hz, error })
      }
    }

    // Letting the list grow to twice its room spreads the cost of a sort over many pairs.
    if pairs.size / 2 >= request.max_results { keep_best(edit pairs, request.max_results) }
  }

  keep_best(edit pairs, request.max_results)
  pairs
}

fn keep_best(edit pairs: List<Pair>, room: ResultLimit) {
  proved require has_no_repeats(pairs) and every pair in pairs { not pair.error.is_nan() }

  claim has_no_repeats(pairs) and is_ranked(pairs) and pairs.size <= room
  claim every kept in pairs { is_listed(kept, old pairs) }
  claim every pair: Pair {
    if is_kept_or_outdone(pair, old pairs, room) { is_kept_or_outdone(pair, pairs, room) }
  }

  pairs.sort_by(pair => (pair.error.abs(), pair.r_milliohms, pair.c_femtofarads))
  spec sorted = pairs
  prove every pair: Pair { survives_cut(pair, sorted, room) } by { cut_is_fair(pair, sorted, room) }

  pairs.truncate(room)
}
