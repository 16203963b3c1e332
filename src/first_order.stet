// Finds a resistor and a capacitor for the buffered first-order stage of an odd-order filter.

part proofs/first_order

import ./cancel { Canceled, may_go_on }
import ./circuit { Source, first_order_hz }
import ./design { ResultLimit, Target, Tolerance }
import ./ranking { Ranked, has_no_repeats, is_among, is_ranked }
import ./series { Series, Value, all_ascend, is_before }
import ./shortlist { Shortlist }

// The first-order stage that's wanted. Spread and sensitivity don't limit one.
pub data PairRequest {
  frequency_hz: Target,
  tolerance: Tolerance,
  max_results: ResultLimit,
  source: Source,
}

// A first-order stage's parts, and what they achieve. For low-pass, the resistor leads from the
// input to the buffer, and the capacitor from there to ground. For high-pass, they trade places.
pub data Pair {
  r_milliohms: Value,
  c_femtofarads: Value,
  // 1 / (2π R C), with any source's resistance added to R.
  frequency_hz: F64,
  // Relative to the target, so -0.01 is 1% low.
  error: F64,
}

pub Pair is Ranked {
  Choice = (Value, Value)

  fn miss(self) -> F64 { @error.abs() }

  fn tie_breaker(self) -> (Int, Int) { (@r_milliohms, @c_femtofarads) }

  spec fn choice(self) -> (Value, Value) { (@r_milliohms, @c_femtofarads) }

  // By the error's magnitude, and then by R and C.
  spec fn outranks(self, other: Pair) -> Bool {
    if @error.abs() != other.error.abs() { return @error.abs() < other.error.abs() }
    if @r_milliohms != other.r_milliohms { return @r_milliohms < other.r_milliohms }
    @c_femtofarads < other.c_femtofarads
  }
}

// Whether a pair is made of the listed values, has their figures, and is within the tolerance.
spec fn qualifies(
  pair: Pair,
  resistors: [Value],
  capacitors: [Value],
  request: PairRequest,
) -> Bool {
  hz = first_order_hz(pair.r_milliohms, pair.c_femtofarads, request.source)
  resistors.has(pair.r_milliohms)
    and capacitors.has(pair.c_femtofarads)
    and identical(pair.frequency_hz, hz)
    and identical(pair.error, pair.frequency_hz / request.frequency_hz - 1.0)
    and pair.error.abs() <= request.tolerance
}

// Whether these pairs qualify and are in order, and none is left out unless the list is full of
// better ones.
pub spec fn are_the_best_pairs(
  pairs: [Pair],
  resistors: [Value],
  capacitors: [Value],
  request: PairRequest,
) -> Bool {
  (every pair in pairs { qualifies(pair, resistors, capacitors, request) })
    and is_ranked(pairs)
    and pairs.size <= request.max_results
    and every pair: Pair {
      if qualifies(pair, resistors, capacitors, request) and not is_among(pair, pairs) {
        pairs.size == request.max_results and every listed in pairs { listed.outranks(pair) }
      }
    }
}

// There are few enough pairs to try them all, so this needs none of the skipping, batches or
// branches of the search for designs.
pub fn best_pairs(resistors: Series, capacitors: Series, request: PairRequest) -> List<Pair>
    fails Canceled {
  claim if succeeds { are_the_best_pairs(result, resistors, capacitors, request) }
  claim succeeds or may_go_on returned false

  proof all_ascend(resistors)
  proof all_ascend(capacitors)
  var shortlist = Shortlist<Pair>.new(request.max_results)
  for round, c in capacitors {
    invariant has_tried(shortlist, resistors, capacitors, request, round, 0)

    if not may_go_on() { fail Canceled {} }

    for at, r in resistors {
      invariant has_tried(shortlist, resistors, capacitors, request, round, at)

      frequency_hz = first_order_hz(r, c, request.source)
      error = frequency_hz / request.frequency_hz - 1.0
      if error.abs() <= request.tolerance {
        shortlist.add(Pair { r_milliohms: r, c_femtofarads: c, frequency_hz, error })
      }
    }

    // As R nears its best value, each pair may beat the last. Making room for each would be slow.
    shortlist.make_room()
  }

  shortlist.best_first()
}
