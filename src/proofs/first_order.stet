// How far the search for pairs has got, and why cutting its list loses only pairs that are outdone.

part of first_order

spec fn has_no_repeats(pairs: [Pair]) -> Bool {
  pairs.all_distinct(pair => (pair.r_milliohms, pair.c_femtofarads))
}

// How many of the pairs outrank this one.
spec fn rivals(pair: Pair, pairs: [Pair]) -> Int { pairs.count(other => outranks(other, pair)) }

spec fn is_kept_or_outdone(pair: Pair, pairs: [Pair], room: Int) -> Bool {
  is_listed(pair, pairs) or rivals(pair, pairs) >= room
}

spec fn is_tried(pair: Pair, resistors: [Value], capacitors: [Value], round: Int, at: Int) -> Bool {
  is_before(pair.c_femtofarads, capacitors, round)
    or (is_before(pair.c_femtofarads, capacitors, round + 1)
      and is_before(pair.r_milliohms, resistors, at))
}

// The list, after `round` capacitors, and then `at` resistors.
spec fn has_tried(
  pairs: [Pair],
  resistors: [Value],
  capacitors: [Value],
  request: PairRequest,
  round: Int,
  at: Int,
) -> Bool {
  has_no_repeats(pairs)
    and (every pair in pairs {
      qualifies(pair, resistors, capacitors, request)
        and is_tried(pair, resistors, capacitors, round, at)
    })
    and every pair: Pair {
      if qualifies(pair, resistors, capacitors, request)
          and is_tried(pair, resistors, capacitors, round, at) {
        is_kept_or_outdone(pair, pairs, request.max_results)
      }
    }
}

spec fn survives_cut(pair: Pair, sorted: [Pair], room: Int) -> Bool {
  require room >= 1

  if is_kept_or_outdone(pair, sorted, room) {
    is_kept_or_outdone(pair, sorted[..min(room, sorted.size)], room)
  }
}

// If a pair or one of its rivals is past the cut, then all that are kept are its rivals.
proof fn cut_is_fair(pair: Pair, sorted: [Pair], room: Int) {
  require room >= 1, is_ranked(sorted)
  require every other in sorted { not other.error.is_nan() }

  claim survives_cut(pair, sorted, room)

  if room < sorted.size {
    prove rivals(pair, sorted) == rivals(pair, sorted[..room]) + rivals(pair, sorted[room..])
  }
}
