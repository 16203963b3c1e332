// How far the search for pairs has got.

part of first_order

spec fn is_tried(pair: Pair, resistors: [Value], capacitors: [Value], round: Int, at: Int) -> Bool {
  is_before(pair.c_femtofarads, capacitors, round)
    or (is_before(pair.c_femtofarads, capacitors, round + 1)
      and is_before(pair.r_milliohms, resistors, at))
}

// The list, after `round` capacitors, and then `at` resistors.
spec fn has_tried(
  shortlist: Shortlist<Pair>,
  resistors: [Value],
  capacitors: [Value],
  request: PairRequest,
  round: Int,
  at: Int,
) -> Bool {
  shortlist.room == request.max_results
    and identical(shortlist.first_bar, F64.infinity())
    and has_no_repeats(shortlist.items)
    and (every pair in shortlist.items {
      qualifies(pair, resistors, capacitors, request)
        and is_tried(pair, resistors, capacitors, round, at)
    })
    and every pair: Pair {
      if qualifies(pair, resistors, capacitors, request)
          and is_tried(pair, resistors, capacitors, round, at) {
        shortlist.accounts_for(pair)
      }
    }
}
