// Why the values that the search skips can't be among the best, and how far its loops have got.

part of search

// Whether both have the same capacitors, and neither of the first's resistors is the larger.
spec fn is_no_larger(a: Parts, b: Parts) -> Bool {
  a.r1_milliohms <= b.r1_milliohms
    and a.r2_milliohms <= b.r2_milliohms
    and a.c1_femtofarads == b.c1_femtofarads
    and a.c2_femtofarads == b.c2_femtofarads
}

proof fn error_grows(cutoff: F64, higher: F64, target: F64) {
  require 0.0 < cutoff <= higher <= 1e18, target > 0.0, target.is_finite()

  claim cutoff / target - 1.0 <= higher / target - 1.0

  prove cutoff / target <= higher / target
}

proof fn error_falls(smaller: Parts, larger: Parts, request: Request, setup: Setup) {
  require is_no_larger(smaller, larger)

  claim request.cutoff_error(larger, setup) <= request.cutoff_error(smaller, setup)

  cutoff_falls(smaller, larger, setup)
  error_grows(larger.cutoff_hz(setup), smaller.cutoff_hz(setup), request.cutoff_hz)
}

// Whether the search skips this design because of what it saw when it tried some parts.
spec fn is_ruled_out(
  design: Design,
  tried: Parts,
  request: Request,
  setup: Setup,
  bar: F64,
) -> Bool {
  reach = min(request.tolerance, bar)
  error = request.cutoff_error(tried, setup)
  (error > reach and is_no_larger(design.parts, tried))
    or (error < -reach and is_no_larger(tried, design.parts))
    or (design.parts == tried
      and not (request.combined_error(tried, setup) <= error_limit(request, bar)))
}

proof fn sum_is_no_smaller(a: F64, b: F64) {
  require not a.is_nan(), not b.is_nan()

  claim a.abs() <= a.abs() + b.abs()
}

proof fn sum_is_at_most_twice(a: F64, b: F64, limit: F64) {
  require a.abs() <= limit, b.abs() <= limit, limit.is_finite()

  claim a.abs() + b.abs() <= limit + limit

  prove a.abs() + b.abs() <= a.abs() + limit
}

proof fn is_above_bar(design: Design, tried: Parts, request: Request, setup: Setup, bar: F64) {
  require meets(design, request, setup), is_ruled_out(design, tried, request, setup, bar)

  claim not (design.combined_error <= bar)

  sum_is_no_smaller(design.cutoff_error, design.q_error)
  sum_is_at_most_twice(design.cutoff_error, design.q_error, request.tolerance)

  if is_no_larger(design.parts, tried) { error_falls(design.parts, tried, request, setup) }
  if is_no_larger(tried, design.parts) { error_falls(tried, design.parts, request, setup) }
}

proof fn skips_are_fair(
  tried: Parts,
  request: Request,
  setup: Setup,
  shortlist: Shortlist<Design>,
) {
  claim every design: Design {
    if meets(design, request, setup)
        and is_ruled_out(design, tried, request, setup, shortlist.bar) {
      shortlist.accounts_for(design)
    }
  } by {
    is_above_bar(design, tried, request, setup, shortlist.bar)
    bar_is_fair(shortlist)
  }
}

// Whether a design qualifies, and has just these capacitors.
spec fn qualifies_with(
  design: Design,
  resistors: [Value],
  c1: Value,
  c2: Value,
  request: Request,
  setup: Setup,
) -> Bool {
  design.parts.c1_femtofarads == c1
    and design.parts.c2_femtofarads == c2
    and qualifies(design, resistors, [c1, c2], request, setup)
}

// What a branch hands back: the best designs with its capacitors, of those that are within its bar.
spec fn is_answer(
  designs: [Design],
  resistors: [Value],
  c1: Value,
  c2: Value,
  request: Request,
  setup: Setup,
  bar: F64,
) -> Bool {
  (every design in designs { qualifies_with(design, resistors, c1, c2, request, setup) })
    and has_no_repeats(designs)
    and every design: Design {
      if qualifies_with(design, resistors, c1, c2, request, setup)
          and design.combined_error <= bar {
        is_kept_or_outdone(design, designs, request.max_results)
      }
    }
}

spec fn is_merged(
  parts: Parts,
  capacitors: [Value],
  round: Int,
  partners: [Value],
  at: Int,
) -> Bool {
  is_before(parts.c1_femtofarads, capacitors, round)
    or (is_before(parts.c1_femtofarads, capacitors, round + 1)
      and is_before(parts.c2_femtofarads, partners, at))
}

// The main list, after `round` values of C1, and then `at` of the next one's partners.
spec fn has_merged(
  shortlist: Shortlist<Design>,
  resistors: [Value],
  capacitors: [Value],
  request: Request,
  setup: Setup,
  round: Int,
  partners: [Value],
  at: Int,
) -> Bool {
  shortlist.room == request.max_results
    and identical(shortlist.first_bar, F64.infinity())
    and all_qualify(shortlist.items, resistors, capacitors, request, setup)
    and has_no_repeats(shortlist.items)
    and (every kept in shortlist.items { is_merged(kept.parts, capacitors, round, partners, at) })
    and every design: Design {
      if qualifies(design, resistors, capacitors, request, setup)
          and is_merged(design.parts, capacitors, round, partners, at) {
        shortlist.accounts_for(design)
      }
    }
}

spec fn is_passed(parts: Parts, resistors: [Value], r1_at: Int, r2_at: Int) -> Bool {
  is_before(parts.r1_milliohms, resistors, r1_at)
    or (is_before(parts.r1_milliohms, resistors, r1_at + 1)
      and not is_before(parts.r2_milliohms, resistors, r2_at))
}

// A branch, after `r1_at` values of R1, and then the values of R2 down to `r2_at`. Those from
// `r2_end` on are too large for any R1 that's left.
spec fn has_tried(
  shortlist: Shortlist<Design>,
  resistors: [Value],
  c1: Value,
  c2: Value,
  request: Request,
  setup: Setup,
  r1_at: Int,
  r2_at: Int,
  r2_end: Int,
) -> Bool {
  shortlist.room == request.max_results
    and has_no_repeats(shortlist.items)
    and (every kept in shortlist.items {
      qualifies_with(kept, resistors, c1, c2, request, setup)
        and is_passed(kept.parts, resistors, r1_at, r2_at)
    })
    and every design: Design {
      if qualifies_with(design, resistors, c1, c2, request, setup)
          and not shortlist.accounts_for(design) {
        not is_passed(design.parts, resistors, r1_at, r2_at)
          and is_before(design.parts.r2_milliohms, resistors, r2_end)
      }
    }
}

// Whether a branch has tried all that its positions say.
spec fn is_on_track(
  branch: Branch,
  resistors: [Value],
  c1: Value,
  request: Request,
  setup: Setup,
) -> Bool {
  Branch { c2, shortlist, r1_at, r2_done_from, r2_end } = branch
  r1_at <= resistors.size
    and r2_done_from <= resistors.size
    and r2_end <= resistors.size
    and has_tried(shortlist, resistors, c1, c2, request, setup, r1_at, r2_done_from, r2_end)
}

// Whether there's such a branch for each C2, and they all began with this bar.
spec fn are_on_track(
  branches: [Branch],
  resistors: [Value],
  c1: Value,
  batch: [Value],
  request: Request,
  setup: Setup,
  bar: F64,
) -> Bool {
  branches.size == batch.size and every at, branch in branches {
    branch.c2 == batch[at]
      and identical(branch.shortlist.first_bar, bar)
      and is_on_track(branch, resistors, c1, request, setup)
  }
}
