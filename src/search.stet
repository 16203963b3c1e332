// Searches the combinations of values, skipping only those that can't be among the best.

part proofs/search

import parallel
import tasks

import ./circuit { Parts, Setup, cutoff_falls, fixed_sensitivity }
import ./design { Design, Request, meets }
import ./series { Series, Value }
import ./shortlist {
  Shortlist, bar_is_fair, has_no_repeats, is_best_first, is_kept_or_outdone, is_ranked, outranks,
}

// The search was stopped before it had tried everything.
pub data Canceled {}

pub Canceled is Shown {
  fn text(self) -> Text { "the search was canceled" }
}

// Lets other tasks run, and returns false if the search is canceled. Claims name this function,
// since they can't name one in `tasks`.
pub fn may_go_on() -> Bool { tasks.yield_now() }

spec fn can_be_bought(parts: Parts, resistors: [Value], capacitors: [Value]) -> Bool {
  resistors.has(parts.r1_milliohms)
    and resistors.has(parts.r2_milliohms)
    and capacitors.has(parts.c1_femtofarads)
    and capacitors.has(parts.c2_femtofarads)
}

// Swapping a low-pass stage's resistors, or a high-pass stage's capacitors, leaves the cutoff and Q
// as they were. This is the order that has the lower gain sensitivity, and the only one listed. But
// a source adds to just one of the resistors, so then the two orders are different filters.
spec fn is_listed_order(parts: Parts, setup: Setup) -> Bool {
  match setup.response {
    :low_pass => setup.source > 0 or parts.r1_milliohms <= parts.r2_milliohms
    :high_pass => parts.c2_femtofarads <= parts.c1_femtofarads
  }
}

// Whether a design is made of the listed values in that order, and meets the request.
pub spec fn qualifies(
  design: Design,
  resistors: [Value],
  capacitors: [Value],
  request: Request,
  setup: Setup,
) -> Bool {
  can_be_bought(design.parts, resistors, capacitors)
    and is_listed_order(design.parts, setup)
    and meets(design, request, setup)
}

pub spec fn all_qualify(
  designs: [Design],
  resistors: [Value],
  capacitors: [Value],
  request: Request,
  setup: Setup,
) -> Bool {
  every design in designs { qualifies(design, resistors, capacitors, request, setup) }
}

// Whether every design that qualifies is listed, unless the list is full of better ones.
pub spec fn omits_none(
  designs: [Design],
  resistors: [Value],
  capacitors: [Value],
  request: Request,
  setup: Setup,
) -> Bool {
  every design: Design {
    if qualifies(design, resistors, capacitors, request, setup) {
      (any listed in designs { listed.parts == design.parts })
        or (designs.size == request.max_results
          and every listed in designs { outranks(listed, design) })
    }
  }
}

// Whether these are the designs that a search should list: the best that qualify, in order.
pub spec fn are_the_best(
  designs: [Design],
  resistors: [Value],
  capacitors: [Value],
  request: Request,
  setup: Setup,
) -> Bool {
  all_qualify(designs, resistors, capacitors, request, setup)
    and is_best_first(designs)
    and designs.size <= request.max_results
    and has_no_repeats(designs)
    and is_ranked(designs)
    and omits_none(designs, resistors, capacitors, request, setup)
}

// Whether there's a first design whenever any qualifies, and none has a smaller error than it.
pub spec fn leads_with_the_best(
  designs: [Design],
  resistors: [Value],
  capacitors: [Value],
  request: Request,
  setup: Setup,
) -> Bool {
  every design: Design {
    if qualifies(design, resistors, capacitors, request, setup) {
      designs.size > 0 and designs[0].combined_error <= design.combined_error
    }
  }
}

// Each C2 of a batch may fill a list of its own, and these are all held until they're merged. So a
// batch has room for about 100,000 designs, or 11 MB, unless that would leave too few to share out.
fn batch_size(request: Request) -> Size { max(100_000 / request.max_results, 8) }

// There's a round for each C1, which tries the values of C2 in parallel, a batch at a time. What
// one batch finds narrows the search in the next.
pub fn best_designs(
  resistors: Series,
  capacitors: Series,
  request: Request,
  setup: Setup,
) -> List<Design> fails Canceled {
  claim if succeeds { all_qualify(result, resistors, capacitors, request, setup) }

  claim if succeeds { is_best_first(result) and result.size <= request.max_results }
  claim if succeeds { has_no_repeats(result) and is_ranked(result) }
  claim if succeeds { omits_none(result, resistors, capacitors, request, setup) }
  claim succeeds or may_go_on returned false

  // Every design would be rejected, and with no finds to narrow it, the search could take minutes.
  if request.max_sensitivity < fixed_sensitivity { return [] }

  proof all_ascend(capacitors)
  var shortlist = Shortlist.new(request.max_results)
  for round, c1 in capacitors {
    invariant has_merged(shortlist, resistors, capacitors, request, setup, round, 0)

    var first = 0
    while first < capacitors.size {
      invariant 0 <= first <= capacitors.size
      invariant has_merged(shortlist, resistors, capacitors, request, setup, round, first)

      if not may_go_on() { fail Canceled {} }

      batch = capacitors[first..].first_items(batch_size(request))
      found = parallel.map(batch, c2 => {
        best_with_capacitors(resistors, c1, c2, request, setup, shortlist.branch())
      })

      spec bar = shortlist.bar
      proof bar_is_fair(shortlist)
      prove every at in 0..batch.size {
        is_answer(found[at], resistors, c1, capacitors[first + at], request, setup, bar)
      }

      for at, designs in found {
        invariant has_merged(shortlist, resistors, capacitors, request, setup, round, first + at)
        invariant every design: Design {
          design.combined_error <= bar or shortlist.accounts_for(design)
        }

        shortlist.merge(designs)
      }

      first += batch.size
    }
  }

  shortlist.best_first()
}

fn best_with_capacitors(
  resistors: Series,
  c1: Value,
  c2: Value,
  request: Request,
  setup: Setup,
  take shortlist: Shortlist,
) -> List<Design> {
  require shortlist.designs.is_empty()

  proved require shortlist.room == request.max_results
    and identical(shortlist.bar, shortlist.first_bar)

  claim is_answer(result, resistors, c1, c2, request, setup, (old shortlist).bar)

  if not request.allows_spread(c1, c2) { return [] }
  if setup.response is :high_pass and c2 > c1 { return [] }

  // The cutoff falls as either resistor grows. So the values of R2 that are near enough to the
  // target form a run, whose end only moves down as R1 moves up.
  proof all_ascend(resistors)
  var end = resistors.size
  for start, r1 in resistors {
    invariant identical(shortlist.first_bar, (old shortlist).bar)
    invariant has_tried(shortlist, resistors, c1, c2, request, setup, start, resistors.size, end)

    // R2 may be smaller than R1 wherever swapping them makes a different filter.
    lowest = if setup.response is :high_pass or setup.source > 0 { 0 } else { start }
    if lowest >= end { break }

    for at in reverse lowest..end {
      invariant identical(shortlist.first_bar, (old shortlist).bar)
      invariant has_tried(shortlist, resistors, c1, c2, request, setup, start, at, end)

      parts = Parts {
        r1_milliohms: r1,
        r2_milliohms: resistors[at],
        c1_femtofarads: c1,
        c2_femtofarads: c2,
      }

      reach = min(request.tolerance, shortlist.bar)
      cutoff_error = request.cutoff_error(parts, setup)
      proof skips_are_fair(parts, request, setup, shortlist)
      if cutoff_error > reach { break }

      if cutoff_error < -reach {
        end = at
      } else if request.combined_error(parts, setup) <= shortlist.bar {
        if request.judge(parts, setup) is some(design) { shortlist.offer(design) }
      }
    }
  }

  shortlist.best_first()
}
