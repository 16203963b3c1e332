// Searches the combinations of values, skipping only those that can't be among the best.

part proofs/search

import parallel
import tasks

import ./circuit { Parts, fixed_sensitivity, cutoff_falls }
import ./design { Design, Request, meets }
import ./series { Series, Value }
import ./shortlist {
  Shortlist, bar_is_fair, has_no_repeats, is_best_first, is_kept_or_outdone, is_ranked, outranks,
}

// The search was stopped before it had tried everything.
pub data Canceled {}

pub Canceled is Shown {
  fn text(self) -> Text { "the search was canceled" }
}

// Lets other tasks run, and returns false if the search is canceled. Claims name this function,
// since they can't name one in `tasks`.
pub fn may_go_on() -> Bool { tasks.yield_now() }

spec fn can_be_bought(parts: Parts, resistors: [Value], capacitors: [Value]) -> Bool {
  resistors.has(parts.r1_milliohms)
    and resistors.has(parts.r2_milliohms)
    and capacitors.has(parts.c1_femtofarads)
    and capacitors.has(parts.c2_femtofarads)
}

// Whether a design is made of the listed values with the smaller resistor first, and meets the
// request.
pub spec fn qualifies(
  design: Design,
  resistors: [Value],
  capacitors: [Value],
  request: Request,
) -> Bool {
  can_be_bought(design.parts, resistors, capacitors)
    and design.parts.r1_milliohms <= design.parts.r2_milliohms
    and meets(design, request)
}

pub spec fn all_qualify(
  designs: [Design],
  resistors: [Value],
  capacitors: [Value],
  request: Request,
) -> Bool {
  every design in designs { qualifies(design, resistors, capacitors, request) }
}

// Whether every design that qualifies is listed, unless the list is full of better ones.
pub spec fn omits_none(
  designs: [Design],
  resistors: [Value],
  capacitors: [Value],
  request: Request,
) -> Bool {
  every design: Design {
    if qualifies(design, resistors, capacitors, request) {
      (any listed in designs { listed.parts == design.parts })
        or (designs.size == request.max_results
          and every listed in designs { outranks(listed, design) })
    }
  }
}

// Each C2 of a batch may fill a list of its own, and these are all held until they're merged. So a
// batch has room for about 100,000 designs, or 11 MB, unless that would leave too few to share out.
fn batch_size(request: Request) -> Size { max(100_000 / request.max_results, 8) }

// There's a round for each C1, which tries the values of C2 in parallel, a batch at a time. What
// one batch finds narrows the search in the next.
pub fn best_designs(resistors: Series, capacitors: Series, request: Request) -> List<Design>
    fails Canceled {
  claim if succeeds { all_qualify(result, resistors, capacitors, request) }
  claim if succeeds { is_best_first(result) and result.size <= request.max_results }
  claim if succeeds { has_no_repeats(result) and is_ranked(result) }
  claim if succeeds { omits_none(result, resistors, capacitors, request) }
  claim succeeds or may_go_on returned false

  // Every design would be rejected, and with no finds to narrow it, the search could take minutes.
  if request.max_sensitivity < fixed_sensitivity { return [] }

  proof all_ascend(capacitors)
  var shortlist = Shortlist.new(request.max_results)
  for round, c1 in capacitors {
    invariant has_merged(shortlist, resistors, capacitors, request, round, 0)

    var first = 0
    while first < capacitors.size {
      invariant 0 <= first <= capacitors.size
      invariant has_merged(shortlist, resistors, capacitors, request, round, first)

      if not may_go_on() { fail Canceled {} }

      batch = capacitors[first..].first_items(batch_size(request))
      found = parallel.map(batch, c2 => {
        best_with_capacitors(resistors, c1, c2, request, shortlist.branch())
      })

      spec bar = shortlist.bar
      proof bar_is_fair(shortlist)
      prove every at in 0..batch.size {
        is_answer(found[at], resistors, c1, capacitors[first + at], request, bar)
      }

      for at, designs in found {
        invariant has_merged(shortlist, resistors, capacitors, request, round, first + at)
        invariant every design: Design {
          design.combined_error <= bar or shortlist.accounts_for(design)
        }

        shortlist.merge(designs)
      }

      first += batch.size
    }
  }

  shortlist.best_first()
}

// Swapping the resistors leaves the cutoff and Q as they were, and the gain sensitivity is lower
// with the smaller one as R1. So that's the only order that's tried.
fn best_with_capacitors(
  resistors: Series,
  c1: Value,
  c2: Value,
  request: Request,
  take shortlist: Shortlist,
) -> List<Design> {
  require shortlist.designs.is_empty()

  proved require shortlist.room == request.max_results
    and identical(shortlist.bar, shortlist.first_bar)

  claim is_answer(result, resistors, c1, c2, request, (old shortlist).bar)

  if not request.allows_spread(c1, c2) { return [] }

  // The cutoff falls as either resistor grows. So the values of R2 that are near enough to the
  // target form a run, whose end only moves down as R1 moves up.
  proof all_ascend(resistors)
  var end = resistors.size
  for start, r1 in resistors {
    invariant identical(shortlist.first_bar, (old shortlist).bar)
    invariant has_tried(shortlist, resistors, c1, c2, request, start, resistors.size, end)

    if start >= end { break }

    for at in reverse start..end {
      invariant identical(shortlist.first_bar, (old shortlist).bar)
      invariant has_tried(shortlist, resistors, c1, c2, request, start, at, end)

      parts = Parts {
        r1_milliohms: r1,
        r2_milliohms: resistors[at],
        c1_femtofarads: c1,
        c2_femtofarads: c2,
      }

      reach = min(request.tolerance, shortlist.bar)
      cutoff_error = request.cutoff_error(parts)
      proof skips_are_fair(parts, request, shortlist)
      if cutoff_error > reach { break }

      if cutoff_error < -reach {
        end = at
      } else if request.combined_error(parts) <= shortlist.bar {
        if request.judge(parts) is some(design) { shortlist.offer(design) }
      }
    }
  }

  shortlist.best_first()
}
