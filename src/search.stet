// Searches the combinations of values, skipping only those that can't be among the best.

import parallel
import tasks

import ./circuit { Parts, capacitor_sensitivity }
import ./design { Design, Request, meets }
import ./series { Series, Value }
import ./shortlist { Shortlist, is_best_first }

// The search was stopped before it had tried everything.
pub data Canceled {}

pub Canceled is Shown {
  fn text(self) -> Text { "the search was canceled" }
}

spec fn can_be_bought(parts: Parts, resistors: [Value], capacitors: [Value]) -> Bool {
  resistors.has(parts.r1_milliohms)
    and resistors.has(parts.r2_milliohms)
    and capacitors.has(parts.c1_femtofarads)
    and capacitors.has(parts.c2_femtofarads)
}

// Whether every design is made of the listed values, and meets the request.
pub spec fn all_qualify(
  designs: [Design],
  resistors: [Value],
  capacitors: [Value],
  request: Request,
) -> Bool {
  every design in designs {
    can_be_bought(design.parts, resistors, capacitors) and meets(design, request)
  }
}

// There's a round for each C1, which tries each C2 in parallel. What one round finds narrows the
// search in the next.
pub fn best_designs(resistors: Series, capacitors: Series, request: Request) -> List<Design>
    fails Canceled {
  claim if succeeds { all_qualify(result, resistors, capacitors, request) }
  claim if succeeds { is_best_first(result) and result.size <= request.max_results }

  // Every design would be rejected, and with no finds to narrow it, the search could take minutes.
  if request.max_sensitivity < capacitor_sensitivity { return [] }

  var shortlist = Shortlist.new(request.max_results)
  for c1 in capacitors {
    invariant all_qualify(shortlist.designs, resistors, capacitors, request)

    if not tasks.yield_now() { fail Canceled {} }

    found = parallel.map(capacitors, c2 => {
      best_with_capacitors(resistors, c1, c2, request, shortlist.branch())
    })

    for design in found.flatten() {
      invariant all_qualify(shortlist.designs, resistors, capacitors, request)

      shortlist.offer(design)
    }
  }

  shortlist.best_first()
}

// Swapping the resistors leaves the cutoff and Q as they were, and the gain sensitivity is lower
// with the smaller one as R1. So that's the only order that's tried.
fn best_with_capacitors(
  resistors: Series,
  c1: Value,
  c2: Value,
  request: Request,
  take shortlist: Shortlist,
) -> List<Design> {
  require shortlist.designs.is_empty()

  claim all_qualify(result, resistors, [c1, c2], request)

  if not request.allows_spread(c1, c2) { return [] }

  // The cutoff falls as either resistor grows. So the values of R2 that are near enough to the
  // target form a run, whose end only moves down as R1 moves up.
  var end = resistors.size
  for start, r1 in resistors {
    invariant all_qualify(shortlist.designs, resistors, [c1, c2], request)

    if start >= end { break }

    for at in reverse start..end {
      parts = Parts {
        r1_milliohms: r1,
        r2_milliohms: resistors[at],
        c1_femtofarads: c1,
        c2_femtofarads: c2,
      }

      reach = min(request.tolerance, shortlist.bar)
      cutoff_error = request.cutoff_error(parts)
      if cutoff_error > reach { break }

      if cutoff_error < -reach {
        end = at
      } else if request.combined_error(parts) <= shortlist.bar {
        if request.judge(parts) is some(design) { shortlist.offer(design) }
      }
    }
  }

  shortlist.best_first()
}
