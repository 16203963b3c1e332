// Searches the combinations of values, skipping only those that can't be among the best.

part proofs/search

import ./answer { all_qualify, omits_none, qualifies }
import ./cancel { Canceled, may_go_on }
import ./circuit { Parts, Setup, cutoff_falls, fixed_sensitivity }
import ./design { Design, Request, meets }
import ./series { Series, Value, all_ascend, is_before }
import ./shortlist {
  Shortlist, bar_is_fair, has_no_repeats, is_best_first, is_kept_or_outdone, is_ranked,
}

// Each C2 of a batch may fill a list of its own, and these are all held until they're merged. So a
// batch has room for about 100,000 designs, or 11 MB, unless that would leave too few to share out.
fn batch_size(request: Request) -> Size { max(100_000 / request.max_results, 8) }

// About how many choices of parts are tried between two checks for a cancel. On four cores that
// takes a few milliseconds, or a quarter of a second if every choice is differentiated and ranked.
const usual_tries_per_turn = 2_000_000

// There's a round for each C1, which tries the values of C2 in parallel, a batch at a time. What
// one batch finds narrows the search in the next.
pub fn best_designs(
  resistors: Series,
  capacitors: Series,
  request: Request,
  setup: Setup,
  tries_per_turn: Size = usual_tries_per_turn,
) -> List<Design> fails Canceled {
  claim if succeeds { all_qualify(result, resistors, capacitors, request, setup) }

  claim if succeeds { is_best_first(result) and result.size <= request.max_results }
  claim if succeeds { has_no_repeats(result) and is_ranked(result) }
  claim if succeeds { omits_none(result, resistors, capacitors, request, setup) }
  claim succeeds or may_go_on returned false

  // Every design would be rejected, and with no finds to narrow it, the search could take minutes.
  if request.max_sensitivity < fixed_sensitivity { return [] }

  proof all_ascend(capacitors)
  var shortlist = Shortlist.new(request.max_results)
  for round, c1 in capacitors {
    invariant has_merged(shortlist, resistors, capacitors, request, setup, round, capacitors, 0)

    partners = partners_of(c1, capacitors, request, setup)
    proof all_ascend(partners)
    var first = 0
    while first < partners.size {
      invariant 0 <= first <= partners.size
      invariant has_merged(shortlist, resistors, capacitors, request, setup, round, partners, first)

      batch = partners[first..].first_items(batch_size(request))
      branches = search_batch(resistors, c1, batch, request, setup, shortlist, tries_per_turn)

      spec bar = shortlist.bar
      proof bar_is_fair(shortlist)
      prove every at in 0..batch.size {
        is_answer(
          branches[at].shortlist.designs,
          resistors,
          c1,
          partners[first + at],
          request,
          setup,
          bar,
        )
      }

      for at, branch in branches {
        invariant has_merged(
          shortlist,
          resistors,
          capacitors,
          request,
          setup,
          round,
          partners,
          first + at,
        )
        invariant every design: Design {
          design.combined_error <= bar or shortlist.accounts_for(design)
        }

        shortlist.merge(branch.shortlist.designs)
      }

      first += batch.size
    }
  }

  shortlist.best_first()
}

// Returns the values of C2 that may go with this C1.
fn partners_of(c1: Value, capacitors: Series, request: Request, setup: Setup) -> Series {
  claim every c2: Value {
    result.has(c2)
      == (capacitors.has(c2)
        and request.allows_spread(c1, c2)
        and (setup.response is :low_pass or c2 <= c1))
  }

  capacitors.filter(
    c2 => (setup.response is :low_pass or c2 <= c1) and request.allows_spread(c1, c2)
  )
}

// The search with one pair of capacitors, which can pause and go on. Its positions are in the
// series of resistors.
type Branch {
  c2: Value,
  shortlist: Shortlist,
  // The R1 that it's trying. This is the size of the series once the branch is finished.
  start: Size,
  // The values of R2 from here on are done with, for that R1.
  done_from: Size,
  // The values of R2 from here on are too large for any R1 that's left.
  end: Size,
}

// Returns a finished branch for each C2. With a fine table, even one can take minutes. So they run
// in turns, and share out each turn's tries.
fn search_batch(
  resistors: Series,
  c1: Value,
  batch: [Value],
  request: Request,
  setup: Setup,
  main: Shortlist,
  tries_per_turn: Size,
) -> List<Branch> fails Canceled {
  proved require main.room == request.max_results
  proved require setup.response is :low_pass or every c2 in batch { c2 <= c1 }

  claim if succeeds {
    result.size == batch.size and every at, c2 in batch {
      is_answer(result[at].shortlist.designs, resistors, c1, c2, request, setup, main.bar)
    }
  }

  claim succeeds or may_go_on returned false

  proof all_ascend(resistors)
  var branches = batch.map(c2 => {
    Branch {
      c2,
      shortlist: main.branch(),
      start: 0,
      done_from: resistors.size,
      end: resistors.size,
    }
  })

  loop {
    invariant are_on_track(branches, resistors, c1, batch, request, setup, main.bar)

    unfinished = branches.count(branch => branch.start < resistors.size)
    if unfinished == 0 { return branches }
    if not may_go_on() { fail Canceled {} }

    // A branch runs on just one core, so it mustn't get more than one core's part of the turn.
    share = tries_per_turn / max(unfinished, 4)
    branches.parallel_each((_, edit branch) => {
      branch.advance(resistors, c1, request, setup, share)
    })
  }
}

// Goes on until the branch is finished, or has had more than its share of tries.
fn Branch.advance(
  edit self,
  resistors: Series,
  c1: Value,
  request: Request,
  setup: Setup,
  share: Size,
) {
  proved require setup.response is :low_pass or @c2 <= c1
  proved require is_on_track(self, resistors, c1, request, setup)

  claim is_on_track(self, resistors, c1, request, setup)
  claim @c2 == old @c2 and identical(@shortlist.first_bar, old @shortlist.first_bar)

  if @start == resistors.size { return }

  // The cutoff falls as either resistor grows. So the values of R2 that are near enough to the
  // target form a run, whose end only moves down as R1 moves up.
  proof all_ascend(resistors)
  c2 = @c2
  var done_from = @done_from, end = @end, tries = 0
  for start in @start..resistors.size {
    invariant identical(@shortlist.first_bar, old @shortlist.first_bar)
    invariant has_tried(@shortlist, resistors, c1, c2, request, setup, start, done_from, end)

    // R2 may be smaller than R1 wherever swapping them makes a different filter.
    lowest = if setup.response is :high_pass or setup.source > 0 { 0 } else { start }
    if lowest >= end { break }

    r1 = resistors[start]
    for at in reverse lowest..done_from {
      invariant identical(@shortlist.first_bar, old @shortlist.first_bar)
      invariant has_tried(@shortlist, resistors, c1, c2, request, setup, start, at, end)

      tries += 1
      parts = Parts {
        r1_milliohms: r1,
        r2_milliohms: resistors[at],
        c1_femtofarads: c1,
        c2_femtofarads: c2,
      }

      reach = min(request.tolerance, @shortlist.bar)
      cutoff_error = request.cutoff_error(parts, setup)
      proof skips_are_fair(parts, request, setup, @shortlist)
      if cutoff_error > reach { break }

      if cutoff_error < -reach {
        end = at
      } else if request.combined_error(parts, setup) <= error_limit(request, @shortlist.bar) {
        if request.judge(parts, setup) is some(design) { @shortlist.offer(design) }
      }

      // A pause needs this, just as the next try does.
      prove has_tried(@shortlist, resistors, c1, c2, request, setup, start, at, end)

      // At the top of the loop, this test would make an ordinary search 10% slower.
      if tries > share {
        (@start, @done_from, @end) = (start, at, end)
        return
      }
    }

    done_from = end
  }

  @start = resistors.size
  @shortlist.trim()
}

// Returns the largest combined error that's worth judging. The tolerance limits each of its two
// terms, which rules out most choices even before there's a bar.
fn error_limit(request: Request, bar: F64) -> F64 {
  min(request.tolerance + request.tolerance, bar)
}
