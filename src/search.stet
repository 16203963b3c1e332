// Searches the combinations of values, skipping only those that can't be among the best.
//
// The work is divided up like this:
// - A round takes one C1, with each C2 that may go with it. Rounds run one after another.
// - A batch takes as many of a round's C2s as there's memory for. Batches run one after another
//   too. What each finds is merged into the main shortlist, whose bar narrows the search in the
//   next.
// - A branch takes one C2 of a batch, and tries the resistors with a shortlist of its own. A try is
//   one choice of all four parts.
// - A turn runs a batch's unfinished branches in parallel, after a check for a cancel. With a fine
//   table, even one branch can take minutes, so a batch may need many turns.
// - A share is the part of a turn's tries that one branch gets. The branch then pauses until the
//   next turn.

part proofs/search

import ./answer { all_qualify, are_the_best, qualifies }
import ./cancel { Canceled, may_go_on }
import ./circuit { Parts, Setup, cutoff_falls, fixed_sensitivity }
import ./design { Design, Request, meets }
import ./ranking { has_no_repeats }
import ./series { Series, Value, all_ascend, is_before }
import ./shortlist { Shortlist, bar_is_fair, is_kept_or_outdone }

// Each branch may fill its shortlist, and these are all held until they're merged. So a batch has
// room for about 100,000 designs, or 11 MB, unless that would leave too few branches for the cores.
fn batch_size(request: Request) -> Size { max(100_000 / request.max_results, 8) }

// A turn is sized for this many cores, as the limit on a poll's time is. It doesn't limit how many
// are used.
const assumed_cores = 4

// On those cores a turn takes a few milliseconds, or a quarter of a second if every try is
// differentiated and ranked.
const usual_tries_per_turn = 2_000_000

// Runs every round, a batch at a time.
pub fn best_designs(
  resistors: Series,
  capacitors: Series,
  request: Request,
  setup: Setup,
  tries_per_turn: Size = usual_tries_per_turn,
) -> List<Design> fails Canceled {
  claim if succeeds { are_the_best(result, resistors, capacitors, request, setup) }
  claim succeeds or may_go_on returned false

  // Every design would be rejected, and with no finds to narrow it, the search could take minutes.
  if request.max_sensitivity < fixed_sensitivity { return [] }

  proof all_ascend(capacitors)
  var shortlist = Shortlist<Design>.new(request.max_results)
  for round, c1 in capacitors {
    invariant has_merged(shortlist, resistors, capacitors, request, setup, round, capacitors, 0)

    partners = partners_of(c1, capacitors, request, setup)
    proof all_ascend(partners)
    var first = 0
    while first < partners.size {
      invariant 0 <= first <= partners.size
      invariant has_merged(shortlist, resistors, capacitors, request, setup, round, partners, first)

      batch = partners[first..].first_items(batch_size(request))
      branches = search_batch(resistors, c1, batch, request, setup, shortlist, tries_per_turn)

      spec bar = shortlist.bar
      proof bar_is_fair(shortlist)
      prove every at in 0..batch.size {
        is_answer(
          branches[at].shortlist.items,
          resistors,
          c1,
          partners[first + at],
          request,
          setup,
          bar,
        )
      }

      for at, branch in branches {
        invariant has_merged(
          shortlist,
          resistors,
          capacitors,
          request,
          setup,
          round,
          partners,
          first + at,
        )
        invariant every design: Design {
          design.combined_error <= bar or shortlist.accounts_for(design)
        }

        shortlist.merge(branch.shortlist.items)
      }

      first += batch.size
    }
  }

  shortlist.best_first()
}

// Returns the values of C2 that may go with this C1.
fn partners_of(c1: Value, capacitors: Series, request: Request, setup: Setup) -> Series {
  claim every c2: Value {
    result.has(c2)
      == (capacitors.has(c2)
        and request.allows_spread(c1, c2)
        and (setup.response is :low_pass or c2 <= c1))
  }

  capacitors.filter(
    c2 => (setup.response is :low_pass or c2 <= c1) and request.allows_spread(c1, c2)
  )
}

// The search with one pair of capacitors, which can pause and go on. It takes each R1 from the
// smallest up, and for each of those takes R2 from the largest down. Its positions are in the
// series of resistors.
type Branch {
  c2: Value,
  shortlist: Shortlist<Design>,
  // The R1 that it's trying. This is the size of the series once the branch is finished.
  r1_at: Size,
  // The values of R2 from here on are done with, for that R1.
  r2_done_from: Size,
  // The values of R2 from here on are too large for that R1, and for every later one.
  r2_end: Size,
}

// Runs turns until each C2's branch is finished, and returns the branches.
fn search_batch(
  resistors: Series,
  c1: Value,
  batch: [Value],
  request: Request,
  setup: Setup,
  main: Shortlist<Design>,
  tries_per_turn: Size,
) -> List<Branch> fails Canceled {
  proved require main.room == request.max_results
  proved require setup.response is :low_pass or every c2 in batch { c2 <= c1 }

  claim if succeeds {
    result.size == batch.size and every at, c2 in batch {
      is_answer(result[at].shortlist.items, resistors, c1, c2, request, setup, main.bar)
    }
  }

  claim succeeds or may_go_on returned false

  proof all_ascend(resistors)
  var branches = batch.map(c2 => {
    Branch {
      c2,
      shortlist: main.empty_copy(),
      r1_at: 0,
      r2_done_from: resistors.size,
      r2_end: resistors.size,
    }
  })

  loop {
    invariant are_on_track(branches, resistors, c1, batch, request, setup, main.bar)

    unfinished = branches.count(branch => branch.r1_at < resistors.size)
    if unfinished == 0 { return branches }
    if not may_go_on() { fail Canceled {} }

    // A branch runs on just one core, so it mustn't get more than one core's part of the turn.
    share = tries_per_turn / max(unfinished, assumed_cores)
    branches.parallel_each((_, edit branch) => {
      branch.advance(resistors, c1, request, setup, share)
    })
  }
}

// Goes on until the branch is finished, or has had more than its share of tries.
fn Branch.advance(
  edit self,
  resistors: Series,
  c1: Value,
  request: Request,
  setup: Setup,
  share: Size,
) {
  proved require setup.response is :low_pass or @c2 <= c1
  proved require is_on_track(self, resistors, c1, request, setup)

  claim is_on_track(self, resistors, c1, request, setup)
  claim @c2 == old @c2 and identical(@shortlist.first_bar, old @shortlist.first_bar)

  if @r1_at == resistors.size { return }

  // The cutoff falls as either resistor grows. So the values of R2 that are near enough to the
  // target form a run, whose end only moves down as R1 moves up.
  proof all_ascend(resistors)
  c2 = @c2
  var r2_done_from = @r2_done_from, r2_end = @r2_end, tries = 0
  for r1_at in @r1_at..resistors.size {
    invariant identical(@shortlist.first_bar, old @shortlist.first_bar)
    invariant has_tried(@shortlist, resistors, c1, c2, request, setup, r1_at, r2_done_from, r2_end)

    // R2 may be smaller than R1 wherever swapping them makes a different filter.
    lowest = if setup.response is :high_pass or setup.source > 0 { 0 } else { r1_at }
    if lowest >= r2_end { break }

    r1 = resistors[r1_at]
    for r2_at in reverse lowest..r2_done_from {
      invariant identical(@shortlist.first_bar, old @shortlist.first_bar)
      invariant has_tried(@shortlist, resistors, c1, c2, request, setup, r1_at, r2_at, r2_end)

      tries += 1
      parts = Parts {
        r1_milliohms: r1,
        r2_milliohms: resistors[r2_at],
        c1_femtofarads: c1,
        c2_femtofarads: c2,
      }

      reach = min(request.tolerance, @shortlist.bar)
      cutoff_error = request.cutoff_error(parts, setup)
      proof skips_are_fair(parts, request, setup, @shortlist)
      if cutoff_error > reach { break }

      if cutoff_error < -reach {
        r2_end = r2_at
      } else if request.combined_error(parts, setup) <= error_limit(request, @shortlist.bar) {
        if request.judge(parts, setup) is some(design) { @shortlist.offer(design) }
      }

      // A pause needs this, just as the next try does.
      prove has_tried(@shortlist, resistors, c1, c2, request, setup, r1_at, r2_at, r2_end)

      // At the top of the loop, this test would make an ordinary search 10% slower.
      if tries > share {
        (@r1_at, @r2_done_from, @r2_end) = (r1_at, r2_at, r2_end)
        return
      }
    }

    r2_done_from = r2_end
  }

  @r1_at = resistors.size
  @shortlist.trim()
}

// Returns the largest combined error that's worth judging. The tolerance limits each of its two
// terms, which rules out most choices even before there's a bar.
fn error_limit(request: Request, bar: F64) -> F64 {
  min(request.tolerance + request.tolerance, bar)
}
