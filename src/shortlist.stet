// Keeps the best of the designs that it's offered.

import ./circuit { Parts }
import ./design { Design, ResultLimit }

pub type Shortlist {
  pub readonly room: ResultLimit,
  pub readonly designs: List<Design> = [],
  // A design whose combined error is above this can't be among the best.
  pub readonly bar: F64 = F64.infinity(),
}
  claim every design in @designs { not design.combined_error.is_nan() }

pub spec fn is_among(design: Design, designs: [Design]) -> Bool {
  any other in designs { identical(design, other) }
}

// Whether one design is listed ahead of another: by combined error, and then by R1, R2, C1 and C2.
pub spec fn outranks(a: Design, b: Design) -> Bool {
  a.combined_error < b.combined_error
    or (a.combined_error == b.combined_error and has_smaller_parts(a.parts, b.parts))
}

spec fn has_smaller_parts(a: Parts, b: Parts) -> Bool {
  if a.r1_milliohms != b.r1_milliohms { return a.r1_milliohms < b.r1_milliohms }
  if a.r2_milliohms != b.r2_milliohms { return a.r2_milliohms < b.r2_milliohms }
  if a.c1_femtofarads != b.c1_femtofarads { return a.c1_femtofarads < b.c1_femtofarads }
  a.c2_femtofarads < b.c2_femtofarads
}

pub spec fn has_no_repeats(designs: [Design]) -> Bool {
  designs.all_distinct(design => design.parts)
}

pub spec fn is_ranked(designs: [Design]) -> Bool {
  every j in 0..designs.size {
    every i in 0..j { outranks(designs[i], designs[j]) }
  }
}

pub fn Shortlist.new(room: ResultLimit) -> Shortlist { Shortlist { room } }

// Returns an empty list with the same bar, for a thread to fill and hand back.
pub fn Shortlist.branch(self) -> Shortlist { Shortlist { room: @room, bar: @bar } }

pub fn Shortlist.offer(edit self, design: Design) {
  claim @room == old @room
  claim every kept in @designs { identical(kept, design) or is_among(kept, old @designs) }
  claim if has_no_repeats(old @designs)
      and every kept in old @designs { kept.parts != design.parts } {
    has_no_repeats(@designs)
  }

  // It's written this way round to keep out a NaN, which couldn't be sorted.
  if not (design.combined_error <= @bar) { return }
  @designs.push(design)

  // Letting the list grow to twice its room spreads the cost of a sort over many offers.
  if @designs.size / 2 >= @room { @trim() }
}

// Offers each of the designs that a branch found.
pub fn Shortlist.merge(edit self, found: [Design]) {
  spec are_new = has_no_repeats(old @designs)
    and has_no_repeats(found)
    and every kept in old @designs {
      every design in found { kept.parts != design.parts }
    }

  claim @room == old @room
  claim every kept in @designs { is_among(kept, found) or is_among(kept, old @designs) }
  claim if are_new { has_no_repeats(@designs) }

  for at, design in found {
    invariant every kept in @designs { is_among(kept, found[..at]) or is_among(kept, old @designs) }

    @offer(design)
  }
}

pub spec fn is_best_first(designs: [Design]) -> Bool {
  every i in 1..designs.size { designs[i - 1].combined_error <= designs[i].combined_error }
}

pub fn Shortlist.best_first(take self) -> List<Design> {
  claim is_best_first(result) and result.size <= (old self).room
  claim every kept in result { is_among(kept, (old self).designs) }
  claim if has_no_repeats((old self).designs) { has_no_repeats(result) and is_ranked(result) }

  @trim()
  @designs
}

fn Shortlist.trim(edit self) {
  claim every kept in @designs { is_among(kept, old @designs) }
  claim if has_no_repeats(old @designs) { has_no_repeats(@designs) and is_ranked(@designs) }

  @designs.sort_by(rank)
  @designs.truncate(@room)
  if @designs.size == @room { @bar = @designs[@room - 1].combined_error }
}

// The parts break ties, so the order doesn't depend on which design was offered first.
fn rank(design: Design) -> (F64, Int, Int, Int, Int) {
  parts = design.parts
  (
    design.combined_error,
    parts.r1_milliohms,
    parts.r2_milliohms,
    parts.c1_femtofarads,
    parts.c2_femtofarads,
  )
}
