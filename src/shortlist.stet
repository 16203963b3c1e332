// Keeps the best of the designs that it's offered.

part proofs/shortlist

import ./circuit { Parts }
import ./design { Design, ResultLimit }

pub type Shortlist {
  pub readonly room: ResultLimit,
  pub readonly designs: List<Design> = [],
  // A design whose combined error is above this can't be among the best.
  pub readonly bar: F64 = F64.infinity(),
  // The bar that it began with. What's above that is left to the list that it's a copy of.
  pub readonly first_bar: ProofOnly<F64> = proof_only(F64.infinity()),
}
  claim every design in @designs { not design.combined_error.is_nan() }
  // The bar only comes down once there are enough designs under it to fill the list.
  claim identical(@bar, @first_bar)
    or @designs.count(design => design.combined_error <= @bar) >= @room

pub spec fn is_among(design: Design, designs: [Design]) -> Bool {
  any other in designs { identical(design, other) }
}

// Whether one design is listed ahead of another: by combined error, and then by R1, R2, C1 and C2.
pub spec fn outranks(a: Design, b: Design) -> Bool {
  a.combined_error < b.combined_error
    or (a.combined_error == b.combined_error and has_smaller_parts(a.parts, b.parts))
}

spec fn has_smaller_parts(a: Parts, b: Parts) -> Bool {
  if a.r1_milliohms != b.r1_milliohms { return a.r1_milliohms < b.r1_milliohms }
  if a.r2_milliohms != b.r2_milliohms { return a.r2_milliohms < b.r2_milliohms }
  if a.c1_femtofarads != b.c1_femtofarads { return a.c1_femtofarads < b.c1_femtofarads }
  a.c2_femtofarads < b.c2_femtofarads
}

pub spec fn has_no_repeats(designs: [Design]) -> Bool {
  designs.all_distinct(design => design.parts)
}

pub spec fn is_ranked(designs: [Design]) -> Bool {
  every j in 0..designs.size {
    every i in 0..j { outranks(designs[i], designs[j]) }
  }
}

// How many of the designs outrank this one.
spec fn rivals(design: Design, designs: [Design]) -> Int {
  designs.count(other => outranks(other, design))
}

spec fn has_equal(design: Design, designs: [Design]) -> Bool {
  any other in designs {
    other.parts == design.parts and other.combined_error == design.combined_error
  }
}

// Whether a design is in a list, or else the list has enough better ones to fill the room.
pub spec fn is_kept_or_outdone(design: Design, designs: [Design], room: Int) -> Bool {
  has_equal(design, designs) or rivals(design, designs) >= room
}

// Whether the design has had its chance, so that there's no need to offer it.
pub spec fn Shortlist.accounts_for(self, design: Design) -> Bool {
  not (design.combined_error <= @first_bar) or is_kept_or_outdone(design, @designs, @room)
}

// A design that's above the bar can be skipped.
pub proof fn bar_is_fair(shortlist: Shortlist) {
  claim every design: Design {
    if not (design.combined_error <= shortlist.bar) { shortlist.accounts_for(design) }
  }
}

pub fn Shortlist.new(room: ResultLimit) -> Shortlist { Shortlist { room } }

// Returns an empty list with the same room and bar, to be filled apart and then merged back.
pub fn Shortlist.empty_copy(self) -> Shortlist {
  Shortlist { room: @room, bar: @bar, first_bar: proof_only(@bar) }
}

pub fn Shortlist.offer(edit self, design: Design) {
  claim @room == old @room and identical(@first_bar, old @first_bar)
  claim every kept in @designs { identical(kept, design) or is_among(kept, old @designs) }
  claim if has_no_repeats(old @designs)
      and every kept in old @designs { kept.parts != design.parts } {
    has_no_repeats(@designs)
  }

  // Nothing is dropped unless enough better designs are kept.
  claim @accounts_for(design)
  claim every other: Design {
    if (old self).accounts_for(other) { @accounts_for(other) }
  }

  claim every other: Design {
    if other.combined_error <= @first_bar {
      rivals(other, @designs)
        >= min(rivals(other, old @designs) + Int(outranks(design, other)), @room)
    }
  }

  // It's written this way round to keep out a NaN, which couldn't be sorted.
  if not (design.combined_error <= @bar) { return }
  @designs.push(design)

  // Letting the list grow to twice its room spreads the cost of a sort over many offers.
  if @designs.size / 2 >= @room { @trim() }
}

// Offers each of the designs that an empty copy was filled with.
pub fn Shortlist.merge(edit self, found: [Design]) {
  spec are_new = has_no_repeats(old @designs)
    and has_no_repeats(found)
    and every kept in old @designs {
      every design in found { kept.parts != design.parts }
    }

  claim @room == old @room and identical(@first_bar, old @first_bar)
  claim every kept in @designs { is_among(kept, found) or is_among(kept, old @designs) }
  claim if are_new { has_no_repeats(@designs) }
  claim every other: Design {
    if (old self).accounts_for(other) or is_kept_or_outdone(other, found, @room) {
      @accounts_for(other)
    }
  }

  for at, design in found {
    invariant every kept in @designs { is_among(kept, found[..at]) or is_among(kept, old @designs) }
    invariant every other: Design {
      if (old self).accounts_for(other) or has_equal(other, found[..at]) { @accounts_for(other) }
    }

    invariant every other: Design {
      if other.combined_error <= @first_bar {
        rivals(other, @designs) >= min(rivals(other, found[..at]), @room)
      }
    }

    @offer(design)
  }
}

pub fn Shortlist.best_first(take self) -> List<Design> {
  claim result.size <= (old self).room
  claim every kept in result { is_among(kept, (old self).designs) }
  claim if has_no_repeats((old self).designs) { has_no_repeats(result) and is_ranked(result) }
  claim every design: Design {
    if is_kept_or_outdone(design, (old self).designs, (old self).room) {
      is_kept_or_outdone(design, result, (old self).room)
    }
  }

  @trim()
  @designs
}

// Sorts the designs, and drops those that there's no room for.
pub fn Shortlist.trim(edit self) {
  claim every kept in @designs { is_among(kept, old @designs) }
  claim if has_no_repeats(old @designs) { has_no_repeats(@designs) and is_ranked(@designs) }
  claim every design: Design {
    rivals(design, @designs) >= min(rivals(design, old @designs), @room)
  }

  claim every design: Design {
    if has_equal(design, old @designs) { is_kept_or_outdone(design, @designs, @room) }
  }

  @designs.sort_by(rank)
  spec sorted = @designs
  prove every design: Design { survives_cut(design, sorted, @room) } by {
    cut_is_fair(design, sorted, @room)
  }

  @designs.truncate(@room)
  if @designs.size == @room { @bar = @designs[@room - 1].combined_error }
}

// The parts break ties, so the order doesn't depend on which design was offered first.
fn rank(design: Design) -> (F64, Int, Int, Int, Int) {
  parts = design.parts
  (
    design.combined_error,
    parts.r1_milliohms,
    parts.r2_milliohms,
    parts.c1_femtofarads,
    parts.c2_femtofarads,
  )
}
