// Keeps the best of the designs that it's offered.

import ./design { Design, ResultLimit }

pub type Shortlist {
  pub readonly room: ResultLimit,
  pub readonly designs: List<Design> = [],
  // A design whose combined error is above this can't be among the best.
  pub readonly bar: F64 = F64.infinity(),
}
  claim every design in @designs { not design.combined_error.is_nan() }

pub spec fn is_among(design: Design, designs: [Design]) -> Bool {
  any other in designs { identical(design, other) }
}

pub fn Shortlist.new(room: ResultLimit) -> Shortlist { Shortlist { room } }

// Returns an empty list with the same bar, for a thread to fill and hand back.
pub fn Shortlist.branch(self) -> Shortlist { Shortlist { room: @room, bar: @bar } }

pub fn Shortlist.offer(edit self, design: Design) {
  claim @room == old @room
  claim every kept in @designs { identical(kept, design) or is_among(kept, old @designs) }

  // It's written this way round to keep out a NaN, which couldn't be sorted.
  if not (design.combined_error <= @bar) { return }
  @designs.push(design)

  // Letting the list grow to twice its room spreads the cost of a sort over many offers.
  if @designs.size / 2 >= @room { @trim() }
}

pub spec fn is_best_first(designs: [Design]) -> Bool {
  every i in 1..designs.size { designs[i - 1].combined_error <= designs[i].combined_error }
}

pub fn Shortlist.best_first(take self) -> List<Design> {
  claim is_best_first(result) and result.size <= (old self).room
  claim every kept in result { is_among(kept, (old self).designs) }

  @trim()
  @designs
}

fn Shortlist.trim(edit self) {
  claim every kept in @designs { is_among(kept, old @designs) }

  @designs.sort_by(rank)
  @designs.truncate(@room)
  if @designs.size == @room { @bar = @designs[@room - 1].combined_error }
}

// The parts break ties, so the order doesn't depend on which design was offered first.
fn rank(design: Design) -> (F64, Int, Int, Int, Int) {
  parts = design.parts
  (
    design.combined_error,
    parts.r1_milliohms,
    parts.r2_milliohms,
    parts.c1_femtofarads,
    parts.c2_femtofarads,
  )
}
