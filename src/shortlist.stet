// Keeps the best of the designs that it's offered.

import ./design { Design, ResultLimit }

pub type Shortlist {
  room: ResultLimit,
  designs: List<Design> = [],
  // A design whose combined error is above this can't be among the best.
  pub readonly bar: F64 = F64.infinity(),
}

pub fn Shortlist.new(room: ResultLimit) -> Shortlist { Shortlist { room } }

// Returns an empty list with the same bar, for a thread to fill and hand back.
pub fn Shortlist.branch(self) -> Shortlist { Shortlist { room: @room, bar: @bar } }

pub fn Shortlist.offer(edit self, design: Design) {
  if design.combined_error > @bar { return }
  @designs.push(design)

  // Letting the list grow to twice its room spreads the cost of a sort over many offers.
  if @designs.size / 2 >= @room { @trim() }
}

pub fn Shortlist.best_first(take self) -> List<Design> {
  @trim()
  @designs
}

fn Shortlist.trim(edit self) {
  @designs.sort_by(rank)
  @designs.truncate(@room)
  if @designs.size == @room { @bar = @designs[@room - 1].combined_error }
}

// The parts break ties, so the order doesn't depend on which design was offered first.
fn rank(design: Design) -> (F64, Int, Int, Int, Int) {
  parts = design.parts
  (
    design.combined_error,
    parts.r1_milliohms,
    parts.r2_milliohms,
    parts.c1_femtofarads,
    parts.c2_femtofarads,
  )
}
