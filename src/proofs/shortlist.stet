// Why cutting a sorted list down to its room loses only designs that are outdone.

part of shortlist

spec fn survives_cut(design: Design, sorted: [Design], room: Int) -> Bool {
  require room >= 1

  best = sorted[..min(room, sorted.size)]
  rivals(design, best) >= min(rivals(design, sorted), room)
    and if has_equal(design, sorted) { is_kept_or_outdone(design, best, room) }
}

// If a design's rivals run past the cut, then all that are kept are its rivals.
proof fn cut_is_fair(design: Design, sorted: [Design], room: Int) {
  require room >= 1
  require every other in sorted { not other.combined_error.is_nan() }
  require every j in 0..sorted.size {
    every i in 0..j { not outranks(sorted[j], sorted[i]) }
  }

  claim survives_cut(design, sorted, room)

  if room < sorted.size {
    best = sorted[..room]
    prove rivals(design, sorted) == rivals(design, best) + rivals(design, sorted[room..])
  }
}
